// Filling a page, as it's chosen and shown in Arrange.
import test_tabs { css, role }
import ../helpers {
  add_caption, album_with_page_of, book_filled_by, book_of, csv_rows, lake, open_saved, prints,
}
import ../rules/changes { changed }
import ../rules/picture { Picture }
import ../rules/rect { Rect }

with test_tabs

const filled_print = "940 0 4120 4120 at -3 -3 206 206"

test "a picture is set to fill its page, and set back" {
  tab = open_saved(book_of([lake()]))
  planned = prints(tab)
  tab.click("1A: Lake")
  tab.click("Fill the page")
  expect prints(tab) == [filled_print] and tab.count(css(".offer[aria-pressed=true]")) == 0
  expect tab.texts(css(".inspector dd")) == ["206.0 × 206.0 mm", "508 dpi", "4120 × 4120", "31%"]
  expect tab.is_visible("These figures count 3 mm of bleed on each side.")
  tab.reload()
  tab.click("1A: Lake")
  expect prints(tab) == [filled_print] and tab.is_checked("Fill the page")
  tab.click(each("Fill the page", css(".offer:nth-child(1)")))
  expect prints(tab) == planned and not tab.is_checked("Fill the page")
  tab.click("Undo")
  expect prints(tab) == [filled_print] and tab.is_checked("Fill the page")
}

test "a filled page is shown as trimmed, with its safe area whenever marked areas are shown" {
  tab = open_saved(book_filled_by(lake()))
  safe = ["x", "y", "width", "height"].filter_map(name => tab.attribute(css(".safe-area"), name))
  expect safe == ["15", "5", "180", "190"]
  expect tab.attribute(css("#paper .sheet"), "viewBox") == "0 0 200 200"
  expect tab.bounding_box("1A: Lake") == tab.bounding_box(css("#paper"))
  tab.click("Marked areas")
  expect tab.count(css(".safe-area")) == 0
}

test "the bleed is 3 mm at first, and a filled page follows it" {
  tab = open_saved(book_filled_by(lake()))
  tab.click(css("#setup"))
  expect tab.value("Bleed") == "3"
  tab.type("Bleed", "6")
  tab.click("Save")
  expect prints(tab) == ["940 0 4120 4120 at -6 -6 212 212"]
}

test "a caption ends the choice, and only Undo brings it back" {
  tab = open_saved(book_of([lake()]))
  planned = prints(tab)
  tab.click("1A: Lake")
  tab.click("Fill the page")
  add_caption(tab, "Low tide")
  expect tab.is_disabled("Fill the page") and not tab.is_checked("Fill the page")
  expect tab.count(css("#paper .flag, .safe-area")) == 0
  tab.click("1B: “Low tide”")
  tab.click("Take off page")
  expect prints(tab) == planned
  for _ in 0..2 { tab.click("Undo") }
  expect prints(tab) == [filled_print]
}

test "Can't fill is flagged wherever flags are, with the reason, until the page changes sides" {
  tab = open_saved(book_filled_by(lake(mark: Rect { x: 160, y: 1000, width: 1000, height: 2000 })))
  why = "Can't fill the page: its marked area would be too near the edge or the spine, "
    + "outside the safe area."
  expect prints(tab) == ["0 0 3881 4120 at 24 14 162 172"]
  expect tab.texts(css("#paper .flag")) == ["Can't fill"] and tab.texts(css(".flag-count")) == ["1"]
  expect tab.texts(css(".check span")) == [why]
  tab.click(css(".check"))
  expect tab.texts(css(".inspector .danger")) == [why] and tab.is_checked("Fill the page")
  tab.click(role(:tab, "Proofs"))
  expect tab.texts(css(".proof .flag")) == ["Can't fill"]
  expect tab.texts(css(".tallies span")) == ["1 picture can't fill its page"]
  tab.click(role(:tab, "Crop list"))
  expect tab.texts(css("td .flag")) == ["Can't fill"]
  tab.reload()
  tab.drag("Open page 2", "Open page 1")
  expect prints(tab) == ["0 0 4120 4120 at -3 -3 206 206"] and tab.count(css("#paper .flag")) == 0
}

test "a mark that would leave some of the page blank is given as the reason" {
  tab = open_saved(book_filled_by(lake(mark: Rect { x: 900, y: 1000, width: 4121, height: 2000 })))
  expect tab.texts(css(".check span"))
    == ["Can't fill the page: keeping all of its marked area would leave some of the page blank."]
}

test "a print's flags are in one order on the page, in its details and in the printer's file" {
  scan = Picture { id: 0, name: "Scan", width: 1500, height: 1000 }.with_mark(0, 0, 300, 300)
  tab = open_saved(changed(album_with_page_of([scan]), :add_item(:picture(1), :new_page)))
  tab.click("1A: Scan")
  tab.click("Fill the page")
  expect tab.texts(css("#paper .flag")) == ["139 dpi", "Repeat", "Can't fill"]
  expect tab.texts(css(".inspector .danger")) == [
    "Prints at 139 dpi, below your 300. It's sharp up to 125 mm wide.",
    "Used twice, on pages 1 and 2.",
    "Can't fill the page: its marked area would be too near the edge, outside the safe area.",
  ]
  expect csv_rows(tab)[0]
    == "1,1A,Scan,1500,1000,0,0,1479,1000,14.00,14.06,269.00,181.88,139,"
      + "Coarse and repeat and can't fill,297.00,210.00,0.00,"
}
