import json
import test_tabs { BrowserTab, css, open_tab, role }
import ../helpers { book_filled_by, csv_rows, lake, loose_album, open_saved, prints, wide_lake }
import ../rules/album { Album }
import ../rules/changes { changed }
import ../rules/picture { Picture }
import ../rules/rect { Rect }

with test_tabs

fn open_selected(album: Album) -> BrowserTab {
  tab = open_saved(album)
  tab.click(css(".hotspot"))
  tab
}

// How Lake is drawn on the loose page.
fn lake_from(left: Int) -> List<Text> { ["{left} 0 4000 4000 at 20 20 160 160"] }

// Each slider's step, and what's said beside it.
fn sliders(tab: BrowserTab) -> List<Text> {
  List.filled_by(2, index => {
    name = ["Across", "Down"][index]
    state = if tab.is_disabled(name) { ", disabled" } else { "" }
    "{tab.value(name)}: {tab.texts(css(".sliders small"))[index]}{state}"
  })
}

fn note(tab: BrowserTab) -> Text { tab.texts(css(".sliders p")).join("") }

// The thumb's middle stops 8 pixels short of each end.
fn point_at_step(tab: BrowserTab, step: F64) {
  box = tab.bounding_box("Across")
  tab.point_at("Across", 8.0 + (box.width - 16.0) * step / 100.0, box.height / 2.0)
}

fn hold_across(tab: BrowserTab, steps: [F64]) {
  point_at_step(tab, 50.0)
  tab.pointer_down()
  for step in steps { point_at_step(tab, step) }
}

test "a slider is automatic until it's moved, and again after Reset crop" {
  tab = open_selected(loose_album(wide_lake()))
  expect prints(tab) == lake_from(1000)
  expect sliders(tab) == ["50: Automatic", "50: Automatic, disabled"]
  for (step, left) in [(0, 0), (100, 2000), (25, 500)] {
    tab.type("Across", "{step}")
    expect prints(tab) == lake_from(left)
    expect sliders(tab) == ["{step}: {step}", "50: Automatic, disabled"]
  }

  tab.click("Reset crop")
  expect prints(tab) == lake_from(1000) and sliders(tab)[0] == "50: Automatic"
}

test "the strip, the offers, the proofs, the crop list and its file all show the moved crop" {
  tab = open_selected(loose_album(wide_lake()))
  tab.type("Across", "25")
  expect prints(tab, within: ".miniature") == lake_from(500)
  expect prints(tab, within: ".offer[aria-pressed=true]") == lake_from(500)
  tab.click(role(:tab, "Proofs"))
  expect prints(tab, within: ".proof") == lake_from(500)
  expect tab.texts(css(".proof li small")) == ["4000 × 4000 from 500, 0 · 635 dpi"]
  tab.click(role(:tab, "Crop list"))
  expect tab.texts(role(:cell))[3] == "500, 0"
  expect csv_rows(tab)[0]
    == "1,1A,Lake,6000,4000,500,0,4000,4000,20.00,20.00,160.00,160.00,635,,200.00,200.00,0.00,"
}

test "a tall picture is moved by Down" {
  tab = open_selected(loose_album(Picture { id: 1, name: "Tower", width: 3000, height: 4001 }))
  expect sliders(tab) == ["50: Automatic, disabled", "50: Automatic"]
  tab.type("Down", "33")
  expect prints(tab) == ["0 330 3000 3000 at 20 20 160 160"]
}

test "each use of a picture has its own sliders" {
  tab = open_selected(loose_album(wide_lake(), page_count: 2))
  tab.type("Across", "0")
  tab.click("Open page 2")
  tab.click("2A: Lake")
  expect prints(tab) == lake_from(1000) and sliders(tab)[0] == "50: Automatic"
  expect prints(tab, within: "#miniature-0") == lake_from(0)
}

fn set_page_width(tab: BrowserTab, width: Str) {
  tab.click(css("#setup"))
  tab.type("Page width, in mm", width)
  tab.click("Save")
}

test "a disabled slider keeps its setting, while the other is moved too" {
  tab = open_selected(loose_album(wide_lake()))
  tab.type("Across", "25")
  set_page_width(tab, "360")
  expect sliders(tab) == ["25: 25, disabled", "50: Automatic"]
  tab.type("Down", "100")
  expect prints(tab) == ["0 1000 6000 3000 at 20 20 320 160"]
  set_page_width(tab, "200")
  expect prints(tab) == lake_from(500) and sliders(tab) == ["25: 25", "100: 100, disabled"]
  tab.click("Reset crop")
  expect sliders(tab) == ["50: Automatic", "50: Automatic, disabled"]
}

test "an automatic slider rests where the mark has put the crop" {
  tab = open_selected(loose_album(wide_lake(mark: Rect {
    x: 2100,
    y: 1000,
    width: 600,
    height: 1000,
  })))

  expect prints(tab) == lake_from(400) and sliders(tab)[0] == "20: Automatic"
  tab.type("Across", "75")
  expect prints(tab) == lake_from(1500)
}

test "the details say when the marked area stops a crop" {
  tab = open_selected(loose_album(wide_lake(mark: Rect { x: 1200, y: 0, width: 600, height: 9 })))
  tab.type("Across", "60")
  expect prints(tab) == lake_from(1200) and note(tab) == ""
  tab.type("Across", "61")
  expect prints(tab) == lake_from(1200) and sliders(tab)[0] == "61: 61"
  expect note(tab) == "It stops here, to keep the marked area."
}

test "a filled page is moved as far as is safe, and goes on filling the page" {
  tab = open_selected(book_filled_by(lake(mark: Rect { x: 1200, y: 900, width: 600, height: 9 })))
  tab.type("Across", "10")
  expect prints(tab) == ["188 0 4120 4120 at -3 -3 206 206"] and note(tab) == ""
  tab.type("Across", "100")
  expect prints(tab) == ["840 0 4120 4120 at -3 -3 206 206"] and tab.is_checked("Fill the page")
  expect note(tab) == "It stops here, to keep the marked area safe."
}

test "the page follows a drag, which is one step of undo, and is saved" {
  tab = open_selected(loose_album(wide_lake()))
  hold_across(tab, [0.0])
  expect prints(tab) == lake_from(0) and tab.is_disabled("Undo")
  point_at_step(tab, 25.0)
  tab.pointer_up()
  expect prints(tab) == lake_from(500)
  tab.click("Undo")
  expect prints(tab) == lake_from(1000) and sliders(tab)[0] == "50: Automatic"
  expect tab.is_disabled("Undo")
  tab.click("Redo")
  expect prints(tab) == lake_from(500)
  tab.reload()
  expect prints(tab) == lake_from(500)
  tab.click("Save a copy")
  other = open_tab("/", browser: "phone")
  other.add_file("copy.json", "application/json", tab.downloads()[0].body)
  other.type("Open a copy", "copy.json")
  expect prints(other) == lake_from(500)
}

test "a drag that ends where it began has set the slider, even if it's let go elsewhere" {
  tab = open_selected(loose_album(wide_lake()))
  hold_across(tab, [10.0, 50.0])
  tab.point_at("Across", tab.bounding_box("Across").width / 2.0, -100.0)
  tab.pointer_up()
  tab.reload()
  tab.click("1A: Lake")
  expect sliders(tab)[0] == "50: 50"
}

test "a finger drags a slider too" {
  tab = open_selected(loose_album(wide_lake()))
  tab.resize(390, 800)
  box = tab.bounding_box("Across")
  tab.finger_down("Across", box.width / 2.0, box.height / 2.0)
  tab.finger_move("Across", 0.0, box.height / 2.0)
  expect prints(tab) == lake_from(0)
  tab.finger_up()
  tab.click("Undo")
  expect prints(tab) == lake_from(1000) and tab.is_disabled("Undo")
}

test "the arrow keys move a slider from where it rests, and the keys undo that" {
  tab = open_selected(loose_album(wide_lake()))
  for key in ["left", "left", "left", "right"] { tab.press_in("Across", key) }
  expect prints(tab) == lake_from(960) and tab.is_focused("Across")
  tab.press("ctrl+z")
  expect prints(tab) == lake_from(940) and sliders(tab)[0] == "47: 47"
}

test "a drag is dropped if the page is turned meanwhile" {
  tab = open_selected(loose_album(wide_lake(), page_count: 2))
  hold_across(tab, [0.0])
  tab.press("]")
  tab.pointer_up()
  tab.click("Open page 1")
  expect prints(tab) == lake_from(1000) and tab.is_disabled("Undo")
}

test "a drag is dropped if another tab moves the crop meanwhile" {
  tab = open_selected(loose_album(wide_lake()))
  hold_across(tab, [0.0])
  theirs = changed(loose_album(wide_lake()), :move_crop(2, CropPosition { across: 75 }))
  tab.store(:unsent, "album", json.encode(theirs))
  tab.pointer_up()
  expect prints(tab) == lake_from(1500) and sliders(tab)[0] == "75: 75"
}

test "a setting goes with its picture to a new page, and is forgotten when that's taken off" {
  tab = open_selected(loose_album(wide_lake()))
  tab.type("Across", "25")
  tab.click("Move to…")
  tab.click("A new page")
  tab.click("Open page 2")
  tab.click(css(".offer:nth-child(2)"))
  expect prints(tab) == lake_from(500)
  tab.click("Take off page")
  tab.click("Put Lake on this page")
  tab.click(css(".offer:nth-child(2)"))
  expect prints(tab) == lake_from(1000)
}

test "in an album that was saved before there were sliders, they're automatic" {
  tab = open_tab("/")
  tab.store(
    :unsent,
    "album",
    `{"title":"Our album","setup":{"paper":"small_square","dpi":300,"margin_mm":14,"gap_mm":4},`
      + `"pictures":[{"id":1,"name":"Lake","width":6000,"height":4000,"is_favorite":false}],`
      + `"pages":[{"id":0,"layout":{"items":[{"id":2,"content":{"picture":1}}],"cuts":[],`
      + `"width":10000,"height":10000},"is_by_hand":true}],"next_id":3}`,
  )
  tab.click("1A: Lake")
  expect prints(tab) == ["1000 0 4000 4000 at 14 14 182 182"] and sliders(tab)[0] == "50: Automatic"
}

test "on a phone, the details leave half of the window for the page" {
  tab = open_selected(loose_album(wide_lake()))
  (width, height) = each((360, 740), (740, 360))
  tab.resize(width, height)
  expect tab.bounding_box(css(".inspector")).y >= F64(height) / 2.0
  tab.click("Take off page")
  expect prints(tab).is_empty()
}
