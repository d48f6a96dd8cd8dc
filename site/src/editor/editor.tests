import test_tabs { css }
import ../helpers { book_of, grid_places, open_saved, open_simple_album, prints, put }
import ../rules/picture { Picture }

with test_tabs

test "pictures that are put on a page share it" {
  tab = open_simple_album()
  expect tab.is_visible("Drag pictures here, or press + on one.")
  put(tab, ["Bay", "Scan"])
  expect prints(tab) == ["0 0 4000 2000 at 5 5 200 100", "0 0 2000 1000 at 5 105 200 100"]
  expect tab.texts(css(".uses")) == ["p. 1", "p. 1", "unused"]
  expect tab.texts(css(".pixels")) == ["4000 × 2000", "2000 × 1000", "4000 × 4000"]
}

test "the unused pictures get pages of their own" {
  tab = open_simple_album()
  put(tab, ["Bay"])
  tab.click("Make pages for 2 unused pictures")
  expect tab.is_visible("Page 2 of 2")
  expect tab.texts(css(".uses")) == ["p. 1", "p. 2", "p. 2"]
}

test "a tenth picture is refused, with the reason" {
  tab = open_simple_album()
  for _ in 0..10 { put(tab, ["Gran"]) }
  expect prints(tab).size == 9 and tab.texts(css(".flag-count")) == ["9"]
  expect tab.is_visible("That page is full. A page holds up to 9 pictures and captions.")
}

test "deleting a page opens its neighbor, and the last leaves a blank one" {
  tab = open_simple_album()
  put(tab, ["Bay"])
  tab.click("New page")
  tab.click("New page")
  tab.click("Delete this page")
  expect tab.is_visible("Page 2 of 2")
  tab.click("Delete this page")
  tab.click("Delete this page")
  expect tab.is_visible("Page 1 of 1") and prints(tab).is_empty()
}

test "pages are put in order by dragging" {
  tab = open_simple_album()
  put(tab, ["Bay"])
  tab.click("New page")
  put(tab, ["Gran"])
  tab.drag("Open page 2", "Open page 1")
  expect tab.texts(css(".uses")) == ["p. 2", "unused", "p. 1"]
}

test "a book's open page is beside the one that faces it, which a click opens" {
  tab = open_saved(
    book_of([Picture { id: 0, name: "Scan", width: 162, height: 172 }], page_count: 4)
  )
  expect tab.count(css(".facing")) == 0
  tab.click("Open page 2")
  put(tab, ["Scan"])
  expect grid_places(tab, "#paper, .facing") == ["0,0", "1,0"]
  tab.click("Open facing page 3")
  expect tab.is_visible("Page 3 of 4") and grid_places(tab, "#paper, .facing") == ["0,0", "-1,0"]
  expect prints(tab).is_empty() and prints(tab, within: ".facing").size == 1
  expect tab.texts(css(".facing .flag")).has("Repeat")
  tab.click("Open facing page 2")
  expect tab.is_visible("Page 2 of 4")
  tab.click("Open page 4")
  expect tab.count(css(".facing")) == 0
}

test "a book's strip has 1 alone, then 2 and 3, then 4, and loose pages have no pairs" {
  tab = open_saved(book_of([], page_count: 4))
  for (gaps, facing) in [("24 2 24", 1), ("14 14 14", 0)] {
    pages = tab.bounding_boxes(css(".miniature"))
    between = [1, 2, 3].map(at => pages[at].x - pages[at - 1].x - pages[0].width)
    expect between.map(gap => gap.to_fixed(0)).join(" ") == gaps
    tab.click("Open page 2")
    expect tab.count(css(".facing")) == facing
    tab.click(css("#setup"))
    tab.click("Bound as a book")
    tab.click("Save")
  }
}
