import test_tabs { css }
import ../helpers { open_simple_album, prints, put }

with test_tabs

test "pictures that are put on a page share it" {
  tab = open_simple_album()
  expect tab.is_visible("Drag pictures here, or press + on one.")
  put(tab, ["Bay", "Scan"])
  expect prints(tab) == ["0 0 4000 2000 at 5 5 200 100", "0 0 2000 1000 at 5 105 200 100"]
  expect tab.texts(css(".uses")) == ["p. 1", "p. 1", "unused"]
  expect tab.texts(css(".pixels")) == ["4000 × 2000", "2000 × 1000", "4000 × 4000"]
}

test "the unused pictures get pages of their own" {
  tab = open_simple_album()
  put(tab, ["Bay"])
  tab.click("Make pages for 2 unused pictures")
  expect tab.is_visible("Page 2 of 2")
  expect tab.texts(css(".uses")) == ["p. 1", "p. 2", "p. 2"]
}

test "a tenth picture is refused, with the reason" {
  tab = open_simple_album()
  for _ in 0..10 { put(tab, ["Gran"]) }
  expect prints(tab).size == 9 and tab.texts(css(".flag-count")) == ["9"]
  expect tab.is_visible("That page is full. A page holds up to 9 pictures and captions.")
}

test "deleting a page opens its neighbor, and the last leaves a blank one" {
  tab = open_simple_album()
  put(tab, ["Bay"])
  tab.click("New page")
  tab.click("New page")
  tab.click("Delete this page")
  expect tab.is_visible("Page 2 of 2")
  tab.click("Delete this page")
  tab.click("Delete this page")
  expect tab.is_visible("Page 1 of 1") and prints(tab).is_empty()
}

test "pages are put in order by dragging" {
  tab = open_simple_album()
  put(tab, ["Bay"])
  tab.click("New page")
  put(tab, ["Gran"])
  tab.drag("Open page 2", "Open page 1")
  expect tab.texts(css(".uses")) == ["p. 2", "unused", "p. 1"]
}
