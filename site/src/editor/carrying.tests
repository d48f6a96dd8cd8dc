import test_tabs { css }
import ../helpers { open_simple_album, prints, put }

with test_tabs

test "pictures are dragged onto the page, onto a new page and onto a miniature" {
  tab = open_simple_album()
  tab.drag(css(".picture-card:nth-child(1) .well"), css("#paper"))
  tab.drag(css(".picture-card:nth-child(3) .well"), "New page")
  expect tab.is_visible("Page 2 of 2")
  tab.drag(css(".picture-card:nth-child(2) .well"), "Open page 1")
  expect tab.texts(css(".uses")) == ["p. 1", "p. 1", "p. 2"]
}

test "an item is dragged to swap it, to move it and to take it off" {
  tab = open_simple_album()
  put(tab, ["Bay", "Scan"])
  tab.drag("1A: Bay", "1B: Scan")
  expect prints(tab) == ["0 0 2000 1000 at 5 5 200 100", "0 0 4000 2000 at 5 105 200 100"]
  tab.drag("1B: Bay", "New page")
  tab.drag("1A: Scan", css(".tray"))
  expect tab.texts(css(".uses")) == ["p. 2", "unused", "unused"]
}

test "a drag that's canceled, or dropped on nothing, changes nothing" {
  tab = open_simple_album()
  tab.drag(css(".picture-card:nth-child(1) .well"), css("h1"))
  tab.point_at(css(".picture-card:nth-child(1) .well"), 60.0, 60.0)
  tab.pointer_down()
  tab.point_at(css("#paper"), 50.0, 50.0)
  tab.point_at(css("#paper"), 90.0, 90.0)
  expect tab.texts(css(".carried")) == ["Put on this page"]
  expect tab.count(css(".drop-target")) == 1 and tab.count(css("#paper.drop-target")) == 1
  tab.press("escape")
  tab.pointer_up()
  expect tab.is_disabled("Undo") and tab.count(css(".carried")) == 0
}

test "a picture that's carried back to where it was isn't clicked" {
  tab = open_simple_album()
  tab.point_at("Mark or edit Bay", 60.0, 60.0)
  tab.pointer_down()
  tab.point_at(css("#paper"), 50.0, 50.0)
  tab.point_at("Mark or edit Bay", 60.0, 60.0)
  tab.pointer_up()
  expect tab.count(css("dialog")) == 0
}
