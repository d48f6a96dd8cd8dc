import test_tabs { css, role }
import ../helpers { open_simple_album, prints, put }

with test_tabs

test "a chosen arrangement crops around the marked area, and is kept until it's given back" {
  tab = open_simple_album()
  put(tab, ["Bay"])
  expect tab.texts(css(".offer small")) == ["Worst crop: <1%", "Worst crop: 50%"]
  expect tab.texts(css(".offer .flag")) == ["1 coarse"]
  tab.click(css(".offer:nth-child(2)"))
  tab.click("Favorite: Bay")
  expect prints(tab) == ["2000 0 2000 2000 at 5 5 200 200"]
  tab.click("1A: Bay")
  expect tab.texts(css(".inspector dd")) == ["200.0 × 200.0 mm", "254 dpi", "2000 × 2000", "50%"]
  tab.click("Let the planner choose")
  expect tab.texts(css(".offer[aria-pressed=true] small")) == ["Worst crop: <1%"]
}

test "coarse and repeated pictures are flagged on the page, in the strip and in the list" {
  tab = open_simple_album()
  expect tab.is_visible("Nothing is below 300 dpi, and nothing is used twice.")
  put(tab, ["Bay", "Scan"])
  tab.click("New page")
  put(tab, ["Bay"])
  expect tab.texts(css(".flag-count")) == ["2", "1"]
  expect tab.texts(css(".check strong")) == ["1A · Bay", "1B · Scan", "2A · Bay"]
  expect tab.texts(css(".check span")) == [
    "Used twice, on pages 1 and 2.",
    "Prints at 254 dpi, below your 300. It's sharp up to 169 mm wide.",
    "Used twice, on pages 1 and 2.",
  ]
  tab.click(css(".check-coarse"))
  expect tab.is_visible("Page 1 of 2") and tab.texts(css(".inspector h2")) == ["Scan"]
  expect tab.texts(css("#paper .flag")) == ["Repeat", "254 dpi"]
}

test "an item can be swapped, moved and taken off without dragging" {
  tab = open_simple_album()
  put(tab, ["Bay", "Scan"])
  tab.click("1A: Bay")
  tab.click("Swap with…")
  tab.click(role(:menuitem, "Scan"))
  expect prints(tab) == ["0 0 2000 1000 at 5 5 200 100", "0 0 4000 2000 at 5 105 200 100"]
  tab.click("Move to…")
  tab.click("A new page")
  tab.click("1A: Scan")
  tab.click("Take off page")
  expect tab.texts(css(".uses")) == ["p. 2", "unused", "unused"]
}

test "a star gives a picture more room" {
  tab = open_simple_album()
  put(tab, ["Bay", "Gran"])
  star = each("Bay", "Gran")
  tab.click("Favorite: {star}")
  (bay, gran) = (tab.bounding_box("1A: Bay"), tab.bounding_box("1B: Gran"))
  expect (bay.width * bay.height > gran.width * gran.height) == (star == "Bay")
}
