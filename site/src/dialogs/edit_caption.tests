import test_tabs { css }
import ../helpers { open_simple_album, put }

with test_tabs

test "a caption is written and rewritten, and can't be blank" {
  tab = open_simple_album()
  put(tab, ["Bay"])
  tab.click("Add caption")
  tab.type("Words", "  ")
  expect tab.is_disabled("Save")
  tab.type("Words", "Low <tide>")
  tab.press("enter")
  expect tab.texts(css("#paper .caption-note")) == ["Low <tide>"]
  tab.click("1B: “Low <tide>”")
  tab.click("Edit words…")
  tab.type("Words", "High tide")
  tab.click("Title")
  tab.click("Save")
  expect tab.texts(css("#paper text")) == ["High tide"]
  expect tab.count(css("#paper .caption-title")) == 1
}

test "a caption goes where it was dropped, and leaves nothing behind if it's canceled" {
  tab = open_simple_album()
  tab.drag("Add caption", "New page")
  tab.click("Cancel")
  expect tab.is_disabled("Undo")
  tab.drag("Add caption", "New page")
  tab.type("Words", "The end")
  tab.click("Save")
  expect tab.is_visible("Page 2 of 2") and tab.texts(css("#paper text")) == ["The end"]
}
