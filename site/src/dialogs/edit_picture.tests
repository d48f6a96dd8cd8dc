import test_tabs { BrowserTab, css, open_tab }
import ../helpers { open_simple_album, prints, put }

with test_tabs

// Bay covers a square cell, so half of it is cropped away.
fn edit_bay() -> BrowserTab {
  tab = open_simple_album()
  put(tab, ["Bay"])
  tab.click(css(".offer:nth-child(2)"))
  tab.click("Mark or edit Bay")
  tab
}

fn mark_in_hundreds(tab: BrowserTab) -> List<Int> {
  ["Left", "Top", "Width", "Height"].map(
    field => ((tab.value(field).to_int() else -999) + 50) / 100
  )
}

test "the crop follows an area that's drawn, and a plain click draws nothing" {
  tab = edit_bay()
  box = tab.bounding_box(css(".marker"))
  tab.click(css(".marker"))
  expect mark_in_hundreds(tab) == [30, 2, 8, 6]
  tab.point_at(css(".marker"), box.width * 0.3, box.height * 0.9)
  tab.pointer_down()
  tab.point_at(css(".marker"), box.width * 0.1, box.height * 0.2)
  tab.pointer_up()
  expect mark_in_hundreds(tab) == [4, 4, 8, 14]
  tab.click("Save")
  expect prints(tab) == ["0 0 2000 2000 at 5 5 200 200"]
}

test "a touch that's interrupted leaves the area as it was" {
  tab = edit_bay()
  tab.finger_down(css(".marker"), 20.0, 20.0)
  tab.finger_move(css(".marker"), 120.0, 120.0)
  expect mark_in_hundreds(tab) != [30, 2, 8, 6]
  tab.cancel_touch()
  expect mark_in_hundreds(tab) == [30, 2, 8, 6]
}

test "a picture that's all marked is never cropped, and Cancel changes nothing" {
  tab = edit_bay()
  tab.click("Clear mark")
  tab.click("Cancel")
  expect prints(tab) == ["2000 0 2000 2000 at 5 5 200 200"]
  tab.click("Mark or edit Bay")
  tab.click("Mark all of it")
  tab.click("Save")
  expect prints(tab) == ["0 0 4000 2000 at 5 55 200 100"]
}

test "a typed area stays inside the picture, and follows a corrected size" {
  tab = edit_bay()
  for _ in 0..2 {
    tab.type("Width", "5000")
    tab.focus("Name")
    expect tab.value("Width") == "1000"
  }

  tab.type("Pixels wide", "")
  expect tab.is_disabled("Save")
  tab.type("Pixels wide", "8")
  tab.type("Pixels wide", "8000")
  expect mark_in_hundreds(tab) == [60, 2, 20, 6]
}

test "a typed area and a corrected size are both saved, and the star is kept" {
  tab = open_simple_album()
  tab.click("Favorite: Bay")
  tab.click("Mark or edit Bay")
  for (field, text) in [("Left", "100"), ("Top", "300"), ("Width", "500"), ("Height", "700")] {
    tab.type(field, text)
    tab.focus("Name")
  }

  tab.type("Pixels high", "6000")
  tab.click("Save")
  expect tab.texts(css(".pixels"))[0] == "4000 × 6000"
  expect tab.attribute("Favorite: Bay", "aria-pressed") == "true"
  tab.click("Mark or edit Bay")
  expect mark_in_hundreds(tab) == [1, 9, 5, 21]
}

test "a typed area that isn't a number can't be saved" {
  tab = open_simple_album()
  tab.click("Mark or edit Bay")
  for entry in ["", " ", "far", "100"] {
    tab.type("Left", entry)
    expect tab.is_enabled("Save") == (entry == "100")
  }
}

test "a name that's taken is refused, and the dialog stays open" {
  tab = edit_bay()
  tab.type("Name", " gran ")
  tab.click("Save")
  expect tab.is_visible("There's already a picture called “Gran”.") and tab.is_visible("Save")
}

test "the dialog goes if another tab removes its picture" {
  tab = edit_bay()
  other = open_tab("/")
  other.click("Mark or edit Bay")
  other.click("Remove from album")
  expect not tab.is_visible("Save") and prints(tab).is_empty()
}
