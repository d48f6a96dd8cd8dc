import test_tabs { TabStorageArea, css, open_tab }
import ./helpers { open_simple_album, prints, put }

with test_tabs

const unreadable_notice = "The album that this browser saved can't be read, so here is the sample."

test "a new album goes straight to listing pictures" {
  tab = open_tab("/")
  tab.click("New album")
  tab.type(css("textarea"), "Pier 4000 x 3000")
  tab.click("Add 1 picture")
  tab.click("Make pages for 1 unused picture")
  expect tab.is_visible("Page 1 of 1") and tab.texts(css(".uses")) == ["p. 1"]
}

test "work is only replaced after a yes, and a saved copy brings it back" {
  tab = open_simple_album()
  put(tab, ["Gran"])
  tab.click("Save a copy")
  tab.click("New album")
  tab.click("Cancel")
  expect prints(tab).size == 1
  tab.click("New album")
  tab.click("Replace")
  tab.click("Cancel")
  expect prints(tab).is_empty()
  tab.add_file("copy.json", "application/json", tab.downloads()[0].body)
  tab.type("Open a copy", "copy.json")
  expect prints(tab) == ["0 0 4000 4000 at 5 5 200 200"]
}

test "a file that isn't an album changes nothing" {
  tab = open_simple_album()
  tab.add_file("other.json", "application/json", "[]".bytes)
  tab.type("Open a copy", "other.json")
  expect tab.is_visible("That file isn't a saved album, or it's damaged.")
    and tab.is_disabled("Undo")
}

test "the page says so if what the browser saved can't be read" {
  tab = open_tab("/")
  tab.store(each(TabStorageArea.local, TabStorageArea.unsent), "album", "nonsense")
  expect tab.is_visible(unreadable_notice)
}

test "an album that has nearly run out of ids outlasts an addition and a reload" {
  (next_id, listing, button) = each(
    (281_474_976_710_655, "New one 4032 x 3024", "Add 1 picture"),
    (281_474_976_710_654, "A 4032 x 3024\nB 4032 x 3024\nC 4032 x 3024", "Add 3 pictures"),
  )
  tab = open_tab("/")
  edited = Album { ..sample, title: "Edited", next_id }
  tab.add_file("copy.json", "application/json", json.encode(edited).bytes)
  tab.type("Open a copy", "copy.json")
  tab.click("Add pictures")
  tab.type(css("textarea"), listing)
  tab.click(button)
  shown = tab.texts(css("h1, .picture-card"))
  tab.reload()
  expect not tab.is_visible(unreadable_notice)
  expect tab.texts(css("h1, .picture-card")) == shown and shown[0] == "Edited"
}
