import test_tabs { BrowserTab, css, open_tab }
import ../helpers { add_caption, open_simple_album }

with test_tabs

const stale_notice =
  "That has been changed in another tab, so this wasn't done. Cancel, and open it again."

test "renaming a picture doesn't wipe out the mark that another tab gave it" {
  tab = open_simple_album()
  tab.click("Mark or edit Scan")
  other = open_tab("/")
  other.click("Mark or edit Scan")
  other.click("Mark all of it")
  other.click("Save")
  tab.type("Name", "Old scan")
  tab.click("Save")
  other.click(css(".picture-card:nth-child(2) .well"))
  expect other.is_enabled("Clear mark")
  expect tab.is_visible(stale_notice) and tab.value("Name") == "Old scan"
}

test "a star from another tab is kept, and doesn't stop the dialog from saving" {
  tab = open_simple_album()
  tab.click("Mark or edit Scan")
  open_tab("/").click("Favorite: Scan")
  tab.type("Name", "Old scan")
  tab.click("Save")
  expect tab.attribute("Favorite: Old scan", "aria-pressed") == "true"
}

test "a new title doesn't put back the resolution that another tab changed" {
  tab = open_simple_album()
  tab.click(css("#setup"))
  other = open_tab("/")
  other.click(css("#setup"))
  other.type("Print resolution, in dpi", "600")
  other.click("Save")
  tab.type("Title", "Winter")
  tab.click("Save")
  expect other.has_text(css("#setup"), "600 dpi") and tab.is_visible(stale_notice)
}

fn edit_caption(tab: BrowserTab) {
  tab.click("1A: “Low tide”")
  tab.click("Edit words…")
}

test "a new style doesn't put back the words that another tab rewrote" {
  tab = open_simple_album()
  add_caption(tab, "Low tide")
  edit_caption(tab)
  other = open_tab("/")
  edit_caption(other)
  other.type("Words", "High tide")
  other.click("Save")
  tab.click("Title")
  tab.click("Save")
  expect other.texts(css("#paper text")) == ["High tide"] and tab.is_visible(stale_notice)
}

test "a picture's dialog can't touch the picture that has its id in another album" {
  set_time_limit(120s)
  other = open_tab("/")
  other.click("Save a copy")
  other.add_file("sample.json", "application/json", other.downloads()[0].body)
  tab = open_simple_album()
  tab.click("Mark or edit Bay")
  other.type("Open a copy", "sample.json")
  other.click("Replace")
  tab.click(each("Save", "Remove from album"))
  expect other.texts(css(".picture-card strong"))[0] == "All of us at the beach"
}

test "a dialog whose picture has gone doesn't come back for the next to get its id" {
  tab = open_simple_album()
  tab.click("Mark or edit Bay")
  other = open_tab("/")
  other.click("New album")
  other.click("Replace")
  other.type(css("textarea"), "Pier 4000 x 3000")
  other.click("Add 1 picture")
  expect tab.count(css("dialog")) == 0
}
