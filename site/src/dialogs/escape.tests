import test_tabs { BrowserTab, css, open_tab }
import ../helpers { add_caption, open_simple_album }

with test_tabs

const mark_fields: List<Text> = ["Left", "Top", "Width", "Height"]

fn is_asking(tab: BrowserTab) -> Bool { tab.is_visible("Discard what you've entered?") }

fn is_closed(tab: BrowserTab) -> Bool { tab.count(css("dialog")) == 0 }

test "60 lines outlast any number of Escapes, until they're discarded" {
  set_time_limit(120s)
  tab = open_simple_album()
  saved = tab.stored(:unsent, "album")
  lines = List.filled_by(60, index => "Photo {index} 4032 x 3024").join("\n")
  tab.click("Add pictures")
  tab.paste(css("textarea"), lines)

  // Measuring moves the test to Chromium, which has its own rules for repeated Escapes.
  box = tab.bounding_box(css("textarea"))
  for _ in 0..each(3, 8) {
    tab.press("escape")
    expect is_asking(tab)
    tab.press("escape")
    expect not is_asking(tab) and tab.is_focused(css("textarea"))
  }

  expect tab.value(css("textarea")) == lines and tab.bounding_box(css("textarea")) == box
  tab.press("escape")
  tab.click("Discard")
  expect is_closed(tab) and tab.stored(:unsent, "album") == saved and tab.is_disabled("Undo")
}

test "with nothing entered, Escape closes a dialog at once" {
  tab = open_simple_album()
  for button in [
    "Add pictures", "Add caption", css("#setup"), "Mark or edit Bay", "Mark or edit Scan",
  ] {
    tab.click(button)
    expect not is_closed(tab)
    tab.press("escape")
    expect is_closed(tab)
  }
}

// Escape asks about the entry, and keeps it. Once it has been put back, there's nothing to lose.
fn check_field(tab: BrowserTab, button: Str, field: Str, entry: Str) {
  saved = tab.stored(:unsent, "album")
  tab.click(button)
  was = tab.value(field)
  tab.type(field, entry)
  shown = tab.screen()
  for _ in 0..2 {
    tab.press("escape")
    expect is_asking(tab)
    tab.click("Keep editing")
    expect tab.screen() == shown
  }

  tab.type(field, was)
  tab.press("escape")
  expect is_closed(tab) and tab.stored(:unsent, "album") == saved
}

test "Escape asks about each field, just while it's changed" {
  set_time_limit(120s)
  tab = open_simple_album()
  check_field(tab, "Add pictures", css("textarea"), "Half a li")
  check_field(tab, "Add caption", "Words", "Low tide")
  for (field, entry) in [
    ("Title", "Winter"),
    ("Title", ""),
    ("Paper", "A4 portrait"),
    ("Paper", "Custom size"),
    ("Print resolution, in dpi", "240"),
    ("Print resolution, in dpi", "many"),
    ("Print resolution, in dpi", "24"),
    ("Margin", "25"),
    ("Gap between pictures", "10"),
    ("Spine allowance", "7"),
    ("Bleed", "0"),
  ] {
    check_field(tab, css("#setup"), field, entry)
  }
}

test "Escape asks about a custom size, even one that would be refused" {
  tab = open_simple_album()
  tab.click(css("#setup"))
  tab.type("Paper", "Custom size")
  tab.click("Save")
  for field in ["Page width, in mm", "Page height, in mm"] {
    for entry in ["203.2", "20", ""] { check_field(tab, css("#setup"), field, entry) }
  }
}

test "Escape asks about the binding, just while it's changed" {
  tab = open_simple_album()
  tab.click(css("#setup"))
  tab.click("Bound as a book")
  tab.press("escape")
  tab.click("Keep editing")
  expect tab.is_checked("Bound as a book")
  tab.click("Bound as a book")
  tab.press("escape")
  expect is_closed(tab)
}

test "after keeping a caption's or the setup's changes, Cancel discards them without asking" {
  tab = open_simple_album()
  add_caption(tab, "Low tide")
  tab.click("1A: “Low tide”")
  saved = tab.stored(:unsent, "album")
  for part in ["words", "style", "resolution"] {
    tab.click(if part == "resolution" { css("#setup") } else { "Edit words…" })
    match part {
      "words" => tab.type("Words", "High tide")
      "style" => tab.click("Title")
      else => tab.type("Print resolution, in dpi", "240")
    }

    tab.press("escape")
    tab.click("Keep editing")
    tab.click("Cancel")
    expect is_closed(tab) and tab.stored(:unsent, "album") == saved
  }

  expect tab.texts(css("#paper text")) == ["Low tide"] and tab.has_text(css("#setup"), "300 dpi")
  tab.click("Edit words…")
  tab.press("escape")
  expect is_closed(tab)
}

test "Escape with another key held, or a click outside the setup, asks too" {
  tab = open_simple_album()
  tab.click(css("#setup"))
  tab.type("Title", "Winter")
  tab.press("alt+escape")
  tab.click("Keep editing")
  tab.point_at(css("dialog"), -20.0, -20.0)
  tab.pointer_down()
  tab.pointer_up()
  tab.click("Keep editing")
  expect tab.value("Title") == "Winter"
}

test "what another tab changes isn't this dialog's work" {
  tab = open_simple_album()
  tab.click(css("#setup"))
  other = open_tab("/")
  other.click(css("#setup"))
  other.type("Title", "Winter")
  other.click("Save")
  tab.press("escape")
  expect is_closed(tab)
}

test "a mark that's drawn outlasts Escape, and once it's saved there's nothing to ask" {
  tab = open_simple_album()
  tab.click("Mark or edit Scan")
  tab.point_at(css(".marker"), 40.0, 40.0)
  tab.pointer_down()
  tab.point_at(css(".marker"), 200.0, 150.0)
  tab.pointer_up()
  drawn = mark_fields.map(field => tab.value(field))
  tab.press("escape")
  tab.click("Keep editing")
  tab.click("Save")
  tab.click("Mark or edit Scan")
  expect mark_fields.map(field => tab.value(field)) == drawn
  tab.press("escape")
  expect is_closed(tab)
}

test "Escape asks about each of a picture's fields, even in the middle of a number" {
  set_time_limit(120s)
  tab = open_simple_album()
  for (field, entry) in [
    ("Name", "Low tide"),
    ("Pixels wide", "8000"),
    ("Pixels wide", "4000x"),
    ("Pixels high", "0"),
    ("Left", "30000"),
    ("Top", "20"),
    ("Width", ""),
    ("Height", "tall"),
  ] {
    check_field(tab, "Mark or edit Bay", field, entry)
  }
}

test "a typed area that Escape interrupted is still saved" {
  tab = open_simple_album()
  tab.click("Mark or edit Bay")
  tab.type("Left", "100")
  for _ in 0..2 { tab.press("escape") }
  if each(true, false) { tab.press("enter") } else { tab.click("Save") }
  tab.click("Mark or edit Bay")
  expect mark_fields.map(field => tab.value(field)) == ["100", "200", "800", "600"]
}

test "Escape asks about a cleared mark, and the question goes if the picture does" {
  tab = open_simple_album()
  tab.click("Mark or edit Bay")
  tab.click("Clear mark")
  tab.press("escape")
  expect is_asking(tab)
  other = open_tab("/")
  other.click("Mark or edit Bay")
  other.click("Remove from album")
  expect is_closed(tab)
}
