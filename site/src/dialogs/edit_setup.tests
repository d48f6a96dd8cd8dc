import test_tabs { css }
import ../helpers { open_simple_album, prints, put }

with test_tabs

test "the flags follow the chosen resolution" {
  tab = open_simple_album()
  put(tab, ["Bay", "Scan"])
  tab.click(css(".offer:nth-child(1)"))
  for (dpi, flags) in [("254", ""), ("255", "254 dpi"), ("509", "508 dpi, 254 dpi")] {
    tab.click(css("#setup"))
    tab.type("Print resolution, in dpi", dpi)
    tab.click("Save")
    expect tab.texts(css("#paper .flag")).join(", ") == flags
  }
}

test "pages follow the paper, the margin and the gap" {
  tab = open_simple_album()
  put(tab, ["Bay", "Scan"])
  tab.click(css(".offer:nth-child(1)"))
  tab.click(css("#setup"))
  tab.type("Title", "Winter")
  tab.type("Paper", "Square, 30 × 30 cm")
  tab.type("Margin", "25")
  tab.type("Gap between pictures", "10")
  tab.click("Save")
  expect prints(tab) == ["0 0 4000 1920 at 25 25 250 120", "0 20 2000 960 at 25 155 250 120"]
  expect tab.texts(css("h1")) == ["Winter"]
}

test "a resolution that makes no sense can't be saved" {
  tab = open_simple_album()
  tab.click(css("#setup"))
  tab.type("Print resolution, in dpi", each("", "0", "many"))
  expect tab.is_disabled("Save")
}

test "a custom size is taken to the tenth, saved, and undone" {
  tab = open_simple_album()
  put(tab, ["Gran"])
  tab.click(css(".offer:nth-child(1)"))
  tab.click(css("#setup"))
  tab.type("Paper", "Custom size")
  tab.type("Page width, in mm", "203.2")
  tab.type("Page height, in mm", "450")
  tab.click("Save")
  expect tab.attribute(css("#paper .sheet"), "viewBox") == "0 0 203.2 450"
  tab.click("Undo")
  expect tab.attribute(css("#paper .sheet"), "viewBox") == "0 0 210 210"
  tab.click("Redo")
  tab.reload()
  expect tab.has_text(css("#setup"), "203.2 × 450 mm")
  tab.click(css("#setup"))
  expect tab.value("Page width, in mm") == "203.2"
  tab.type("Paper", "A4 portrait")
  tab.click("Save")
  expect tab.attribute(css("#paper .sheet"), "viewBox") == "0 0 210 297"
}

test "a custom length is from 120 to 450 mm, in tenths, and anything else is refused" {
  tab = open_simple_album()
  tab.click(css("#setup"))
  tab.type("Paper", "Custom size")
  field = each("Page width, in mm", "Page height, in mm")
  for entry in ["119.9", "450.1", "200.05", "", "-200", "wide"] {
    tab.type(field, entry)
    expect tab.is_disabled("Save") and tab.count(css("dialog small.danger")) == 1
  }

  for entry in ["120", "450.0", "203.2"] {
    tab.type(field, entry)
    expect not tab.is_disabled("Save") and tab.count(css("dialog small.danger")) == 0
  }
}

test "the allowance only counts once the album is bound, which is saved and can be undone" {
  tab = open_simple_album()
  put(tab, ["Gran"])
  tab.click(css("#setup"))
  expect not tab.is_checked("Bound as a book") and tab.value("Spine allowance") == "6"
  tab.type("Spine allowance", "20")
  tab.click("Save")
  tab.click(css(".offer:nth-child(1)"))
  expect prints(tab) == ["0 0 4000 4000 at 5 5 200 200"]
  tab.click(css("#setup"))
  tab.click("Bound as a book")
  tab.click("Save")
  tab.click("Undo")
  expect prints(tab) == ["0 0 4000 4000 at 5 5 200 200"]
  tab.click("Redo")
  tab.reload()
  expect prints(tab) == ["200 0 3600 4000 at 25 5 180 200"]
}
