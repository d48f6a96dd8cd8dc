import test_tabs { css }
import ../helpers { open_simple_album, prints, put }

with test_tabs

test "the flags follow the chosen resolution" {
  tab = open_simple_album()
  put(tab, ["Bay", "Scan"])
  tab.click(css(".offer:nth-child(1)"))
  for (dpi, flags) in [("254", ""), ("255", "254 dpi"), ("509", "508 dpi, 254 dpi")] {
    tab.click(css("#setup"))
    tab.type("Print resolution, in dpi", dpi)
    tab.click("Save")
    expect tab.texts(css("#paper .flag")).join(", ") == flags
  }
}

test "pages follow the paper, the margin and the gap" {
  tab = open_simple_album()
  put(tab, ["Bay", "Scan"])
  tab.click(css(".offer:nth-child(1)"))
  tab.click(css("#setup"))
  tab.type("Title", "Winter")
  tab.type("Paper", "Square, 30 × 30 cm")
  tab.type("Margin", "25")
  tab.type("Gap between pictures", "10")
  tab.click("Save")
  expect prints(tab) == ["0 0 4000 1920 at 25 25 250 120", "0 20 2000 960 at 25 155 250 120"]
  expect tab.texts(css("h1")) == ["Winter"]
}

test "a resolution that makes no sense can't be saved" {
  tab = open_simple_album()
  tab.click(css("#setup"))
  tab.type("Print resolution, in dpi", each("", "0", "many"))
  expect tab.is_disabled("Save")
}
