import test_tabs { css, role }
import ../helpers { has_room_for, open_page_of, put, whatsapp_names, wide_names }

with test_tabs

test "names that differ only at the end are whole in the list, and in each one's details" {
  set_time_limit(120s)
  (names, width) = each((whatsapp_names, 1280), (wide_names, 1000), (wide_names, 360))
  tab = open_page_of(names)
  tab.resize(width, 800)
  expect tab.texts(css(".picture-card strong")) == names
  expect has_room_for(tab, ".picture-card", ".picture-name")
  for name in names {
    tab.press_in(css(".hotspot[aria-label$='{name}']"), "enter")
    expect tab.texts(css(".inspector h2")) == [name]
    expect has_room_for(tab, ".inspector h2", ".picture-name")
    expect not tab.overflows_horizontally(css("html, .inspector"))
  }
}

test "a name of over 60 characters keeps both its ends" {
  tab = open_page_of(["a".repeat(50) + "b".repeat(50)])
  tab.click(css(".hotspot"))
  shown = "a".repeat(29) + "…" + "b".repeat(30)
  expect tab.texts(css(".picture-card strong, .inspector h2")) == [shown, shown]
}

test "no other place cuts a name short, even on a phone" {
  set_time_limit(120s)
  tab = open_page_of(wide_names[..3])
  put(tab, [wide_names[0]])
  tab.resize(360, 800)
  expect tab.count(css(".check")) == 2 and not tab.overflows_horizontally(css("aside, .check"))
  tab.click(css(".hotspot[aria-label$='W2']"))
  tab.click("Swap with…")
  expect has_room_for(tab, "[role=menuitem]", "span")
  expect not tab.overflows_horizontally(role(:menu))
  tab.press("escape")
  tab.click("Mark area…")
  expect tab.texts(css("dialog .picture-name")) == [wide_names[1]]
  expect has_room_for(tab, "dialog", ".picture-name")
  tab.click("Cancel")
  tab.click(role(:tab, "Crop list"))
  expect not tab.overflows_horizontally(css("td.name"))
}
