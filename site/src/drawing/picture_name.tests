import test_tabs { css }
import ../helpers { has_room_for, open_page_of, whatsapp_names, wide_names }

with test_tabs

test "names that differ only at the end are whole in the list, and in each one's details" {
  set_time_limit(120s)
  (names, width) = each((whatsapp_names, 1280), (wide_names, 1000), (wide_names, 360))
  tab = open_page_of(names)
  tab.resize(width, 800)
  expect tab.texts(css(".picture-card strong")) == names
  expect has_room_for(tab, ".picture-card", ".picture-name")
  for name in names {
    tab.press_in(css(".hotspot[aria-label$='{name}']"), "enter")
    expect tab.texts(css(".inspector h2")) == [name]
    expect has_room_for(tab, ".inspector h2", ".picture-name")
    expect not tab.overflows_horizontally(css("html, .inspector"))
  }
}

test "a name of over 60 characters keeps both its ends" {
  tab = open_page_of(["a".repeat(50) + "b".repeat(50)])
  tab.click(css(".hotspot"))
  shown = "a".repeat(29) + "…" + "b".repeat(30)
  expect tab.texts(css(".picture-card strong, .inspector h2")) == [shown, shown]
}
