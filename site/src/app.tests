import test_tabs { css, open_tab, role }
import ./helpers { open_simple_album, prints, put }

with test_tabs

test "a first visit opens the sample album" {
  tab = open_tab("/")
  expect tab.is_visible("Page 1 of 3") and prints(tab).size == 4
}

test "changes can be undone and redone, and outlast a reload" {
  tab = open_simple_album()
  expect tab.is_disabled("Undo")
  put(tab, ["Gran", "Bay"])
  both = prints(tab)
  tab.click("Undo")
  expect prints(tab) == ["0 0 4000 4000 at 5 5 200 200"]
  tab.click("Redo")
  tab.reload()
  expect prints(tab) == both and both.size == 2
}

test "two tabs share the album, and neither can undo the other's work" {
  tab = open_simple_album()
  other = open_tab("/")
  put(tab, ["Bay"])
  put(other, ["Scan"])
  expect prints(tab).size == 2 and tab.is_disabled("Undo")
}

test "the keys take an item off, undo that and turn the pages" {
  tab = open_simple_album()
  put(tab, ["Gran"])
  tab.click("1A: Gran")
  tab.press(each("delete", "backspace"))
  expect prints(tab).is_empty()
  tab.press("ctrl+z")
  tab.click("New page")
  tab.press("[")
  expect tab.is_visible("Page 1 of 2") and prints(tab).size == 1
  tab.click(role(:tab, "Proofs"))
  tab.press("delete")
  expect tab.count(css(".print")) == 1
}

test "clicking and typing at random breaks nothing" {
  set_time_limit(120s)
  open_tab("/").run_random_steps(120)
}

test "every screen fits a phone" {
  tab = open_tab("/")
  tab.resize(360, 740)
  for name in ["Proofs", "Crop list", "Arrange"] {
    tab.click(role(:tab, name))
    expect not tab.overflows_horizontally(css("html"))
  }
}
