import test_tabs { css, open_tab, role }
import ../helpers { add_caption, open_saved }
import ../rules/album { Album }

with test_tabs

test "a long word is whole on one line, on the page and in its proof" {
  set_time_limit(120s)
  (text, style, word) = each(
    ("AT OUR GREAT-GRANDMOTHER'S", "Title", "GRANDMOTHER'S"),
    ("Unsere große Geburtstagsüberraschung", "Title", "Geburtstagsüberraschung"),
    ("Four generations, with our great-great-granddaughter", "Note", "granddaughter"),
  )
  tab = open_tab("/")
  add_caption(tab, text, style: style)
  expect tab.texts(css("#paper text")).any(line => line.contains(word))
  expect tab.count(css(".check-cramped")) == 0
  expect tab.count(css(".hotspot[aria-label$=\": “{text}”\"]")) == 1
  tab.click(role(:tab, "Proofs"))
  expect tab.texts(css(".proof text")).any(line => line.contains(word))
}

test "a word that's too wide for the page is split, and flagged" {
  tab = open_saved(Album())
  add_caption(tab, "W".repeat(100), style: "Title")
  lines = tab.texts(css("#paper text"))
  expect lines.size == 2 and lines.join("") == "W".repeat(100)
  expect tab.texts(css(".check-cramped span")) == ["This caption doesn't fit its space."]
}

test "a long note in Chinese takes several lines, and isn't flagged" {
  tab = open_saved(Album())
  text = "我们在海边度过了一个夏天".repeat(10)
  add_caption(tab, text, style: "Note")
  lines = tab.texts(css("#paper text"))
  expect lines.size > 2 and lines.join("") == text
  expect tab.count(css(".check-cramped")) == 0
}

test "a title breaks at a space, but is split and flagged if that's a no-break space" {
  (space, lengths, flags) = each((" ", [30, 30], 0), ("\u{a0}", [55, 6], 1))
  tab = open_saved(Album())
  add_caption(tab, "W".repeat(30) + space + "W".repeat(30), style: "Title")
  expect tab.texts(css("#paper text")).map(line => line.char_count()) == lengths
  expect tab.count(css("#paper .flag", text: "Doesn't fit")) == flags
}
