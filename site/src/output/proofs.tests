import test_tabs { css, open_tab, role }
import ../helpers {
  book_filled_by, book_of, csv_rows, lake, grid_places, has_room_for, open_page_of, open_saved,
  open_simple_album, open_tower_album, prints, put, whatsapp_names, wide_names,
}

with test_tabs

test "each proof shows its own page, with its labels, crops and flags" {
  tab = open_simple_album()
  put(tab, ["Bay", "Scan"])
  tab.click("New page")
  put(tab, ["Bay"])
  tab.click(css(".offer:nth-child(2)"))
  tab.click(role(:tab, "Proofs"))
  expect prints(tab, within: ".proof:nth-child(2)") == ["2000 0 2000 2000 at 5 5 200 200"]
  expect tab.attribute(css(".proof:nth-child(2) .mark"), "x") == "3000"
  expect tab.count(css(".side")) == 0
  expect tab.texts(css(".place")) == ["1A", "1B", "2A"]
  expect tab.texts(css(".proof .flag")) == ["Repeat", "254 dpi", "254 dpi", "Repeat"]
  expect tab.texts(css(".proof li span")) == ["1A Bay", "1B Scan", "2A Bay"]
  expect tab.texts(css(".proof li small")) == [
    "4000 × 2000 from 0, 0 · 508 dpi",
    "2000 × 1000 from 0, 0 · 254 dpi",
    "2000 × 2000 from 2000, 0 · 254 dpi",
  ]
}

test "a proof shows a crop that starts below the picture's top, with its marked area" {
  tab = open_tower_album()
  tab.click(role(:tab, "Proofs"))
  expect prints(tab, within: ".proof") == ["0 992 3800 2216 at 10 93 190 111"]
  expect tab.texts(css(".proof li small")) == ["3800 × 2216 from 0, 992 · 508 dpi"]
  mark = ["x", "y", "width", "height"].filter_map(name => tab.attribute(css(".mark"), name))
  expect mark == ["100", "1900", "300", "400"]
}

test "on paper, a proof is at its true size, without the controls" {
  tab = open_simple_album()
  tab.click(role(:tab, "Proofs"))
  expect tab.is_visible("Print or save as PDF")
  tab.set_printing(true)
  expect (tab.bounding_box(css(".sheet")).width / 96.0 * 25.4).to_fixed(1) == "210.0"
  expect not tab.is_visible("Print or save as PDF")
}

test "names from a phone are whole in the keys of the pages that are made for them" {
  tab = open_tab("/")
  tab.click("New album")
  tab.paste(css("textarea"), whatsapp_names.map(name => "{name} 4032 x 3024").join("\n"))
  tab.click("Add 8 pictures")
  tab.click("Make pages for 8 unused pictures")
  tab.click(role(:tab, "Proofs"))
  expect tab.texts(css(".proof .picture-name")).sorted() == whatsapp_names
  expect has_room_for(tab, ".proof li", ".picture-name")
}

test "the widest names are whole in a key, on a wide screen and on a phone" {
  tab = open_page_of(wide_names)
  tab.click(role(:tab, "Proofs"))
  expect tab.texts(css(".proof .picture-name")).sorted() == wide_names
  for width in [1280, 360] {
    tab.resize(width, 800)
    expect has_room_for(tab, ".proof li", ".picture-name")
    expect not tab.overflows_horizontally(css("html, .proof ul, .proof li small"))
  }
}

test "a name of 100 letters is shortened in the key, but not in the crop list or its file" {
  name = "a".repeat(50) + "b".repeat(50)
  tab = open_page_of([name])
  tab.click(role(:tab, "Proofs"))
  expect tab.texts(css(".proof li span")) == ["1A {"a".repeat(29)}…{"b".repeat(30)}"]
  tab.click(role(:tab, "Crop list"))
  expect tab.texts(css("td.name")) == [name] and not tab.overflows_horizontally(css("td.name"))
  expect csv_rows(tab)[0].starts_with("1,1A,{name},")
}

test "a book's proofs are in facing pairs, and each says which side it's on" {
  tab = open_saved(book_of([], page_count: 4))
  tab.click(role(:tab, "Proofs"))
  expect tab.texts(css(".side"))
    == ["Right-hand page", "Left-hand page", "Right-hand page", "Left-hand page"]
  for width in [1280, 360] {
    tab.resize(width, 800)
    expect grid_places(tab, ".proof") == ["0,0", "-1,1", "0,1", "-1,2"]
    expect not tab.overflows_horizontally(css("html, .proof h3"))
  }
}

test "a filled page's proof shows its bleed outside the trim marks, at true size" {
  tab = open_saved(book_filled_by(lake()))
  tab.click(role(:tab, "Proofs"))
  expect prints(tab, within: ".proof") == ["940 0 4120 4120 at -3 -3 206 206"]
  expect tab.texts(css(".proof li small"))
    == ["4120 × 4120 from 940, 0 · 508 dpi", "3 mm of bleed on each side"]
  expect tab.count(css(".bleeds")) == 1
  tab.set_printing(true)
  page = tab.bounding_box(css(".bleeds"))
  expect [page.width, page.height].map(side => (side / 96.0 * 25.4).to_fixed(1))
    == ["200.0", "200.0"]
}
