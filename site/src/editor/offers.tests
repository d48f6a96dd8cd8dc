import test_tabs { BrowserTab, css, role }
import ../helpers { album_with_page_of, csv_rows, open_page_of, open_saved }
import ../rules/phrases { percent }
import ../rules/picture { Picture }

with test_tabs

// The percentage of its pixels that each picture loses, going by the printer's file.
fn losses(tab: BrowserTab) -> List<F64> {
  rows = csv_rows(tab)
  tab.click(role(:tab, "Arrange"))
  rows.map(row => {
    sizes = row.split(',').list()[3..9].map(cell => cell.to_float() else panic("it's a number"))
    100.0 * (1.0 - sizes[4] * sizes[5] / (sizes[0] * sizes[1]))
  })
}

test "an offer's figure is the loss of its most cropped picture" {
  tab = open_page_of(["A", "B", "C"])
  expect tab.texts(css(".offer small"))[..2] == ["Worst crop: 39%", "Worst crop: 59%"]
  tab.click(role(:tab, "Crop list"))
  expect tab.texts(role(:cell))[..5] == ["1A", "A", "4032 × 3024 px", "789, 0", "2454 × 3024 px"]
}

test "a page of a phone's photos has an offer that keeps nine tenths of each" {
  set_time_limit(120s)
  (count, width, height) = each((3, 4032, 3024), (5, 3024, 4032), (8, 4032, 3024))
  pictures = List.filled_by(count, index => Picture { id: 0, name: "P{index}", width, height })
  tab = open_saved(album_with_page_of(pictures))
  var most_lost = List<F64>()
  for number in 1..=tab.count(css(".offer")) {
    tab.click(css(".offer:nth-child({number})"))
    lost = losses(tab)
    expect lost.size == count
    worst = lost.max() else panic("the page has pictures")
    expect tab.texts(css(".offer[aria-pressed=true] small"))
      == ["Worst crop: {percent(worst / 100.0)}"]
    most_lost.push(worst)
  }

  expect most_lost.any(worst => worst <= 10.0)
}
