import test_tabs { BrowserTab, css, role }
import ../helpers { album_with_page_of, csv_rows, open_page_of, open_saved }
import ../rules/phrases { percent }
import ../rules/picture { Picture, Pixels }

with test_tabs

// The pictures are called P0, P1 and so on.
fn open_page_of_sizes(sizes: [(Pixels, Pixels)]) -> BrowserTab {
  open_saved(album_with_page_of(List.filled_by(sizes.size, index => {
    Picture { id: 0, name: "P{index}", width: sizes[index].0, height: sizes[index].1 }
  })))
}

fn worst_crops(tab: BrowserTab) -> Text {
  tab.texts(css(".offer small")).join(" ").replace("Worst crop: ", "")
}

// The percentage of its pixels that each picture loses, going by the printer's file.
fn losses(tab: BrowserTab) -> List<F64> {
  rows = csv_rows(tab)
  tab.click(role(:tab, "Arrange"))
  rows.map(row => {
    sizes = row.split(',').list()[3..9].map(cell => cell.to_float() else panic("it's a number"))
    100.0 * (1.0 - sizes[4] * sizes[5] / (sizes[0] * sizes[1]))
  })
}

test "an offer's figure is the loss of its most cropped picture" {
  tab = open_page_of(["A", "B", "C"])
  expect tab.texts(css(".offer small"))[..2] == ["Worst crop: 39%", "Worst crop: 59%"]
  tab.click(role(:tab, "Crop list"))
  expect tab.texts(role(:cell))[..5] == ["1A", "A", "4032 × 3024 px", "789, 0", "2454 × 3024 px"]
}

test "a page of a phone's photos has an offer that keeps nine tenths of each" {
  set_time_limit(120s)
  (count, width, height) = each((3, 4032, 3024), (5, 3024, 4032), (8, 4032, 3024))
  tab = open_page_of_sizes(List.filled(count, (width, height)))
  var most_lost = List<F64>()
  for number in 1..=tab.count(css(".offer")) {
    tab.click(css(".offer:nth-child({number})"))
    lost = losses(tab)
    expect lost.size == count
    worst = lost.max() else panic("the page has pictures")
    expect tab.texts(css(".offer[aria-pressed=true] small"))
      == ["Worst crop: {percent(worst / 100.0)}"]
    most_lost.push(worst)
  }

  expect most_lost.any(worst => worst <= 10.0)
}

test "pictures of 2:1 get a light offer, and ones that are a pixel wider don't" {
  expect worst_crops(open_page_of_sizes([(6000, 3000); 3])) == "17% 73% 0%"
  expect worst_crops(open_page_of_sizes([(6001, 3000); 3])) == "17% 73%"
}

test "a page has no light offer while one of its pictures is starred" {
  tab = open_page_of(["A", "B", "C"])
  expect worst_crops(tab) == "39% 59% 0%"
  tab.click("Favorite: A")
  expect worst_crops(tab) == "39% 57% 70% 63%"
  tab.click("Favorite: A")
  expect worst_crops(tab) == "39% 59% 0%"
}

test "among six offers, the light one doesn't take the place of the only sharp one" {
  tab = open_page_of_sizes([(900, 620), (3000, 3000), (900, 620)])
  expect worst_crops(tab) == "24% 39% 60% 67% 25% 0%"
  expect [1, 2, 3, 4, 5, 6].filter(number => {
    tab.count(css(".offer:nth-child({number}) .flag")) == 0
  }) == [5]
}
