import test_tabs { BrowserTab, css, role }
import ../helpers { open_page_of, open_saved }
import ../rules/album { Album }
import ../rules/changes { changed }
import ../rules/phrases { percent }
import ../rules/picture { Picture }

with test_tabs

// The percentage of its pixels that each picture loses, going by the printer's file.
fn losses(tab: BrowserTab) -> List<F64> {
  tab.click(role(:tab, "Crop list"))
  tab.click("Download CSV")
  tab.click(role(:tab, "Arrange"))
  file = tab.downloads().last() else panic("a file was downloaded")
  file.text().lines()[1..].map(line => {
    sizes = line.split(',').list()[3..9].map(cell => cell.to_float() else panic("it's a number"))
    100.0 * (1.0 - sizes[4] * sizes[5] / (sizes[0] * sizes[1]))
  })
}

test "an offer's figure is the loss of its most cropped picture" {
  tab = open_page_of(["A", "B", "C"])
  expect tab.texts(css(".offer small"))[..2] == ["Worst crop: 39%", "Worst crop: 59%"]
  tab.click(role(:tab, "Crop list"))
  expect tab.texts(role(:cell))[..5] == ["1A", "A", "4032 × 3024 px", "789, 0", "2454 × 3024 px"]
}

test "a page of a phone's photos has an offer that keeps nine tenths of each" {
  set_time_limit(120s)
  (count, width, height) = each((3, 4032, 3024), (5, 3024, 4032), (8, 4032, 3024))
  pictures = List.filled_by(count, index => Picture { id: 0, name: "P{index}", width, height })
  var album = changed(Album(), :add_pictures(pictures))
  for id in 1..=count { album = changed(album, :add_item(:picture(id), :page(0))) }
  tab = open_saved(album)
  var most_lost = List<F64>()
  for number in 1..=tab.count(css(".offer")) {
    tab.click(css(".offer:nth-child({number})"))
    lost = losses(tab)
    expect lost.size == count
    worst = lost.max() else panic("the page has pictures")
    expect tab.texts(css(".offer[aria-pressed=true] small"))
      == ["Worst crop: {percent(worst / 100.0)}"]
    most_lost.push(worst)
  }

  expect most_lost.any(worst => worst <= 10.0)
}
