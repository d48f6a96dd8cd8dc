import test_tabs { BrowserTab, css, open_tab, role }
import ../helpers { book_of, open_saved, open_simple_album, prints, put }
import ../rules/changes { changed }
import ../rules/picture { Picture }

with test_tabs

// Leaves the divider held, with about 50 mm above it.
fn hold_divider(tab: BrowserTab) {
  put(tab, ["Bay", "Scan"])
  side = tab.bounding_box(css("#paper")).height
  tab.point_at(css("#paper"), 100.0, side * 105.0 / 210.0)
  tab.pointer_down()
  tab.point_at(css("#paper"), 100.0, side * 55.0 / 210.0)
}

test "the flags follow a divider as it moves, and the move is one step" {
  tab = open_simple_album()
  hold_divider(tab)

  // The scan's 1000 pixels now cover 150 mm.
  expect tab.texts(css("#paper .flag")) == ["169 dpi"]
  tab.pointer_up()
  expect prints(tab)[0].ends_with("at 5 5 200 50") and tab.is_visible("Let the planner choose")
  tab.click("Undo")
  expect prints(tab)[0] == "0 0 4000 2000 at 5 5 200 100"
}

test "Escape puts a divider back" {
  tab = open_simple_album()
  hold_divider(tab)
  tab.press("escape")
  tab.pointer_up()
  expect prints(tab)[0] == "0 0 4000 2000 at 5 5 200 100"
  expect not tab.is_visible("Let the planner choose")
}

test "a cell that's squeezed flat still shows the whole marked area" {
  tab = open_simple_album()
  put(tab, ["Bay", "Scan"])
  for _ in 0..20 { tab.press_in("Divider 1", "up") }
  expect prints(tab)[0] == "0 200 4000 600 at 72 5 67 10"
}

test "on paper that isn't square, the controls lie over the drawing and move with the pointer" {
  tab = open_simple_album(paper: :a4_portrait)
  put(tab, ["Bay", "Bay", "Bay"])

  // Each cell is 200 mm by a third of 287, where a whole picture would need 100.
  expect tab.texts(css(".offer[aria-pressed=true] small")) == ["Worst crop: 4%"]
  paper = tab.bounding_box(css("#paper"))
  scale = paper.width / 210.0
  middle = tab.bounding_box("1B: Bay")
  lengths = [paper.height, middle.x - paper.x, middle.y - paper.y, middle.width, middle.height]
  expect lengths.map(length => (length / scale).to_fixed(0)) == ["297", "5", "101", "200", "96"]
  tab.point_at(css("#paper"), 100.0, 100.7 * scale)
  tab.pointer_down()
  tab.point_at(css("#paper"), 100.0, 65.0 * scale)
  tab.pointer_up()
  expect prints(tab)[0].ends_with("at 5 5 200 60")
}

test "in a book, a divider lies along its cut on either side" {
  pictures = ["A", "B"].map(name => Picture { id: 0, name, width: 3240, height: 1680 })
  (index, left) = each((0, "24"), (1, "14"))
  tab = open_saved(changed(book_of(pictures), :move_page(0, index)))
  tab.click("Open page {index + 1}")
  (paper, seam) = (tab.bounding_box(css("#paper")), tab.bounding_box(css(".seam")))
  expect ((seam.x - paper.x) / paper.width * 200.0).to_fixed(0) == left
}

// The crop list's rows for the first four prints.
fn first_rows(tab: BrowserTab) -> List<Text> {
  tab.click(role(:tab, "Crop list"))
  rows = tab.texts(role(:cell))[..48].chunks(12).map(row => row.join("|"))
  tab.click(role(:tab, "Arrange"))
  rows
}

test "a swap keeps a gap that was dragged, and is a step of its own" {
  set_time_limit(120s)
  tab = open_tab("/")
  tab.resize(1400, 900)
  scale = tab.bounding_box(css("#paper")).width / 297.0
  tab.point_at(css("#paper"), 60.0 * scale, 62.7 * scale)
  tab.pointer_down()
  tab.point_at(css("#paper"), 60.0 * scale, 111.0 * scale)
  tab.pointer_up()
  title = tab.bounding_box("1A: “Summer on the island”")
  expect (title.height / scale).to_fixed(0) == "95"
  before = first_rows(tab)
  if each(true, false) {
    tab.drag("1D: Sailing at sunset", "1E: Dog in the meadow")
  } else {
    tab.click("1D: Sailing at sunset")
    tab.click("Swap with…")
    tab.click(role(:menuitem, "Dog in the meadow"))
  }

  after = first_rows(tab)
  expect tab.bounding_box("1A: “Summer on the island”") == title
  expect after[..2] == before[..2]
  expect after[2].starts_with("1D|Dog in the meadow|") and after[2].contains("|93.0 × 69.6 mm|")
  expect after[3].starts_with("1E|Sailing at sunset|") and after[3].contains("|69.6 × 69.6 mm|")
  tab.click("Undo")
  expect first_rows(tab) == before
}
