// How the page follows a divider or a slider that's held, and what one drag does to another.
import json
import test_tabs { BrowserTab, css, role }
import ../helpers { open_saved, prints }
import ../rules/album { Album }
import ../rules/division { Cut }
import ../rules/layout { Item }
import ../rules/picture { Picture }
import ../rules/setup { Dpi, Setup }

with test_tabs

// Two squares, stacked in cells of 200 × 100 mm.
fn stacked_squares(dpi: Dpi = 300) -> Album {
  layout = Layout {
    items: [Item { id: 3, content: :picture(1) }, Item { id: 4, content: :picture(2) }],
    cuts: [Cut { axis: :stacked, share: 5000 }],
  }

  upper = Picture { id: 1, name: "Upper", width: 4000, height: 4000 }
  Album {
    setup: Setup { paper: :small_square, dpi, margin_mm: 5, gap_mm: 0 },
    pictures: [upper, Picture { ..upper, id: 2, name: "Lower" }],
    pages: [Page { id: 0, layout, is_by_hand: true }],
    next_id: 5,
  }
}

// The upper one is selected. The window leaves the paper 3 pixels to the millimeter.
fn open_squares() -> BrowserTab {
  tab = open_saved(stacked_squares())
  tab.resize(1273, 1200)
  expect tab.bounding_box(css("#paper")).height.round() == 630.0
  tab.click("1A: Upper")
  tab
}

// Drags the divider up by 50 mm, and leaves it held.
fn hold_divider(tab: BrowserTab) {
  tab.point_at(css("#paper"), 100.0, 315.0)
  tab.pointer_down()
  tab.point_at(css("#paper"), 100.0, 165.0)
}

// Drags Down to 100 with a finger, and leaves it held.
fn hold_slider(tab: BrowserTab) {
  box = tab.bounding_box("Down")
  tab.finger_down("Down", box.width / 2.0, box.height / 2.0)
  tab.finger_move("Down", box.width, box.height / 2.0)
}

fn figures(tab: BrowserTab) -> Text { tab.texts(css(".inspector dd")).join(", ") }

test "only the page follows a divider, which keeps a moved crop and is undone alone" {
  tab = open_squares()
  tab.type("Down", "100")
  expect prints(tab)[0] == "0 2000 4000 2000 at 5 5 200 100"
  hold_divider(tab)
  expect prints(tab)[0] == "0 3000 4000 1000 at 5 5 200 50"
  expect prints(tab, within: ".miniature")[0] == "0 2000 4000 2000 at 5 5 200 100"
  expect figures(tab) == "200.0 × 100.0 mm, 508 dpi, 4000 × 2000, 50%"
  tab.pointer_up()
  expect prints(tab, within: ".miniature")[0] == "0 3000 4000 1000 at 5 5 200 50"
  expect figures(tab) == "200.0 × 50.0 mm, 508 dpi, 4000 × 1000, 75%"
  tab.click("Undo")
  expect prints(tab)[0] == "0 2000 4000 2000 at 5 5 200 100"
}

test "the page follows a divider and a slider at once, and letting go of one saves only that" {
  tab = open_squares()
  hold_divider(tab)
  hold_slider(tab)
  expect prints(tab)[0] == "0 3000 4000 1000 at 5 5 200 50"
  saved = if each(true, false) {
    tab.pointer_up()
    "0 1500 4000 1000 at 5 5 200 50"
  } else {
    tab.finger_up()
    "0 2000 4000 2000 at 5 5 200 100"
  }

  expect prints(tab)[0] == saved and prints(tab, within: ".miniature")[0] == saved
}

test "a slider's drag is dropped if the selected print changes, and a divider's goes on" {
  tab = open_squares()
  hold_divider(tab)
  hold_slider(tab)
  expect prints(tab)[0] == "0 3000 4000 1000 at 5 5 200 50"

  // Another tab makes the print coarse, and leaves its page as it is.
  tab.store(:unsent, "album", json.encode(stacked_squares(dpi: 600)))
  expect prints(tab)[0] == "0 1500 4000 1000 at 5 5 200 50"
}

test "a divider's drag is dropped if the screen is left" {
  tab = open_squares()
  hold_divider(tab)
  for screen in ["Proofs", "Arrange"] { tab.fire_event(role(:tab, screen), "click") }
  tab.pointer_up()
  expect prints(tab)[0] == "0 1000 4000 2000 at 5 5 200 100" and tab.is_disabled("Undo")
}
