import ./rect { millimeter }

const square = Rect { x: 0, y: 0, width: 100 * millimeter, height: 100 * millimeter }

fn landscape(mark: Rect? = none) -> Picture {
  Picture { id: 1, name: "Beach", width: 3000, height: 2000, mark }
}

test "an unmarked picture is cropped evenly, and fills its cell" {
  placed = place(landscape(), square)
  expect placed.crop == Rect { x: 500, y: 0, width: 2000, height: 2000 }
  expect placed.frame == square
  expect placed.dpi() == 508
  expect placed.loss().to_fixed(3) == "0.333"
}

test "the crop follows the marked area, as far as the picture's edge" {
  expect place(landscape(mark: Rect { x: 1100, y: 0, width: 200, height: 9 }), square).crop.x == 200
  expect place(landscape(mark: Rect { x: 2900, y: 0, width: 100, height: 9 }), square).crop.x
    == 1000
}

test "a wide cell trims the top and bottom" {
  picture = landscape(mark: Rect { x: 0, y: 700, width: 10, height: 200 })
  placed = place(picture, Rect { ..square, height: 50 * millimeter })
  expect placed.crop == Rect { x: 0, y: 50, width: 3000, height: 1500 }
}

test "a marked area that's too wide for the cell leaves blank paper above and below" {
  placed = place(landscape(mark: Rect { x: 100, y: 500, width: 2500, height: 500 }), square)
  expect placed.crop == Rect { x: 100, y: 0, width: 2500, height: 2000 }
  expect placed.frame == Rect { ..square, y: 10 * millimeter, height: 80 * millimeter }
}

test "a print at exactly the chosen resolution passes, and one a hair larger doesn't" {
  exact = place(landscape(), Rect { x: 0, y: 0, width: 15 * inch, height: 10 * inch })
  expect exact.dpi() == 200 and not exact.is_below(200)
  larger =
    place(landscape(), Rect { x: 0, y: 0, width: 15 * inch + 3000, height: 10 * inch + 2000 })
  expect larger.dpi() == 199 and larger.is_below(200)
}

test "any picture can be placed in any cell" (
  width: Pixels,
  height: Pixels,
  across: u32,
  down: u32,
) {
  cell = Rect { x: 0, y: 0, width: across, height: down }
  frame = place(Picture { id: 1, name: "Odd", width, height }, cell).frame

  // It reaches two opposite sides of the cell, to within a tenth of a millimeter.
  expect min(cell.width - frame.width, cell.height - frame.height) < millimeter / 10
}

// At 20 pixels to the millimeter, this is 100 pixels in from the top, right and bottom of the
// square, and 300 from its left.
const safe = Rect { x: 15_000_000, y: 5_000_000, width: 80_000_000, height: 90_000_000 }

fn slid_crop(x: Int, y: Int, width: Length, height: Length) -> Rect {
  place_safely(landscape(mark: Rect { x, y, width, height }), square, safe).crop
}

test "a crop slides by the fewest pixels that bring the mark in, which may touch the line" {
  expect slid_crop(1000, 100, 1000, 1800).x == 500
  expect slid_crop(700, 100, 1500, 1800).x == 400
  expect slid_crop(700, 100, 1600, 1800).x == 400
  expect slid_crop(300, 100, 10, 10).x == 0
  expect slid_crop(2890, 100, 10, 10).x == 1000
}

test "a mark that no slide brings in is refused, and so is one that leaves the cell blank" {
  expect slid_crop(700, 100, 1601, 10) fails Hindrance.mark_is_unsafe
  expect slid_crop(299, 100, 10, 10) fails Hindrance.mark_is_unsafe
  expect slid_crop(2891, 100, 10, 10) fails Hindrance.mark_is_unsafe
  expect slid_crop(1000, 99, 10, 10) fails Hindrance.mark_is_unsafe
  expect slid_crop(1000, 100, 10, 1801) fails Hindrance.mark_is_unsafe
  expect slid_crop(500, 100, 2000, 10) fails Hindrance.mark_is_unsafe
  expect slid_crop(500, 100, 2001, 10) fails Hindrance.mark_leaves_blank
}

test "a tall picture's crop slides up or down" {
  mark = Rect { x: 500, y: 700, width: 10, height: 1600 }
  tall = Picture { id: 1, name: "Tower", width: 2000, height: 3000, mark }
  low = Rect { ..safe, y: 15_000_000, height: 80_000_000 }
  expect place_safely(tall, square, low).crop == Rect { x: 0, y: 400, width: 2000, height: 2000 }
}
