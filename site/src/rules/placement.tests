import ./crop_position { Step }
import ./rect { millimeter }

const square = Rect { x: 0, y: 0, width: 100 * millimeter, height: 100 * millimeter }

fn landscape(mark: Rect? = none) -> Picture {
  Picture { id: 1, name: "Beach", width: 3000, height: 2000, mark }
}

test "an unmarked picture is cropped evenly, and covers its cell" {
  placed = place(landscape(), square)
  expect placed.crop == Rect { x: 500, y: 0, width: 2000, height: 2000 }
  expect placed.frame == square
  expect placed.dpi() == 508
  expect placed.loss().to_fixed(3) == "0.333"
}

test "the crop follows the marked area, as far as the picture's edge" {
  expect place(landscape(mark: Rect { x: 1100, y: 0, width: 200, height: 9 }), square).crop.x == 200
  expect place(landscape(mark: Rect { x: 2900, y: 0, width: 100, height: 9 }), square).crop.x
    == 1000
}

test "a wide cell trims the top and bottom" {
  picture = landscape(mark: Rect { x: 0, y: 700, width: 10, height: 200 })
  placed = place(picture, Rect { ..square, height: 50 * millimeter })
  expect placed.crop == Rect { x: 0, y: 50, width: 3000, height: 1500 }
}

test "a marked area that's too wide for the cell leaves blank paper above and below" {
  placed = place(landscape(mark: Rect { x: 100, y: 500, width: 2500, height: 500 }), square)
  expect placed.crop == Rect { x: 100, y: 0, width: 2500, height: 2000 }
  expect placed.frame == Rect { ..square, y: 10 * millimeter, height: 80 * millimeter }
}

test "a print at exactly the chosen resolution passes, and one a hair larger doesn't" {
  exact = place(landscape(), Rect { x: 0, y: 0, width: 15 * inch, height: 10 * inch })
  expect exact.dpi() == 200 and not exact.is_below(200)
  larger =
    place(landscape(), Rect { x: 0, y: 0, width: 15 * inch + 3000, height: 10 * inch + 2000 })
  expect larger.dpi() == 199 and larger.is_below(200)
}

test "any picture can be placed in any cell" (
  width: Pixels,
  height: Pixels,
  across: u32,
  down: u32,
) {
  cell = Rect { x: 0, y: 0, width: across, height: down }
  frame = place(Picture { id: 1, name: "Odd", width, height }, cell).frame

  // It reaches two opposite sides of the cell, to within a tenth of a millimeter.
  expect min(cell.width - frame.width, cell.height - frame.height) < millimeter / 10
}

// At 20 pixels to the millimeter, this is 100 pixels in from the top, right and bottom of the
// square, and 300 from its left.
const safe = Rect { x: 15_000_000, y: 5_000_000, width: 80_000_000, height: 90_000_000 }

fn slid_crop(x: Int, y: Int, width: Length, height: Length) -> Rect {
  place_safely(landscape(mark: Rect { x, y, width, height }), square, safe).crop
}

test "a crop slides by the fewest pixels that bring the mark in, which may touch the line" {
  expect slid_crop(1000, 100, 1000, 1800).x == 500
  expect slid_crop(700, 100, 1500, 1800).x == 400
  expect slid_crop(700, 100, 1600, 1800).x == 400
  expect slid_crop(300, 100, 10, 10).x == 0
  expect slid_crop(2890, 100, 10, 10).x == 1000
}

test "a mark that no slide brings in is refused, and so is one that leaves the cell blank" {
  expect slid_crop(700, 100, 1601, 10) fails Hindrance.mark_is_unsafe
  expect slid_crop(299, 100, 10, 10) fails Hindrance.mark_is_unsafe
  expect slid_crop(2891, 100, 10, 10) fails Hindrance.mark_is_unsafe
  expect slid_crop(1000, 99, 10, 10) fails Hindrance.mark_is_unsafe
  expect slid_crop(1000, 100, 10, 1801) fails Hindrance.mark_is_unsafe
  expect slid_crop(500, 100, 2000, 10) fails Hindrance.mark_is_unsafe
  expect slid_crop(500, 100, 2001, 10) fails Hindrance.mark_leaves_blank
}

test "a tall picture's crop slides up or down" {
  mark = Rect { x: 500, y: 700, width: 10, height: 1600 }
  tall = Picture { id: 1, name: "Tower", width: 2000, height: 3000, mark }
  low = Rect { ..safe, y: 15_000_000, height: 80_000_000 }
  expect place_safely(tall, square, low).crop == Rect { x: 0, y: 400, width: 2000, height: 2000 }
}

test "a crop that's moved starts at that share of what's cropped away, rounded down" {
  (across, x) = each((0, 0), (1, 10), (25, 250), (100, 1000))
  expect place(landscape(), square).moved_to(CropPosition { across, down: 70 }).crop
    == Rect { x, y: 0, width: 2000, height: 2000 }
}

test "a tall picture's crop moves down" {
  tower = place(Picture { id: 1, name: "Tower", width: 3000, height: 4001 }, square)
  (down, y) = each((0, 0), (33, 330), (99, 990), (100, 1001))
  expect tower.moved_to(CropPosition { down }).crop == Rect { x: 0, y, width: 3000, height: 3000 }
  expect tower.moved_to(CropPosition { across: 0 }) == tower
}

test "a crop that's moved stops where it would cut into the marked area" {
  (across, x) = each((0, 300), (30, 300), (31, 310), (69, 690), (70, 700), (100, 700))
  placed = place(landscape(mark: Rect { x: 700, y: 0, width: 1600, height: 9 }), square)
  expect placed.moved_to(CropPosition { across }).crop.x == x
}

test "a crop that has closed in on the marked area can't move" {
  placed = place(landscape(mark: Rect { x: 100, y: 500, width: 2500, height: 500 }), square)
  expect placed.moved_to(CropPosition { across: each(0, 100) }) == placed
}

test "on a filled page, it stops sooner, where the mark would leave the safe area" {
  (across, x) = each((0, 300), (31, 310), (49, 490), (51, 500), (100, 500))
  picture = landscape(mark: Rect { x: 800, y: 100, width: 1400, height: 10 })
  expect place_safely(picture, square, safe, position: CropPosition { across }).crop.x == x
}

// Tries every start, of which there are few in so small a picture.
fn nearest_start(step: Step, side: Int, length: Int, kept: (Int, Int)) -> Int? {
  starts = List.filled_by(side - length + 1, start => start)
  allowed = starts.filter(start => start <= kept.0 and kept.0 + kept.1 <= start + length)
  allowed.min_by(start => (start - (side - length) * step / 100).abs())
}

test "any crop, in any cell, moves to the nearest start that keeps its mark" (
  size: (u8, u8),
  area: (u8, u8, u8, u8),
  shape: (u8, u8),
  across: Step,
  down: Step,
) {
  blank = Picture { id: 1, name: "Odd", width: Int(size.0) + 1, height: Int(size.1) + 1 }
  picture = blank.with_mark(area.0 % blank.width, area.1 % blank.height, area.2, area.3)
  mark = picture.mark else panic("it has just been marked")
  placed = place(picture, Rect { x: 0, y: 0, width: shape.0, height: shape.1 })
  crop = placed.moved_to(CropPosition { across, down }).crop
  expect nearest_start(across, picture.width, placed.crop.width, (mark.x, mark.width)) == crop.x
  expect nearest_start(down, picture.height, placed.crop.height, (mark.y, mark.height)) == crop.y
}

test "an automatic slider rests at the step that's nearest to the crop" {
  (mark_left, step) = each((0, 0), (1003, 0), (1005, 1), (1203, 20), (1205, 21), (2999, 100))
  placed = place(landscape(mark: Rect { x: mark_left, y: 0, width: 1, height: 1 }), square)
  expect placed.nearest_step(:across) == step and placed.nearest_step(:down) == 50
}
