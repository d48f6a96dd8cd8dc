// A picture is only a name, a size, and what the family has said about it.
import json { Json }
import ./rect { Rect, covers }

pub const max_pixels = 100_000

pub type Pixels = Int where 1 <= it <= max_pixels, "Enter a whole number from 1 to 100,000."

pub data Picture {
  key id: Int,
  name: Text,
  width: Pixels,
  height: Pixels,
  mark: Rect? = none,  // The part that matters.
  is_favorite: Bool = false,
} where is_within(mark, width, height)

pub Picture is Json

fn is_within(mark: Rect?, width: Pixels, height: Pixels) -> Bool {
  area = mark else return true
  0 < area.width <= width
    and 0 <= area.x <= width - area.width
    and 0 < area.height <= height
    and 0 <= area.y <= height - area.height
}

pub fn Picture.bounds(self) -> Rect { Rect { x: 0, y: 0, width: @width, height: @height } }

pub fn Picture.aspect(self) -> F64 { F64(@width) / F64(@height) }

// Marks as much of an area as is inside the picture, which is always at least a pixel.
pub fn Picture.with_mark(self, x: Int, y: Int, width: Int, height: Int) -> Picture {
  claim never panics
  claim result == Picture { ..self, mark: result.mark } and result.mark is not none

  // Every pixel of the picture that's in the area is marked.
  claim every column in max(x, 0)..min(x + width, @width) {
    every row in max(y, 0)..min(y + height, @height) {
      result.mark is some(marked) and covers(marked, column, row)
    }
  }

  // An area that's wholly inside the picture is marked just as it's given.
  claim if 0 <= x < x + width <= @width and 0 <= y < y + height <= @height {
    result.mark == Rect { x, y, width, height }
  }

  (left, top) = (x.clamp(0, @width - 1), y.clamp(0, @height - 1))
  mark = Rect {
    x: left,
    y: top,
    width: width.clamp(1, @width - left),
    height: height.clamp(1, @height - top),
  }

  Picture { ..self, mark }
}

// The marked area keeps its place in the picture. It's rounded outward, so none of it is lost.
pub fn Picture.resized(self, width: Pixels, height: Pixels) -> Picture {
  claim never panics
  claim result == Picture { ..self, width, height, mark: result.mark }
  claim (result.mark is none) == (@mark is none)
  claim if @mark is some(was) and result.mark is some(now) {
    is_rounded_outward((was.x, was.width), @width, (now.x, now.width), width)
      and is_rounded_outward((was.y, was.height), @height, (now.y, now.height), height)
  }

  // The dialog resizes a picture each time that it's saved, which mustn't make the mark creep.
  claim if width == @width and height == @height { result == self }

  unmarked = Picture { ..self, width, height, mark: none }
  mark = @mark else return unmarked
  (left, top) = (mark.x * width / @width, mark.y * height / @height)
  right = (mark.right() * width).ceil_div(@width)
  bottom = (mark.bottom() * height).ceil_div(@height)
  unmarked.with_mark(left, top, right - left, bottom - top)
}

// Each run is a start and a length. As a share of its side, the new run covers all of the old one,
// with less than a pixel to spare at either end.
spec fn is_rounded_outward(was: (Int, Int), old_side: Int, now: (Int, Int), side: Int) -> Bool {
  spare_before = was.0 * side - now.0 * old_side
  spare_after = (now.0 + now.1) * old_side - (was.0 + was.1) * side
  0 <= spare_before < old_side and 0 <= spare_after < old_side
}
