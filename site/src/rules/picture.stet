// A picture is only a name, a size, and what the family has said about it.
import json { Json }
import ./rect { Rect }

pub const max_pixels = 100_000

pub type Pixels = Int where 1 <= it <= max_pixels, "Enter a whole number from 1 to 100,000."

pub data Picture {
  key id: Int,
  name: Text,
  width: Pixels,
  height: Pixels,
  mark: Rect? = none,  // The part that matters.
  is_favorite: Bool = false,
} where is_within(mark, width, height)

pub Picture is Json

fn is_within(mark: Rect?, width: Pixels, height: Pixels) -> Bool {
  area = mark else return true
  0 < area.width <= width
    and 0 <= area.x <= width - area.width
    and 0 < area.height <= height
    and 0 <= area.y <= height - area.height
}

pub fn Picture.bounds(self) -> Rect { Rect { x: 0, y: 0, width: @width, height: @height } }

pub fn Picture.aspect(self) -> F64 { F64(@width) / F64(@height) }

// Marks as much of an area as is inside the picture, which is always at least a pixel.
pub fn Picture.with_mark(self, x: Int, y: Int, width: Int, height: Int) -> Picture {
  (left, top) = (x.clamp(0, @width - 1), y.clamp(0, @height - 1))
  mark = Rect {
    x: left,
    y: top,
    width: width.clamp(1, @width - left),
    height: height.clamp(1, @height - top),
  }

  Picture { ..self, mark }
}

// The marked area keeps its place in the picture. It's rounded outward, so none of it is lost.
pub fn Picture.resized(self, width: Pixels, height: Pixels) -> Picture {
  unmarked = Picture { ..self, width, height, mark: none }
  mark = @mark else return unmarked
  (left, top) = (mark.x * width / @width, mark.y * height / @height)
  right = (mark.right() * width).ceil_div(@width)
  bottom = (mark.bottom() * height).ceil_div(@height)
  unmarked.with_mark(left, top, right - left, bottom - top)
}
