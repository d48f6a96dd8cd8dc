// A picture is only a name, a size, and what the family has said about it.
import json { Json }
import ./rect { Rect }

pub const max_pixels = 100_000

pub type Pixels = Int where 1 <= it <= max_pixels, "Enter a whole number from 1 to 100,000."

pub data Picture {
  key id: Int,
  name: Text,
  width: Pixels,
  height: Pixels,
  mark: Rect? = none,  // The part that matters.
  is_favorite: Bool = false,
} where is_within(mark, width, height)

pub Picture is Json

fn is_within(mark: Rect?, width: Pixels, height: Pixels) -> Bool {
  area = mark else return true
  0 < area.width <= width
    and 0 <= area.x <= width - area.width
    and 0 < area.height <= height
    and 0 <= area.y <= height - area.height
}

pub fn Picture.bounds(self) -> Rect { Rect { x: 0, y: 0, width: @width, height: @height } }

pub fn Picture.aspect(self) -> F64 { F64(@width) / F64(@height) }
