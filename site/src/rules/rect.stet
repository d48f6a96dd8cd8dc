// Rectangles with whole-number edges. In a picture they count pixels. On paper they count
// nanometers, which are so small that a printed pixel can be a whole number of them.
import json { Json }

pub const millimeter = 1_000_000
pub const inch = 25_400_000

pub type Length = Int where it >= 0

pub data Rect { x: Int, y: Int, width: Length, height: Length }
pub Rect is Json

pub fn Rect.right(self) -> Int { @x + @width }
pub fn Rect.bottom(self) -> Int { @y + @height }
pub fn Rect.area(self) -> F64 { F64(@width) * F64(@height) }

pub fn Rect.contains(self, inner: Rect) -> Bool {
  claim result
    == (@x <= inner.x <= @x + @width - inner.width and @y <= inner.y <= @y + @height - inner.height)

  @x <= inner.x and inner.right() <= @right() and @y <= inner.y and inner.bottom() <= @bottom()
}

// A rectangle of the given size, in the middle of this one.
pub fn Rect.centered(self, width: Length, height: Length) -> Rect {
  claim if width <= @width and height <= @height { @contains(result) }

  Rect { x: @x + (@width - width) / 2, y: @y + (@height - height) / 2, width, height }
}

pub fn in_mm(length: Int) -> F64 { F64(length) / F64(millimeter) }

// A position that rounds to nothing has no minus sign.
pub fn mm_text(length: Int, places: u8) -> Text {
  text = in_mm(length).to_fixed(places)
  if text.to_float() == 0.0 { text.replace("-", "") } else { text }
}

pub spec fn covers(rect: Rect, x: Int, y: Int) -> Bool {
  rect.x <= x < rect.x + rect.width and rect.y <= y < rect.y + rect.height
}

// Most of the album's claims rest on `contains`, so this says what it means, pixel by pixel.
pub proof fn contains_every_pixel(outer: Rect, inner: Rect, x: Int, y: Int) {
  claim if outer.contains(inner) and covers(inner, x, y) { covers(outer, x, y) }
}
