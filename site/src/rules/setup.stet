// The choices that apply to every page of an album.
import json { Json }
import ./rect { Length, Rect, millimeter }

pub table Paper | label: Str           | width_mm: Int | height_mm: Int {
  small_square  | "Square, 21 × 21 cm" | 210           | 210
  large_square  | "Square, 30 × 30 cm" | 300           | 300
  a5_landscape  | "A5 landscape"       | 210           | 148
  a4_landscape  | "A4 landscape"       | 297           | 210
  a4_portrait   | "A4 portrait"        | 210           | 297
  a3_landscape  | "A3 landscape"       | 420           | 297
}

pub Paper is Json

pub type Dpi = u16 where 72 <= it <= 1200, "Enter a whole number from 72 to 1,200."
pub type Margin = Int where 5 <= it <= 30
pub type Gap = Int where 0 <= it <= 10

pub type Millimeters = Decimal(1)

pub type PageLength = Millimeters
  where 120 <= it <= 450, "Enter a length from 120 to 450 mm, with one decimal at most."

// The size of a page once it's trimmed.
pub data PageSize { width: PageLength, height: PageLength }

pub data Setup {
  paper: Paper = :a4_landscape,
  custom_size: PageSize? = none,  // This takes the paper's place.
  dpi: Dpi = 300,
  margin_mm: Margin = 14,
  gap_mm: Gap = 4,
}

pub Setup is Json

pub fn Setup.size(self) -> PageSize {
  claim match @custom_size {
    some(size) => result == size
    none =>
      result.width.units == @paper.width_mm * 10 and result.height.units == @paper.height_mm * 10
  }

  @custom_size
    else PageSize { width: Millimeters(@paper.width_mm), height: Millimeters(@paper.height_mm) }
}

pub fn PageSize.bounds(self) -> Rect {
  tenth = millimeter / 10
  Rect { x: 0, y: 0, width: @width.units * tenth, height: @height.units * tenth }
}

// The nanometers of paper that are left of an area, above it, right of it and below it. This shares
// nothing with the code that lays a page out.
spec fn borders(area: Rect, size: PageSize) -> [Int] {
  [
    area.x,
    area.y,
    size.width.units * 100_000 - (area.x + area.width),
    size.height.units * 100_000 - (area.y + area.height),
  ]
}

pub spec fn is_inside_margins(area: Rect, setup: Setup) -> Bool {
  every border in borders(area, setup.size()) { border >= setup.margin_mm * 1_000_000 }
}

// The part of the paper that's inside the margins.
pub fn Setup.printable(self) -> Rect {
  claim @size().bounds().contains(result)
  claim every border in borders(result, @size()) { border == @margin_mm * 1_000_000 }

  paper = @size().bounds()
  margin = @margin_mm * millimeter
  Rect { x: margin, y: margin, width: paper.width - 2 * margin, height: paper.height - 2 * margin }
}

pub fn Setup.gap(self) -> Length { @gap_mm * millimeter }
