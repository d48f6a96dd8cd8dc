// The choices that apply to every page of an album.
import json { Json }
import ./rect { Length, Rect, millimeter }

pub table Paper | label: Str           | width_mm: Int | height_mm: Int {
  small_square  | "Square, 21 × 21 cm" | 210           | 210
  large_square  | "Square, 30 × 30 cm" | 300           | 300
  a5_landscape  | "A5 landscape"       | 210           | 148
  a4_landscape  | "A4 landscape"       | 297           | 210
  a4_portrait   | "A4 portrait"        | 210           | 297
  a3_landscape  | "A3 landscape"       | 420           | 297
}

pub Paper is Json

pub type Dpi = u16 where 72 <= it <= 1200, "Enter a whole number from 72 to 1,200."
pub type Margin = Int where 5 <= it <= 30
pub type Gap = Int where 0 <= it <= 10

pub data Setup {
  paper: Paper = :a4_landscape,
  dpi: Dpi = 300,
  margin_mm: Margin = 14,
  gap_mm: Gap = 4,
}

pub Setup is Json

pub fn Paper.bounds(self) -> Rect {
  Rect { x: 0, y: 0, width: @width_mm * millimeter, height: @height_mm * millimeter }
}

// The nanometers of paper that are left of an area, above it, right of it and below it. This shares
// nothing with the code that lays a page out.
spec fn borders(area: Rect, paper: Paper) -> [Int] {
  [
    area.x,
    area.y,
    paper.width_mm * 1_000_000 - (area.x + area.width),
    paper.height_mm * 1_000_000 - (area.y + area.height),
  ]
}

pub spec fn is_inside_margins(area: Rect, setup: Setup) -> Bool {
  every border in borders(area, setup.paper) { border >= setup.margin_mm * 1_000_000 }
}

// The part of the paper that's inside the margins.
pub fn Setup.printable(self) -> Rect {
  claim @paper.bounds().contains(result)
  claim every border in borders(result, @paper) { border == @margin_mm * 1_000_000 }

  paper = @paper.bounds()
  margin = @margin_mm * millimeter
  Rect { x: margin, y: margin, width: paper.width - 2 * margin, height: paper.height - 2 * margin }
}

pub fn Setup.gap(self) -> Length { @gap_mm * millimeter }
