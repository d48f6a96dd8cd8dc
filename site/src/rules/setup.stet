// The choices that apply to every page of an album.
import json { Json }
import ./rect { Length, Rect, millimeter }

// Trimming isn't exact, and may take this much from any edge.
const trimming_error = 5 * millimeter

pub table Paper | label: Str           | width_mm: Int | height_mm: Int {
  small_square  | "Square, 21 × 21 cm" | 210           | 210
  large_square  | "Square, 30 × 30 cm" | 300           | 300
  a5_landscape  | "A5 landscape"       | 210           | 148
  a4_landscape  | "A4 landscape"       | 297           | 210
  a4_portrait   | "A4 portrait"        | 210           | 297
  a3_landscape  | "A3 landscape"       | 420           | 297
}

pub Paper is Json

pub type Dpi = u16 where 72 <= it <= 1200, "Enter a whole number from 72 to 1,200."
pub type Margin = Int where 5 <= it <= 30
pub type Gap = Int where 0 <= it <= 10
pub type Allowance = Int where 0 <= it <= 20
pub type Bleed = Int where 0 <= it <= 6

pub type Millimeters = Decimal(1)

pub type PageLength = Millimeters
  where 120 <= it <= 450, "Enter a length from 120 to 450 mm, with one decimal at most."

// The size of a page once it's trimmed.
pub data PageSize { width: PageLength, height: PageLength }

pub data Setup {
  paper: Paper = :a4_landscape,
  custom_size: PageSize? = none,  // This takes the paper's place.
  dpi: Dpi = 300,
  margin_mm: Margin = 14,
  gap_mm: Gap = 4,
  is_bound: Bool = false,
  spine_mm: Allowance = 6,  // This only counts in a bound album.
  bleed_mm: Bleed = 3,
}

pub Setup is Json

pub fn Setup.size(self) -> PageSize {
  claim match @custom_size {
    some(size) => result == size
    none =>
      result.width.units == @paper.width_mm * 10 and result.height.units == @paper.height_mm * 10
  }

  @custom_size
    else PageSize { width: Millimeters(@paper.width_mm), height: Millimeters(@paper.height_mm) }
}

pub fn PageSize.bounds(self) -> Rect {
  tenth = millimeter / 10
  Rect { x: 0, y: 0, width: @width.units * tenth, height: @height.units * tenth }
}

// The part of an area that's still there once the page is trimmed.
pub fn PageSize.trim(self, area: Rect) -> Rect {
  (x, y, page) = (max(area.x, 0), max(area.y, 0), @bounds())
  Rect {
    x,
    y,
    width: min(area.right(), page.width) - x,
    height: min(area.bottom(), page.height) - y,
  }
}

pub table Side | label: Str {
  left         | "Left"
  right        | "Right"
}

// Which side of the book the page with this number is on. A loose page has none.
pub fn Setup.side(self, number: Int) -> Side? {
  if not @is_bound { return none }
  if number % 2 == 0 { :left } else { :right }
}

// The nanometers of paper that are left of an area, above it, right of it and below it, not
// counting what the spine swallows. This shares nothing with the code that lays a page out.
pub spec fn borders(area: Rect, setup: Setup, number: Int) -> [Int] {
  spine = if setup.is_bound { setup.spine_mm * 1_000_000 } else { 0 }
  is_odd = number % 2 != 0
  [
    area.x - (if is_odd { spine } else { 0 }),
    area.y,
    setup.size().width.units * 100_000 - (area.x + area.width) - (if is_odd { 0 } else { spine }),
    setup.size().height.units * 100_000 - (area.y + area.height),
  ]
}

pub spec fn is_inside_margins(area: Rect, setup: Setup, number: Int) -> Bool {
  every border in borders(area, setup, number) { border >= setup.margin_mm * 1_000_000 }
}

// The part of a page that's inside the margins. It's the same size on every page, so the planner
// leaves the number out.
pub fn Setup.printable(self, number: Int = 1) -> Rect {
  claim @size().bounds().contains(result)
  claim every border in borders(result, self, number) { border == @margin_mm * 1_000_000 }

  @inside(@margin_mm * millimeter, number)
}

// The part of a page that neither trimming nor the spine can take.
pub fn Setup.safe_area(self, number: Int) -> Rect {
  claim every border in borders(result, self, number) { border == 5_000_000 }

  @inside(trimming_error, number)
}

// The cell of a picture that fills its page.
pub fn Setup.with_bleed(self) -> Rect {
  claim every border in borders(result, Setup { ..self, is_bound: false }, 1) {
    border == -@bleed_mm * 1_000_000
  }

  (paper, bleed) = (@size().bounds(), @bleed())
  Rect { x: -bleed, y: -bleed, width: paper.width + 2 * bleed, height: paper.height + 2 * bleed }
}

fn Setup.inside(self, margin: Length, number: Int) -> Rect {
  paper = @size().bounds()
  spine = if @is_bound { @spine_mm * millimeter } else { 0 }
  Rect {
    x: if @side(number) == some(:right) { margin + spine } else { margin },
    y: margin,
    width: paper.width - 2 * margin - spine,
    height: paper.height - 2 * margin,
  }
}

pub fn Setup.gap(self) -> Length { @gap_mm * millimeter }

pub fn Setup.bleed(self) -> Length { @bleed_mm * millimeter }
