// How one picture is cropped and scaled to fit one cell of a page.
import ./picture { Picture, Pixels }
import ./rect { Length, Rect, inch }

// Only `place` can make one of these, so every placement that's drawn or listed keeps the claims.
pub type Placement {
  pub readonly picture: Picture,
  pub readonly crop: Rect,     // The pixels that are printed.
  pub readonly frame: Rect,    // Where they land on the paper.
  pub readonly pitch: Length,  // The side of one printed pixel.
}
  // The crop is at least one pixel, and is inside the original.
  claim 0 <= @crop.x < @crop.x + @crop.width <= @picture.width
  claim 0 <= @crop.y < @crop.y + @crop.height <= @picture.height
  // It never cuts into the marked area.
  claim if @picture.mark is some(mark) { @crop.contains(mark) }
  // Printed pixels are square, so the print has exactly the shape of the crop.
  claim @frame.width == @crop.width * @pitch and @frame.height == @crop.height * @pitch
  claim @frame.width * @crop.height == @frame.height * @crop.width

// Crops the picture to the cell's shape. Where that would cut into the marked area, the crop keeps
// the area, and the picture leaves some of its cell blank.
pub fn place(picture: Picture, cell: Rect) -> Placement {
  claim result.picture == picture
  claim cell.contains(result.frame)

  // It's as large as it can be, since one more nanometer for each pixel wouldn't fit.
  claim result.frame.width + result.crop.width > cell.width
    or result.frame.height + result.crop.height > cell.height

  // A picture is trimmed at the sides, or at the top and bottom, but never both.
  claim result.crop.width == picture.width or result.crop.height == picture.height

  // It's never trimmed past the cell's shape, by even a pixel.
  claim result.crop.width == picture.width or not is_wider(cell, result.crop)
  claim result.crop.height == picture.height or not is_wider(result.crop, cell)

  // It's trimmed to within a pixel of that shape, unless the crop has closed in on the marked area.
  claim is_as_narrow_as_mark(result.crop, picture)
    or (result.crop.width - 1) * cell.height < max(cell.width * result.crop.height, 1)
  claim is_as_short_as_mark(result.crop, picture)
    or (result.crop.height - 1) * cell.width < max(cell.height * result.crop.width, 1)

  // So only a mark leaves more of the cell blank than whole pixels have to. That's a thousandth of
  // it for a crop of a thousand pixels, and a nanometer for each pixel.
  claim is_as_narrow_as_mark(result.crop, picture)
    or cell.height - result.frame.height <= cell.height / result.crop.width + result.crop.height
  claim is_as_short_as_mark(result.crop, picture)
    or cell.width - result.frame.width <= cell.width / result.crop.height + result.crop.width

  // With no mark, opposite sides lose the same, to within a pixel.
  claim if picture.mark is none {
    (picture.width - result.crop.width - 2 * result.crop.x).abs() <= 1
      and (picture.height - result.crop.height - 2 * result.crop.y).abs() <= 1
  }

  crop = crop_for(picture, cell)
  pitch = min(cell.width / crop.width, cell.height / crop.height)
  Placement { picture, crop, frame: cell.centered(crop.width * pitch, crop.height * pitch), pitch }
}

// This compares their shapes, whatever their sizes.
spec fn is_wider(a: Rect, b: Rect) -> Bool { a.width * b.height > b.width * a.height }

spec fn is_as_narrow_as_mark(crop: Rect, picture: Picture) -> Bool {
  picture.mark is some(mark) and crop.width == mark.width
}

spec fn is_as_short_as_mark(crop: Rect, picture: Picture) -> Bool {
  picture.mark is some(mark) and crop.height == mark.height
}

fn crop_for(picture: Picture, cell: Rect) -> Rect {
  whole = picture.bounds()
  kept = picture.mark else whole.centered(1, 1)
  if cell.width * picture.height < cell.height * picture.width {
    wanted = (picture.height * cell.width).ceil_div(cell.height)
    (x, width) = span_around(kept.x, kept.width, wanted, picture.width)
    Rect { ..whole, x, width }
  } else if cell.width > 0 {
    wanted = (picture.width * cell.height).ceil_div(cell.width)
    (y, height) = span_around(kept.y, kept.height, wanted, picture.height)
    Rect { ..whole, y, height }
  } else {
    whole
  }
}

// The start and length of a run of pixels that has the kept run as near to its middle as it can.
fn span_around(kept_start: Int, kept_length: Int, wanted: Int, total: Pixels) -> (Int, Int) {
  length = max(wanted, kept_length)
  start = kept_start - (length - kept_length) / 2
  (start.clamp(0, total - length), length)
}

// Pixels to the inch. It's rounded down, so that a coarse print never shows a passing figure.
pub fn Placement.dpi(self) -> Int {
  claim if @frame.width > 0 { result == @crop.width * 25_400_000 / @frame.width }

  inch / max(@pitch, 1)
}

pub fn Placement.is_below(self, dpi: u16) -> Bool {
  claim result == (@crop.width * inch < dpi * @frame.width)
  claim result == (@crop.height * inch < dpi * @frame.height)
  claim result == (@dpi() < dpi)

  @pitch * dpi > inch
}

// The share of the original that's cropped away, from 0 to 1.
pub fn Placement.loss(self) -> F64 { 1.0 - @crop.area() / @picture.bounds().area() }
