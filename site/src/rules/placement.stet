// How one picture is cropped and scaled to fit one cell of a page.
import ./crop_position { CropPosition, Direction, Step }
import ./division { is_shifted }
import ./picture { Picture, Pixels }
import ./rect { Length, Rect, inch, millimeter }

// Moving cuts by hand can squeeze a print below this, where it would vanish unnoticed.
const least_print_side = 3 * millimeter

// Only this file can make one of these, so every placement that's drawn or listed keeps the claims.
pub type Placement {
  pub readonly picture: Picture,
  pub readonly crop: Rect,     // The pixels that are printed.
  pub readonly frame: Rect,    // Where they land on the paper.
  pub readonly pitch: Length,  // The side of one printed pixel.
}
  // The crop is at least one pixel, and is inside the original.
  claim 0 <= @crop.x < @crop.x + @crop.width <= @picture.width
  claim 0 <= @crop.y < @crop.y + @crop.height <= @picture.height
  // It never cuts into the marked area.
  claim if @picture.mark is some(mark) { @crop.contains(mark) }
  // Printed pixels are square, so the print has exactly the shape of the crop.
  claim @frame.width == @crop.width * @pitch and @frame.height == @crop.height * @pitch
  claim @frame.width * @crop.height == @frame.height * @crop.width

// Crops the picture to the cell's shape. Where that would cut into the marked area, the crop keeps
// the area, and the picture leaves some of its cell blank.
pub fn place(picture: Picture, cell: Rect) -> Placement {
  claim result.picture == picture
  claim cell.contains(result.frame)

  // It's as large as it can be, since one more nanometer for each pixel wouldn't fit.
  claim result.frame.width + result.crop.width > cell.width
    or result.frame.height + result.crop.height > cell.height

  // A picture is trimmed at the sides, or at the top and bottom, but never both.
  claim result.crop.width == picture.width or result.crop.height == picture.height

  // It's never trimmed past the cell's shape, by even a pixel.
  claim result.crop.width == picture.width or not is_wider(cell, result.crop)
  claim result.crop.height == picture.height or not is_wider(result.crop, cell)

  // It's trimmed to within a pixel of that shape, unless the crop has closed in on the marked area.
  claim is_as_narrow_as_mark(result.crop, picture)
    or (result.crop.width - 1) * cell.height < max(cell.width * result.crop.height, 1)
  claim is_as_short_as_mark(result.crop, picture)
    or (result.crop.height - 1) * cell.width < max(cell.height * result.crop.width, 1)

  // So only a mark leaves more of the cell blank than whole pixels have to. That's a thousandth of
  // it for a crop of a thousand pixels, and a nanometer for each pixel.
  claim is_as_narrow_as_mark(result.crop, picture)
    or cell.height - result.frame.height <= cell.height / result.crop.width + result.crop.height
  claim is_as_short_as_mark(result.crop, picture)
    or cell.width - result.frame.width <= cell.width / result.crop.height + result.crop.width

  // With no mark, opposite sides lose the same, to within a pixel.
  claim if picture.mark is none {
    (picture.width - result.crop.width - 2 * result.crop.x).abs() <= 1
      and (picture.height - result.crop.height - 2 * result.crop.y).abs() <= 1
  }

  crop = crop_for(picture, cell)
  pitch = min(cell.width / crop.width, cell.height / crop.height)
  Placement { picture, crop, frame: cell.centered(crop.width * pitch, crop.height * pitch), pitch }
}

// A cell that's moved keeps its crop, whatever its position, and its print moves with it.
pub proof fn print_moves_with_cell(
  picture: Picture,
  cell: Rect,
  moved: Rect,
  position: CropPosition,
) {
  require is_shifted(cell, moved, moved.x - cell.x)
  claim place(picture, moved).crop == place(picture, cell).crop
  claim place(picture, moved).moved_to(position).crop
    == place(picture, cell).moved_to(position).crop
  claim is_shifted(place(picture, cell).frame, place(picture, moved).frame, moved.x - cell.x)
}

// This compares their shapes, whatever their sizes.
spec fn is_wider(a: Rect, b: Rect) -> Bool { a.width * b.height > b.width * a.height }

spec fn is_as_narrow_as_mark(crop: Rect, picture: Picture) -> Bool {
  picture.mark is some(mark) and crop.width == mark.width
}

spec fn is_as_short_as_mark(crop: Rect, picture: Picture) -> Bool {
  picture.mark is some(mark) and crop.height == mark.height
}

fn crop_for(picture: Picture, cell: Rect) -> Rect {
  whole = picture.bounds()
  kept = picture.mark else whole.centered(1, 1)
  if cell.width * picture.height < cell.height * picture.width {
    wanted = (picture.height * cell.width).ceil_div(cell.height)
    (x, width) = span_around(kept.x, kept.width, wanted, picture.width)
    Rect { ..whole, x, width }
  } else if cell.width > 0 {
    wanted = (picture.width * cell.height).ceil_div(cell.width)
    (y, height) = span_around(kept.y, kept.height, wanted, picture.height)
    Rect { ..whole, y, height }
  } else {
    whole
  }
}

// The start and length of a run of pixels that has the kept run as near to its middle as it can.
fn span_around(kept_start: Int, kept_length: Int, wanted: Int, total: Pixels) -> (Int, Int) {
  length = max(wanted, kept_length)
  start = kept_start - (length - kept_length) / 2
  (start.clamp(0, total - length), length)
}

// Slides the crop to a position, or as near to it as keeps the marked area.
pub fn Placement.moved_to(self, position: CropPosition) -> Placement {
  claim is_moved_to(result, self, position)
  claim if position == CropPosition {} { result == self }

  (x, y) = @asked_start(position)
  mark = @picture.mark else return Placement { ..self, crop: Rect { ..@crop, x, y } }
  crop = Rect {
    ..@crop,
    x: x.clamp(mark.right() - @crop.width, mark.x),
    y: y.clamp(mark.bottom() - @crop.height, mark.y),
  }

  Placement { ..self, crop }
}

// Only the crop's start differs from the usual one. Each way, no start that keeps the marked area
// is nearer to the one that's asked for.
pub spec fn is_moved_to(moved: Placement, usual: Placement, position: CropPosition) -> Bool {
  (now, (asked_x, asked_y)) = (moved.crop, start_for(position, usual))
  differ_only_in_start(moved, usual) and match usual.picture.mark {
    none => (now.x, now.y) == (asked_x, asked_y)
    some(mark) => is_nearest(now.x, asked_x, mark.x + mark.width - now.width, mark.x)
      and is_nearest(now.y, asked_y, mark.y + mark.height - now.height, mark.y)
  }
}

spec fn is_nearest(start: Int, asked: Int, least: Int, most: Int) -> Bool {
  every other in least..=most { (start - asked).abs() <= (other - asked).abs() }
}

pub spec fn differ_only_in_start(a: Placement, b: Placement) -> Bool {
  a.picture == b.picture
    and a.frame == b.frame
    and a.pitch == b.pitch
    and (a.crop.width, a.crop.height) == (b.crop.width, b.crop.height)
}

// A step asks for that percentage of the pixels that are cropped away, rounded down. An automatic
// direction asks for the usual start.
spec fn start_for(position: CropPosition, usual: Placement) -> (Int, Int) {
  Placement { picture, crop, .. } = usual
  (
    if position.across is some(step) { step * (picture.width - crop.width) / 100 } else { crop.x },
    if position.down is some(step) { step * (picture.height - crop.height) / 100 } else { crop.y },
  )
}

// The crop's left and top at a position, if no marked area were in the way.
fn Placement.asked_start(self, position: CropPosition) -> (Int, Int) {
  x = position.across.map(step => @cropped_away(:across) * step / 100)
  y = position.down.map(step => @cropped_away(:down) * step / 100)
  (x else @crop.x, y else @crop.y)
}

// Whether the marked area has kept the crop from where it was asked to be.
pub fn Placement.stops_short_of(self, position: CropPosition) -> Bool {
  @asked_start(position) != (@crop.x, @crop.y)
}

// In pixels, from both sides together.
pub fn Placement.cropped_away(self, direction: Direction) -> Length {
  if direction == :across { @picture.width - @crop.width } else { @picture.height - @crop.height }
}

// Where an automatic slider rests. That's in the middle if nothing is cropped away.
pub fn Placement.nearest_step(self, direction: Direction) -> Step {
  // It's within half a step of the crop.
  claim if direction == :across and @crop.width < @picture.width {
    (result * (@picture.width - @crop.width) - 100 * @crop.x).abs() * 2
      <= @picture.width - @crop.width
  }

  claim if direction == :down and @crop.height < @picture.height {
    (result * (@picture.height - @crop.height) - 100 * @crop.y).abs() * 2
      <= @picture.height - @crop.height
  }

  (start, spare) = (if direction == :across { @crop.x } else { @crop.y }, @cropped_away(direction))
  if spare == 0 { 50 } else { (100 * start + spare / 2) / spare }
}

// Why a picture can't fill its page.
pub type Hindrance = mark_leaves_blank | mark_is_unsafe

// Crops the picture as `place` does, moves the crop to its position, and slides it from there just
// far enough to bring the marked area into `safe`.
pub fn place_safely(
  picture: Picture,
  cell: Rect,
  safe: Rect,
  position: CropPosition = CropPosition {},
) -> Placement fails Hindrance {
  spec usual = place(picture, cell)
  claim succeeds == can_place_safely(picture, cell, safe)
  claim if succeeds { is_slid_into(result, usual, position, safe) }

  placed = place(picture, cell).moved_to(position)
  mark = picture.mark else return placed
  (across, down) = tracks(placed, mark, safe)
  (some(x), some(y)) = (across.nearest(placed.crop.x), down.nearest(placed.crop.y))
    else fail hindrance(mark, picture, cell)
  prove is_safe_from(x, y, usual, safe)
  Placement { ..placed, crop: Rect { ..placed.crop, x, y } }
}

// One direction in which a crop might slide. The safe area's ends are in nanometers from the
// print's edge, and the rest are in pixels.
data Track {
  picture_length: Int,
  crop_length: Int,
  mark_start: Int,
  mark_end: Int,
  safe_start: Int,
  safe_end: Int,
  pitch: Length,
}

fn tracks(placed: Placement, mark: Rect, safe: Rect) -> (Track, Track) {
  Placement { picture, crop, frame, pitch } = placed
  across = Track {
    picture_length: picture.width,
    crop_length: crop.width,
    mark_start: mark.x,
    mark_end: mark.right(),
    safe_start: safe.x - frame.x,
    safe_end: safe.right() - frame.x,
    pitch,
  }

  down = Track {
    picture_length: picture.height,
    crop_length: crop.height,
    mark_start: mark.y,
    mark_end: mark.bottom(),
    safe_start: safe.y - frame.y,
    safe_end: safe.bottom() - frame.y,
    pitch,
  }

  (across, down)
}

spec fn allows(track: Track, start: Int) -> Bool {
  0 <= start <= track.mark_start
    and track.mark_end <= start + track.crop_length <= track.picture_length
    and track.safe_start <= (track.mark_start - start) * track.pitch
    and (track.mark_end - start) * track.pitch <= track.safe_end
}

// The start for the crop that's nearest to the usual one, among those that bring the mark in.
fn Track.nearest(self, usual: Int) -> Int? {
  require @pitch > 0
  claim if result is some(found) { allows(self, found) }
  claim every start: Int {
    if allows(self, start) {
      result is some(found) and (found - usual).abs() <= (start - usual).abs()
    }
  }

  // These are the ends of the crop's pixels that land wholly in the safe area.
  first = max(@safe_start.ceil_div(@pitch), 0)
  last = min(@safe_end.floor_div(@pitch), @crop_length)
  least = max(@mark_end - last, 0)
  most = min(@mark_start - first, @picture_length - @crop_length)
  if least > most { return none }
  usual.clamp(least, most)
}

// A mark that leaves some of the cell blank reaches right across it, so no slide brings that in
// either. The two are only told apart to say why.
fn hindrance(mark: Rect, picture: Picture, cell: Rect) -> Hindrance {
  is_too_wide = (mark.width - 1) * cell.height >= cell.width * picture.height
  is_too_tall = (mark.height - 1) * cell.width >= cell.height * picture.width
  if is_too_wide or is_too_tall { :mark_leaves_blank } else { :mark_is_unsafe }
}

// A crop of the same size that started at this pixel would be inside the picture and keep the
// marked area, and would print it inside `safe`.
pub spec fn is_safe_from(x: Int, y: Int, placed: Placement, safe: Rect) -> Bool {
  Placement { picture, crop, frame, pitch } = placed
  mark = picture.mark else return true
  0 <= x <= mark.x
    and mark.x + mark.width <= x + crop.width <= picture.width
    and 0 <= y <= mark.y
    and mark.y + mark.height <= y + crop.height <= picture.height
    and safe.x <= frame.x + (mark.x - x) * pitch
    and safe.y <= frame.y + (mark.y - y) * pitch
    and frame.x + (mark.x + mark.width - x) * pitch <= safe.x + safe.width
    and frame.y + (mark.y + mark.height - y) * pitch <= safe.y + safe.height
}

pub spec fn can_place_safely(picture: Picture, cell: Rect, safe: Rect) -> Bool {
  picture.mark is none or any x: Int {
    any y: Int { is_safe_from(x, y, place(picture, cell), safe) }
  }
}

// Only the crop's start differs from the usual one. On either axis, no safe start is nearer to the
// one that's asked for.
pub spec fn is_slid_into(
  slid: Placement,
  usual: Placement,
  position: CropPosition,
  safe: Rect,
) -> Bool {
  (now, (asked_x, asked_y)) = (slid.crop, start_for(position, usual))
  differ_only_in_start(slid, usual) and is_safe_from(now.x, now.y, usual, safe) and every x: Int {
    every y: Int {
      if is_safe_from(x, y, usual, safe) {
        (now.x - asked_x).abs() <= (x - asked_x).abs()
          and (now.y - asked_y).abs() <= (y - asked_y).abs()
      }
    }
  }
}

// Pixels to the inch. It's rounded down, so that a coarse print never shows a passing figure.
pub fn Placement.dpi(self) -> Int {
  claim if @frame.width > 0 { result == @crop.width * 25_400_000 / @frame.width }

  inch / max(@pitch, 1)
}

pub fn Placement.is_below(self, dpi: u16) -> Bool {
  claim result == (@crop.width * inch < dpi * @frame.width)
  claim result == (@crop.height * inch < dpi * @frame.height)
  claim result == (@dpi() < dpi)

  @pitch * dpi > inch
}

pub fn Placement.is_cramped(self) -> Bool { min(@frame.width, @frame.height) < least_print_side }

// The share of the original that's cropped away, from 0 to 1.
pub fn Placement.loss(self) -> F64 { 1.0 - @crop.area() / @picture.bounds().area() }
