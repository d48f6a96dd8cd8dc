// Nested horizontal and vertical divisions of a rectangle.
//
// A division is a list of cuts. The first cut splits the whole area in two, the cuts of the first
// part follow it, and then come those of the second part. So n cuts always make n + 1 cells.
import json { Json }
import ./rect { Length, Rect }

pub const whole = 10_000

// A part of a length, out of `whole`.
pub type Share = Int where 0 <= it <= whole

pub type Axis = side_by_side | stacked
pub Axis is Json

pub data Cut {
  axis: Axis,
  share: Share,        // How much of the room the first part gets.
  inner_cuts: u8 = 0,  // How many of the following cuts are in the first part.
}

pub Cut is Json

pub fn Axis.length_of(self, area: Rect) -> Length {
  match self {
    :side_by_side => area.width
    :stacked => area.height
  }
}

fn Cut.split(self, area: Rect, gap: Length) -> (Rect, Rect) {
  claim area.contains(result.0) and area.contains(result.1) and comes_before(result.0, result.1)

  room = max(@axis.length_of(area) - gap, 0)
  first = room * @share / whole
  second = room - first
  match @axis {
    :side_by_side =>
      (Rect { ..area, width: first }, Rect { ..area, x: area.right() - second, width: second })
    :stacked =>
      (Rect { ..area, height: first }, Rect { ..area, y: area.bottom() - second, height: second })
  }
}

// Where the cuts of the second part begin.
pub fn second_part(cuts: [Cut]) -> Int { min(Int(cuts[0].inner_cuts) + 1, cuts.size) }

// One rectangle is wholly to the left of the other, or wholly above it.
pub spec fn comes_before(a: Rect, b: Rect) -> Bool { a.x + a.width <= b.x or a.y + a.height <= b.y }

// The cells that the cuts make, with `gap` between neighbors.
pub fn cells(cuts: [Cut], area: Rect, gap: Length) -> List<Rect> {
  claim result.size == cuts.size + 1
  claim every cell in result { area.contains(cell) }
  claim every later in 0..result.size {
    every earlier in 0..later { comes_before(result[earlier], result[later]) }
  }

  cut = cuts.first() else return [area]
  (first, second) = cut.split(area, gap)
  middle = second_part(cuts)
  cells(cuts[1..middle], first, gap) + cells(cuts[middle..], second, gap)
}

// The strip of paper along a cut, and the length that its two parts share.
pub data Seam { axis: Axis, strip: Rect, room: Length }

// A seam for each cut, in the same order.
pub fn seams(cuts: [Cut], area: Rect, gap: Length) -> List<Seam> {
  cut = cuts.first() else return []
  (first, second) = cut.split(area, gap)
  strip = match cut.axis {
    :side_by_side => Rect { ..area, x: first.right(), width: second.x - first.right() }
    :stacked => Rect { ..area, y: first.bottom(), height: second.y - first.bottom() }
  }

  room = cut.axis.length_of(first) + cut.axis.length_of(second)
  middle = second_part(cuts)
  [Seam { axis: cut.axis, strip, room }]
    + seams(cuts[1..middle], first, gap)
    + seams(cuts[middle..], second, gap)
}

pub spec fn is_shifted(was: Rect, now: Rect, distance: Int) -> Bool {
  now.x == was.x + distance
    and now.y == was.y
    and now.width == was.width
    and now.height == was.height
}

// Moving an area sideways moves each of its cells as far, and changes nothing else.
pub proof fn cells_shift(cuts: [Cut], area: Rect, moved: Rect, gap: Length) {
  require is_shifted(area, moved, moved.x - area.x)
  claim every index, cell in cells(cuts, area, gap) {
    is_shifted(cell, cells(cuts, moved, gap)[index], moved.x - area.x)
  }

  cut = cuts.first() else return
  (parts, moved_parts) = (cut.split(area, gap), cut.split(moved, gap))
  cells_shift(cuts[1..second_part(cuts)], parts.0, moved_parts.0, gap)
  cells_shift(cuts[second_part(cuts)..], parts.1, moved_parts.1, gap)
}
