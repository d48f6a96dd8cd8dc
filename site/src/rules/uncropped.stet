// Divisions in which each cell has its picture's own shape, and the paper that's over stays blank.
import ./division { Axis, Cut, Share, whole }
import ./layout { Layout }
import ./setup { Setup }

// While its cells keep their shapes, a part's width follows from its height. The gaps don't grow
// with it, and they make the offset.
type Shape { slope: F64, offset: F64 = 0.0 }

fn Shape.width_at(self, height: F64) -> F64 { @slope * height + @offset }

fn Shape.height_at(self, width: F64) -> F64 { (width - @offset) / @slope }

// Moves a layout's cuts, and makes its block as large as it can be, so that each cell is `aspects`
// times as wide as it's high. If the gaps leave no room for that, some cells vanish.
pub fn fitted(layout: Layout, aspects: [F64], setup: Setup) -> Layout {
  (area, gap) = (setup.printable(), F64(setup.gap()))
  shape = shape_of(layout.cuts, aspects, gap)
  height = min(F64(area.height), shape.height_at(F64(area.width)))
  Layout {
    items: layout.items,
    cuts: fitted_cuts(layout.cuts, aspects, gap, height),
    width: share_of(shape.width_at(height), F64(area.width)),
    height: share_of(height, F64(area.height)),
  }
}

fn shape_of(cuts: [Cut], aspects: [F64], gap: F64) -> Shape {
  cut = cuts.first() else return Shape { slope: aspects[0] }
  middle = division.second_part(cuts)
  first = shape_of(cuts[1..middle], aspects[..middle], gap)
  second = shape_of(cuts[middle..], aspects[middle..], gap)
  match cut.axis {
    :side_by_side => Shape {
      slope: first.slope + second.slope,
      offset: first.offset + second.offset + gap,
    }
    :stacked => {
      slope = 1.0 / (1.0 / first.slope + 1.0 / second.slope)
      Shape { slope, offset: -slope * (first.height_at(0.0) + second.height_at(0.0) + gap) }
    }
  }
}

fn fitted_cuts(cuts: [Cut], aspects: [F64], gap: F64, height: F64) -> List<Cut> {
  cut = cuts.first() else return []
  middle = division.second_part(cuts)
  first = shape_of(cuts[1..middle], aspects[..middle], gap)
  width = shape_of(cuts, aspects, gap).width_at(height)
  (share, heights) = match cut.axis {
    :side_by_side => (share_of(first.width_at(height), width - gap), (height, height))
    :stacked => {
      upper = first.height_at(width)
      (share_of(upper, height - gap), (upper, height - gap - upper))
    }
  }

  [Cut { ..cut, share }]
    + fitted_cuts(cuts[1..middle], aspects[..middle], gap, heights.0)
    + fitted_cuts(cuts[middle..], aspects[middle..], gap, heights.1)
}

fn share_of(part: F64, length: F64) -> Share {
  (part / length * F64(whole)).round().to_int_clamped(0, whole)
}

// Each way to deal this many cells evenly into rows, or into columns. The cuts are yet to be
// fitted.
pub fn grids(count: Size) -> List<List<Cut>> {
  Axis.all.flat_map(axis => List.filled_by(count, index => grid(count, index + 1, axis)))
}

fn grid(count: Size, lines: Size, axis: Axis) -> List<Cut> {
  along: Axis = if axis == :stacked { :side_by_side } else { :stacked }
  line = List.filled(count / lines - 1, Cut { axis: along, share: 0 })
  if lines == 1 { return line }
  [Cut { axis, share: 0, inner_cuts: u8(line.size) }]
    + line
    + grid(count - count / lines, lines - 1, axis)
}
