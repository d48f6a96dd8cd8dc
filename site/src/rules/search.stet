// Finds promising ways to divide a page among its pieces.
//
// If every piece gets its fair share of the page, then the area of any group of pieces is known,
// and only its shape depends on the cuts around it. So this works out the best cut for every group
// in each of a range of shapes, starting with the smallest groups.
import ./division { Axis, Cut, whole }
import ./judge { Piece }
import ./rect { Rect }
import ./setup { Setup }

// Shapes run from very tall to very wide, with a square in the middle. Each is about a tenth wider
// than the last.
const shape_count = 49
const square_shape = 24
const shape_step = 0.1

// A set of pieces, with a bit for each.
type Group = Int

// A division, and which piece goes in each of its cells.
pub data Sketch { order: List<Int>, cuts: List<Cut> }

type Choice { first: Group = 0, axis: Axis = :stacked, cost: F64 = 1e30 }

// `best` has a row of shapes for each group.
type Search { shares: List<F64>, best: List<Choice> }

// For each way to make the page's first cut, the best way to go on. The most promising are first.
pub fn sketches(pieces: [Piece], setup: Setup, limit: Size) -> List<Sketch> {
  proved require limit > 0 and not pieces.is_empty()
  claim not result.is_empty()

  if pieces.size == 1 { return [Sketch { order: [0], cuts: [] }] }
  search = Search(pieces, setup)
  everything = (1 << pieces.size) - 1
  area = setup.printable()
  shape = square_shape + steps_for(F64(area.width) / F64(area.height))
  var openings = List<Choice>()
  for first in first_parts(everything) {
    for axis in Axis.all {
      turns = search.turns(everything, first, axis)
      openings.push(Choice { first, axis, cost: search.cost_of(everything, first, shape, turns) })
    }
  }

  openings.sort_with((a, b) => a.cost < b.cost)
  openings.truncate(limit)
  openings.map(opening => search.follow(everything, shape, opening))
}

fn Search.new(pieces: [Piece], setup: Setup) -> Search {
  var search = Search { shares: [0.0], best: List.filled(shape_count << pieces.size, Choice {}) }
  for index, share in judge.fair_shares(pieces, setup) {
    search.shares.append(search.shares.map(others => others + share))
    for shape in 0..shape_count {
      cell = cell_of(share * setup.printable().area(), shape)
      search.best[position(1 << index, shape)].cost = judge.misfit(pieces[index], cell, setup)
    }
  }

  for group in 1..(1 << pieces.size) - 1 {
    for first in first_parts(group) {
      for axis in Axis.all { search.try_cut(group, first, axis) }
    }
  }

  search
}

fn Search.try_cut(edit self, group: Group, first: Group, axis: Axis) {
  turns = @turns(group, first, axis)
  for shape in 0..shape_count {
    cost = @cost_of(group, first, shape, turns)
    edit best = @best[position(group, shape)]
    if cost < best.cost { best = Choice { first, axis, cost } }
  }
}

// How many steps wider each part of a cut is than the whole.
fn Search.turns(self, group: Group, first: Group, axis: Axis) -> (Int, Int) {
  part = @shares[first] / @shares[group]
  sign = if axis == :side_by_side { 1 } else { -1 }
  (sign * steps_for(part), sign * steps_for(1.0 - part))
}

fn Search.cost_of(self, group: Group, first: Group, shape: Int, turns: (Int, Int)) -> F64 {
  @best[position(first, shape + turns.0)].cost
    + @best[position(group - first, shape + turns.1)].cost
}

// Makes one cut, and then the best cuts within each part.
fn Search.follow(self, group: Group, shape: Int, choice: Choice) -> Sketch {
  if choice.first == 0 { return Sketch { order: [group.trailing_zeros()], cuts: [] } }
  turns = @turns(group, choice.first, choice.axis)
  first = @follow_best(choice.first, shape + turns.0)
  second = @follow_best(group - choice.first, shape + turns.1)
  share = (@shares[choice.first] / @shares[group] * F64(whole)).round().to_int_clamped(0, whole)
  cut = Cut { axis: choice.axis, share, inner_cuts: u8(first.cuts.size) }
  Sketch { order: first.order + second.order, cuts: [cut] + first.cuts + second.cuts }
}

fn Search.follow_best(self, group: Group, shape: Int) -> Sketch {
  @follow(group, shape, @best[position(group, shape)])
}

// The ways to split a group in two. Its earliest piece stays in the first part, which keeps the
// pieces roughly in order, and leaves out mirror images.
fn first_parts(group: Group) -> List<Group> {
  // The first piece can always be split from the others.
  claim if group > 1 and group % 2 == 1 { not result.is_empty() }

  earliest = 1 << group.trailing_zeros()
  rest = group - earliest
  var parts = List<Group>(), second = rest
  while second > 0 {
    parts.push(group - second)
    second = (second - 1) & rest
  }

  parts
}

fn position(group: Group, shape: Int) -> Int {
  group * shape_count + shape.clamp(0, shape_count - 1)
}

fn steps_for(ratio: F64) -> Int {
  (ratio.ln() / shape_step).round().to_int_clamped(-shape_count, shape_count)
}

fn cell_of(area: F64, shape: Int) -> Rect {
  width = (area * (F64(shape - square_shape) * shape_step).exp()).sqrt()
  Rect {
    x: 0,
    y: 0,
    width: width.to_int_clamped(1, 1 << 40),
    height: (area / width).to_int_clamped(1, 1 << 40),
  }
}

expect first_parts(0b1101).sorted() == [0b0001, 0b0101, 0b1001]
expect first_parts(0b0100).is_empty()
