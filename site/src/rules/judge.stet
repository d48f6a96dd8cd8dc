// What makes one arrangement better than another. Each fault has a cost, and less is better.
import ./lettering { Wording }
import ./picture { Picture }
import ./placement { place }
import ./rect { Rect, in_mm, millimeter }
import ./setup { Setup }

// A favorite should get this many times the room of another picture.
const favorite_weight = 2.6

// It has to have this many times the printed area, to look larger.
const plain_lead = 1.2

// This outweighs every matter of taste.
pub const unacceptable = 20.0

const shortest_side = 12 * millimeter

// The most that a light crop takes from its picture.
const light_loss = 0.1

// An item of a page, with all that's needed to judge its cell.
pub type Piece = picture(Picture) | caption(Wording)

// The part of the page that each piece deserves. They add up to 1.
pub fn fair_shares(pieces: [Piece], setup: Setup) -> List<F64> {
  area = setup.printable()
  usual_cell = in_mm(area.width) * in_mm(area.height) / F64(pieces.size)
  weights = pieces.map(piece => match piece {
    :picture(picture) => if picture.is_favorite { favorite_weight } else { 1.0 }
    :caption(wording) => (3.0 * wording.area() / usual_cell).clamp(0.35, 1.2)
  })

  total = weights.sum()
  weights.map(weight => weight / total)
}

fn is_sliver(cell: Rect) -> Bool { min(cell.width, cell.height) < shortest_side }

// How badly a cell's shape and size suit a piece.
pub fn misfit(piece: Piece, cell: Rect, setup: Setup) -> F64 {
  sliver = if is_sliver(cell) { unacceptable } else { 0.0 }
  match piece {
    :picture(picture) => sliver + picture_misfit(picture, cell, setup)
    :caption(wording) => sliver + caption_misfit(wording, cell)
  }
}

// This curves upward, since trimming a little from each picture beats taking a lot from one. It's
// rounded off at zero, because tuning moves one cut at a time, and would stick at a sharp corner.
fn crop_cost(loss: F64) -> F64 { loss * loss * (3.0 + 0.8 / (loss + 0.02)) }

fn picture_misfit(picture: Picture, cell: Rect, setup: Setup) -> F64 {
  placed = place(picture, cell)
  blank = 1.0 - placed.frame.area() / max(cell.area(), 1.0)
  shortfall = 1.0 - F64(placed.dpi()) / F64(setup.dpi)
  coarseness = if placed.is_below(setup.dpi) { 0.25 + 0.4 * shortfall } else { 0.0 }
  crop_cost(placed.loss()) + 3.0 * blank + coarseness
}

fn caption_misfit(wording: Wording, cell: Rect) -> F64 {
  // The cost grows with the overflow, so that tuning can tell which way to go.
  shrinkage = wording.shrinkage(cell) else return unacceptable * wording.overflow(cell)
  tallness = F64(cell.height) / F64(max(cell.width, 1))
  0.8 * shrinkage + 0.06 * min(tallness, 10.0)
}

// The cost of a whole page, whose cells lie in `block`.
pub fn cost(pieces: [Piece], cells: [Rect], block: Rect, setup: Setup) -> F64 {
  shares = fair_shares(pieces, setup)
  covered = max(cells.sum(cell => cell.area()), 1.0)
  var total = 0.0
  for index, piece in pieces {
    unfairness = (max(cells[index].area(), 1.0) / covered / shares[index]).ln()
    total += misfit(piece, cells[index], setup) + 0.3 * unfairness * unfairness
  }

  // Pages look tidiest when they all reach the margins, so any shortfall has a price.
  unused = 1.0 - block.area() / setup.printable().area()
  emptiness = if unused > 0.0 { 0.05 + 0.45 * unused + 0.4 * unused * unused } else { 0.0 }

  // This grows as a favorite falls further behind, so that tuning can tell which way to go.
  lead = lead_of_favorites(pieces, cells)
  slight = if lead >= plain_lead { 0.0 } else { unacceptable * (1.0 + (plain_lead / lead).ln()) }
  total / F64(pieces.size) + emptiness + slight
}

// Whether every favorite is printed plainly larger than every other picture.
pub fn favorites_lead(pieces: [Piece], cells: [Rect]) -> Bool {
  lead_of_favorites(pieces, cells) >= plain_lead
}

// The smallest favorite's printed area, as a multiple of the largest other picture's. It's ample if
// the page has only one of those kinds.
fn lead_of_favorites(pieces: [Piece], cells: [Rect]) -> F64 {
  var favorites = List<F64>(), largest_other = 0.0
  for index, piece in pieces {
    :picture(picture) = piece else continue
    area = place(picture, cells[index]).frame.area()
    if picture.is_favorite {
      favorites.push(area)
    } else {
      largest_other = max(largest_other, area)
    }
  }

  smallest = favorites.min() else return plain_lead
  if largest_other == 0.0 { plain_lead } else { max(smallest, 1.0) / largest_other }
}

// Whether every caption fits its cell, and no cell is a sliver.
pub fn all_fit(pieces: [Piece], cells: [Rect]) -> Bool {
  for index, piece in pieces {
    if is_sliver(cells[index]) { return false }
    if piece is :caption(wording) and wording.shrinkage(cells[index]) is none { return false }
  }

  true
}

pub fn all_sharp(pieces: [Piece], cells: [Rect], setup: Setup) -> Bool {
  for index, piece in pieces {
    if piece is :picture(picture) and place(picture, cells[index]).is_below(setup.dpi) {
      return false
    }
  }

  true
}

// Whether every picture is cropped lightly, and prints large enough not to be flagged.
pub fn all_crop_lightly(pieces: [Piece], cells: [Rect]) -> Bool {
  for index, piece in pieces {
    :picture(picture) = piece else continue
    placed = place(picture, cells[index])
    if placed.loss() > light_loss or placed.is_cramped() { return false }
  }

  true
}
