// Offers arrangements for a page. The search sketches divisions, each is tuned, and the judge ranks
// them. The best few that look different are offered, and two more may follow them: a sharp one if
// they all print coarsely, and a light one if they all crop heavily.
//
// The same tuning mends a page that the planner chose, once two of its items are swapped.
import ./division { Share, whole }
import ./judge { Piece }
import ./layout { Item, Layout, max_items }
import ./rect { Rect, millimeter }
import ./search
import ./setup { Setup }
import ./uncropped

const max_offers = 6
const sketches_to_tune = 12
const tuning_steps: List<Int> = [1200, 400, 120, 40]
pub const least_share = 500

// Tuning leaves a block at least this much of each side, so that it can't dwindle to nothing.
const least_block_share = whole / 5

// A coarse arrangement shrinks to this percentage of each side at a time. The steps are small so
// that it stops at nearly the largest size that's sharp.
const sharpening_percent = 98

// A swap may add this much misfit before the cuts move, which is about the cost of cropping an
// eighth from one picture. So pictures of much the same shape trade places, and nothing else moves.
const swap_tolerance = 0.15

// Two arrangements look the same if the sides of their cells differ by less than this.
const unnoticed = 12 * millimeter

// All that the planner needs to know about a page. `pieces[i]` describes `items[i]`.
pub data Brief { items: List<Item>, pieces: List<Piece>, setup: Setup }
  where items.size == pieces.size and items.size <= max_items

// A layout that's being tuned, with its pieces in the order of its cells.
type Trial { layout: Layout, pieces: List<Piece>, cost: F64 }

type Dial = cut(Int) | width | height | size

// The arrangements to choose from, with the best first.
pub fn offers(brief: Brief) -> List<Layout> {
  claim every offer in result { is_permutation(offer.items, brief.items) }
  claim result.is_empty() == brief.items.is_empty()

  if brief.items.is_empty() { return [] }
  var found = List<Layout>()
  for layout in best_layouts(brief) {
    // The search only gets to choose the order, so it can't lose an item or repeat one.
    items = brief.items.sorted_by(item => index_of(item, layout.items))
    found.push(Layout { ..layout, items })
  }

  found
}

// Each extra is only added if none of the offers before it will do. The sharp one goes first, since
// it may be light as well.
fn best_layouts(brief: Brief) -> List<Layout> {
  proved require not brief.items.is_empty()
  claim not result.is_empty()

  setup = brief.setup
  sketched = search.sketches(brief.pieces, setup, sketches_to_tune).map(sketch => {
    Layout { items: sketch.order.map(index => brief.items[index]), cuts: sketch.cuts }
  })

  var chosen = varied(tuned_and_ranked(sketched, brief), setup)
  if sharp_extra(chosen, setup) is some(sharp) { add_extra(edit chosen, sharp, setup) }
  if light_extra(chosen, sketched, brief) is some(light) { add_extra(edit chosen, light, setup) }
  chosen.map(trial => trial.layout)
}

// An extra goes last. If there are six offers already, the sixth makes room, unless it's sharp. It
// may then be the only one that is, so the fifth goes instead.
fn add_extra(edit chosen: List<Trial>, take extra: Trial, setup: Setup) {
  if chosen.size == max_offers {
    last = max_offers - 1
    leaving = if chosen[last].is_sharp(setup) { last - 1 } else { last }
    _ = chosen.remove(leaving)
  }

  chosen.push(extra)
}

// Each sketch is tuned twice: out to the margins, and then free to leave some paper blank.
fn tuned_and_ranked(sketched: [Layout], brief: Brief) -> List<Trial> {
  claim result.is_empty() == sketched.is_empty()

  setup = brief.setup
  var trials = List<Trial>()
  for layout in sketched {
    cuts = cut_dials(layout)
    to_margins = Trial(layout, brief).tuned(cuts, setup)
    roomy = to_margins.tuned([Dial.width, Dial.height, Dial.size] + cuts, setup)
    trials.extend([to_margins, roomy])
  }

  // A favorite's room wins over a caption's, so that's asked for first.
  prefer(edit trials, trial => trial.is_fair(setup))
  prefer(edit trials, trial => trial.fits(setup))
  trials.sort_with((a, b) => a.cost < b.cost)
  trials
}

// Keeps only the good ones, unless there are none.
fn prefer(edit trials: List<Trial>, is_good: fn(Trial) -> Bool) {
  claim trials.is_empty() == old trials.is_empty()

  good = trials.filter(is_good)
  if not good.is_empty() { trials = good }
}

fn Trial.is_fair(self, setup: Setup) -> Bool { judge.favorites_lead(@pieces, @layout.cells(setup)) }

fn Trial.fits(self, setup: Setup) -> Bool { judge.all_fit(@pieces, @layout.cells(setup)) }

fn Trial.is_sharp(self, setup: Setup) -> Bool {
  judge.all_sharp(@pieces, @layout.cells(setup), setup)
}

fn Trial.crops_lightly(self, setup: Setup) -> Bool {
  judge.all_crop_lightly(@pieces, @layout.cells(setup))
}

// If the offers are all coarse, the best of them that can be made sharp.
fn sharp_extra(chosen: [Trial], setup: Setup) -> Trial? {
  if chosen.any(trial => trial.is_sharp(setup)) { return none }
  for trial in chosen {
    if trial.sharpened(setup) is some(sharp) { return sharp }
  }

  none
}

// The same arrangement, shrunk until nothing in it is coarse, unless that would spoil it.
fn Trial.sharpened(self, setup: Setup) -> Trial? {
  var trial = self
  while not trial.is_sharp(setup) {
    trial.layout.width = trial.layout.width * sharpening_percent / 100
    trial.layout.height = trial.layout.height * sharpening_percent / 100
    trial.cost = cost_of(trial.layout, @pieces, setup)

    // The gaps don't shrink, so the cells shrink unevenly, which can cost a favorite its lead.
    if not trial.is_fair(setup) { trial = trial.tuned(cut_dials(trial.layout), setup) }
    if not trial.is_fair(setup) or not trial.fits(setup) { return none }
  }

  trial
}

// If each offer takes a lot from some picture, the best arrangement that crops next to nothing.
// That's only for a page of ordinary pictures, since it leaves no say in who gets how much room.
fn light_extra(chosen: [Trial], sketched: [Layout], brief: Brief) -> Trial? {
  setup = brief.setup
  if not brief.pieces.all(is_ordinary) { return none }
  if chosen.any(trial => trial.crops_lightly(setup)) { return none }
  grids = uncropped.grids(brief.items.size).map(cuts => Layout { items: brief.items, cuts })
  trials = (sketched + grids).map(layout => {
    aspects = Trial(layout, brief).pieces.map(aspect_of)
    Trial(uncropped.fitted(layout, aspects, setup), brief)
  })

  trials.filter(trial => trial.crops_lightly(setup)).min_by(trial => trial.cost)
}

// A picture that's from 1:2 to 2:1, and isn't a favorite.
fn is_ordinary(piece: Piece) -> Bool {
  piece is :picture(picture) and not picture.is_favorite and 0.5 <= picture.aspect() <= 2.0
}

fn aspect_of(piece: Piece) -> F64 {
  :picture(picture) = piece else panic("an ordinary piece is a picture")
  picture.aspect()
}

// Leaves out what looks like an earlier arrangement, and what's far worse than the best. It's more
// forgiving of the second, so that there's usually a choice.
fn varied(ranked: [Trial], setup: Setup) -> List<Trial> {
  claim result.is_empty() == ranked.is_empty()

  var chosen = List<Trial>()
  for trial in ranked {
    tolerance = if chosen.size < 2 { 5.0 } else { 1.0 }
    if chosen.size == max_offers or trial.cost > ranked[0].cost + tolerance { break }
    cells = trial.layout.cells(setup)
    if not chosen.any(other => look_alike(cells, other.layout.cells(setup))) { chosen.push(trial) }
  }

  chosen
}

fn look_alike(cells: [Rect], others: [Rect]) -> Bool {
  cells.all(cell => others.any(other => are_one_size(cell, other)))
}

fn are_one_size(a: Rect, b: Rect) -> Bool {
  (a.width - b.width).abs() < unnoticed and (a.height - b.height).abs() < unnoticed
}

fn Trial.new(layout: Layout, brief: Brief) -> Trial {
  pieces = layout.items.map(item => brief.pieces[index_of(item, brief.items)])
  cost = cost_of(layout, pieces, brief.setup)
  Trial { layout, pieces, cost }
}

fn index_of(item: Item, items: [Item]) -> Int {
  items.find(item) else panic("a layout and its brief have the same items")
}

fn cost_of(layout: Layout, pieces: [Piece], setup: Setup) -> F64 {
  judge.cost(pieces, layout.cells(setup), layout.block(setup), setup)
}

// Turns the dials for as long as that helps, in smaller and smaller steps.
fn Trial.tuned(take self, dials: [Dial], setup: Setup) -> Trial {
  var trial = self
  for step in tuning_steps {
    loop {
      before = trial.cost
      for dial in dials {
        _ = trial.improve(dial, -step, setup) or trial.improve(dial, step, setup)
      }

      if trial.cost == before { break }
    }
  }

  trial
}

fn Trial.improve(edit self, dial: Dial, step: Int, setup: Setup) -> Bool {
  layout = turned(@layout, dial, step)
  cost = cost_of(layout, @pieces, setup)
  if cost > @cost - 0.0001 { return false }
  @layout = layout
  @cost = cost
  true
}

fn turned(take layout: Layout, dial: Dial, step: Int) -> Layout {
  if dial is :cut(index) {
    layout.cuts[index].share = nudged(layout.cuts[index].share, step)
  }

  if dial is :width | :size {
    layout.width = (layout.width + step).clamp(least_block_share, whole)
  }

  if dial is :height | :size {
    layout.height = (layout.height + step).clamp(least_block_share, whole)
  }

  layout
}

// Moves a cut, but never so far that a part vanishes.
pub fn nudged(share: Share, step: Int) -> Share {
  (share + step).clamp(least_share, whole - least_share)
}

// Two items trade cells on a page that the planner chose. The cuts stay where they are, unless the
// cells suit them much worse. A page that's arranged by hand never comes here, since a swap mustn't
// move its cuts.
pub fn swapped(layout: Layout, first: Int, second: Int, brief: Brief) -> Layout {
  claim is_permutation(result.items, layout.items)

  var traded = layout
  traded.items.swap(first, second)
  (before, after) = (Trial(layout, brief), Trial(traded, brief))
  if after.misfit(brief.setup) < before.misfit(brief.setup) + swap_tolerance { return after.layout }
  after.tuned(cut_dials(layout), brief.setup).layout
}

fn Trial.misfit(self, setup: Setup) -> F64 {
  var total = 0.0
  for index, cell in @layout.cells(setup) { total += judge.misfit(@pieces[index], cell, setup) }
  total
}

fn cut_dials(layout: Layout) -> List<Dial> {
  List.filled_by(layout.cuts.size, index => Dial.cut(index))
}
