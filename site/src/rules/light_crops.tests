// The offers for pages of ordinary pictures: from 1:2 to 2:1, with no favorite or caption.
import random
import ./judge { Piece }
import ./layout { Item, Layout, max_items }
import ./picture { Picture, Pixels }
import ./placement { Placement, place }
import ./planner { Brief, offers }
import ./rect { millimeter }
import ./setup { Paper, Setup }

const sizes: List<(Pixels, Pixels)> = [
  (4032, 3024), (3024, 4032), (6000, 4000), (3000, 3000), (6000, 3000), (3000, 6000), (900, 620),
  (2, 1), (50_000, 100_000),
]

// Half have a size from the list, and a third are marked.
fn any_picture(edit rng: random.Rng) -> Picture {
  (width, height) = sizes.get(rng.below(2 * sizes.size)) else (1500 + rng.below(4501), 3000)
  picture = Picture { id: 0, name: "", width, height }
  if rng.below(3) > 0 { return picture }
  picture.with_mark(rng.below(width), rng.below(height), rng.below(width), rng.below(height))
}

fn brief_for(pictures: [Picture], setup: Setup) -> Brief {
  items = List.filled_by(pictures.size, id => Item { id, content: :picture(id) })
  Brief { items, pieces: pictures.map(picture => Piece.picture(picture)), setup }
}

// Each offer's prints.
fn offered(pictures: [Picture], setup: Setup) -> List<List<Placement>> {
  offers(brief_for(pictures, setup)).map(offer => {
    cells = offer.cells(setup)
    List.filled_by(cells.size, index => place(pictures[offer.items[index].id], cells[index]))
  })
}

// It keeps nine tenths of its pixels, and isn't so small that it would be flagged.
fn is_nearly_whole(placed: Placement) -> Bool {
  Placement { picture, crop, frame, .. } = placed
  10 * crop.width * crop.height >= 9 * picture.width * picture.height
    and min(frame.width, frame.height) >= 3 * millimeter
}

fn expect_a_light_offer(pictures: [Picture], setup: Setup) {
  found = offered(pictures, setup)
  expect found.size <= 6
  expect found.any(prints => prints.all(is_nearly_whole))
}

test "on any paper, some offer crops no picture by over a tenth" (seed: Int, setup: Setup) {
  set_time_limit(120s)
  var rng = random.new(u64.wrap(seed))

  // With few kinds of picture, a page is less likely to fit together by luck.
  kinds = List.filled_by(1 + rng.below(max_items), _ => any_picture(edit rng))
  pictures = List.filled_by(1 + rng.below(max_items), index => kinds[index % kinds.size])
  expect_a_light_offer(pictures, Setup { ..setup, custom_size: none })
}

test "so it does for any number of the widest and tallest shapes, in the least room" {
  set_time_limit(120s)
  paper = each(Paper.a5_landscape, Paper.a4_portrait)
  setup = Setup { paper, margin_mm: 30, gap_mm: 10, is_bound: true, spine_mm: 20 }
  wide = Picture { id: 0, name: "", width: 6000, height: 3000 }
  tall = wide.resized(3000, 6000)
  for count in 1..=max_items {
    for wide_count in 0..=count {
      pictures = List.filled(wide_count, wide) + List.filled(count - wide_count, tall)
      expect_a_light_offer(pictures, setup)
    }
  }
}

test "a coarse page has a sharp offer too" {
  set_time_limit(120s)
  for seed in 0..120 {
    var rng = random.new(u64.wrap(seed))
    pictures = List.filled_by(2 + seed % 6, index => {
      (width, height) = if index % 2 == 0 { (900, 620) } else { sizes[rng.below(6)] }
      Picture { id: 0, name: "", width, height }
    })

    setup = Setup { paper: Paper.all[rng.below(Paper.all.size)] }
    found = offered(pictures, setup)
    expect found.any(prints => prints.all(placed => placed.dpi() >= 300))
    expect found.any(prints => prints.all(is_nearly_whole))
  }
}
