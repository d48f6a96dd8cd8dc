// The offers for pages like real ones, with up to nine items, favorites, marked areas and captions.
import random
import ./judge { Piece }
import ./layout { Caption, Item, Layout, max_items }
import ./lettering { Wording }
import ./picture { Picture, Pixels }
import ./placement { place }
import ./planner { Brief, offers }
import ./setup { Paper, Setup }

const sizes: List<(Pixels, Pixels)> = [
  (6000, 4000), (4000, 6000), (3024, 4032), (3000, 3000), (9000, 3000), (900, 620),
]

// A fifth have no mark, a fifth are marked all over, and the rest are marked in part.
fn any_picture(id: Int, stars_in_ten: Int, edit rng: random.Rng) -> Picture {
  (width, height) = sizes[rng.below(sizes.size)]
  picture = Picture { id, name: "{id}", width, height, is_favorite: rng.below(10) < stars_in_ten }
  (x, y) = (rng.below(width / 2), rng.below(height / 2))
  match rng.below(5) {
    0 => picture
    1 => picture.with_mark(0, 0, width, height)
    else => picture.with_mark(x, y, rng.below(width), rng.below(height))
  }
}

fn any_page(count: Int, seed: Int) -> Brief {
  var rng = random.new(u64.wrap(seed))
  var items = List<Item>(), pieces = List<Piece>()
  stars_in_ten = 1 + rng.below(9)
  for id in 0..count {
    if rng.below(6) == 0 {
      style: layout.CaptionStyle = if rng.below(2) == 0 { :title } else { :note }
      caption = Caption {
        text: "A day at the beach. ".repeat(1 + rng.below(if style == :title { 2 } else { 20 })),
        style,
      }

      items.push(Item { id, content: :caption(caption) })
      pieces.push(:caption(Wording(caption)))
    } else {
      items.push(Item { id, content: :picture(id) })
      pieces.push(:picture(any_picture(id, stars_in_ten, edit rng)))
    }
  }

  paper = Paper.all[rng.below(Paper.all.size)]
  setup = Setup {
    paper,
    dpi: [u16(150), 300, 600][rng.below(3)],
    margin_mm: 5 + rng.below(26),
    gap_mm: rng.below(11),
  }

  Brief { items, pieces, setup }
}

// The smallest favorite's printed area, as a multiple of the largest other picture's.
fn lead(offer: Layout, brief: Brief) -> F64 {
  var smallest_favorite = 1e30, largest_other = 1.0
  for index, cell in offer.cells(brief.setup) {
    :picture(picture) = brief.pieces[offer.items[index].id] else continue
    area = place(picture, cell).frame.area()
    if picture.is_favorite {
      smallest_favorite = min(smallest_favorite, area)
    } else {
      largest_other = max(largest_other, area)
    }
  }

  smallest_favorite / largest_other
}

fn expect_favorites_to_lead(brief: Brief) {
  for offer in offers(brief) { expect lead(offer, brief) > 1.0 }
}

test "on a page of any size, every offer prints each favorite larger than the other pictures" (
  seed: Int,
) {
  set_time_limit(120s)
  for count in 2..=max_items { expect_favorites_to_lead(any_page(count, seed)) }
}

test "the first offer crops under a twentieth of a picture, on average" {
  set_time_limit(120s)
  var losses = List<F64>()
  for seed in 0..45 {
    brief = any_page(seed % max_items + 1, seed)
    best = offers(brief)[0]
    for index, cell in best.cells(brief.setup) {
      :picture(picture) = brief.pieces[best.items[index].id] else continue
      losses.push(place(picture, cell).loss())
    }
  }

  expect losses.sum() / F64(losses.size) < 0.05
}

// A panorama that's marked all over can't be cropped, so it prints small in most cells.
fn whole_panorama(id: Int, width: Pixels) -> Piece {
  picture = Picture { id, name: "{id}", width, height: 3000, is_favorite: true }
  :picture(picture.with_mark(0, 0, width, 3000))
}

test "a favorite panorama that can't be cropped still leads two portraits" {
  portrait = Piece.picture(Picture { id: 1, name: "Portrait", width: 4000, height: 6000 })
  expect_favorites_to_lead(Brief {
    items: List.filled_by(3, id => Item { id, content: :picture(min(id, 1)) }),
    pieces: [whole_panorama(0, each(15_000, 18_000)), portrait, portrait],
    setup: Setup { paper: Paper.all[each(0..Paper.all.size)] },
  })
}

test "favorites lead even if they're all panoramas that can't be cropped" (seed: Int, count: u8) {
  set_time_limit(120s)
  var brief = any_page(count % (max_items - 1) + 2, seed)
  for id in 0..brief.pieces.size {
    if brief.pieces[id] is :picture(picture) and picture.is_favorite {
      brief.pieces[id] = whole_panorama(id, 9000 + 3000 * seed.floor_mod(4))
    }
  }

  expect_favorites_to_lead(brief)
}

test "favorites lead beside a word that's too wide for any cell" {
  set_time_limit(120s)
  for seed in 0..120 {
    var brief = any_page(3 + seed % 7, seed)
    caption = Caption { text: "W".repeat(if seed % 2 == 0 { 100 } else { 400 }), style: :title }
    brief.items[0].content = :caption(caption)
    brief.pieces[0] = :caption(Wording(caption))
    expect_favorites_to_lead(brief)
  }
}

fn expect_captions_to_fit(brief: Brief) {
  for offer in offers(brief) {
    for index, cell in offer.cells(brief.setup) {
      :caption(wording) = brief.pieces[offer.items[index].id] else continue
      expect wording.letter(cell).fits
    }
  }
}

test "two long captions fit beside five pictures, on A5 with wide margins" {
  expect_captions_to_fit(any_page(7, 3525))
}

test "captions fit in every offer, even on crowded pages of the smallest paper" {
  set_time_limit(120s)
  for seed in 0..60 {
    brief = any_page(7 + seed % 3, seed)
    expect_captions_to_fit(Brief { ..brief, setup: Setup { ..brief.setup, paper: :a5_landscape } })
  }
}

fn is_sharp(offer: Layout, brief: Brief) -> Bool {
  for index, cell in offer.cells(brief.setup) {
    :picture(picture) = brief.pieces[offer.items[index].id] else continue
    if place(picture, cell).dpi() < brief.setup.dpi { return false }
  }

  true
}

test "a sharp arrangement is offered for five items that have 46 mm each when they're sharp" {
  brief = any_page(5, 1723)
  expect offers(brief).any(offer => is_sharp(offer, brief))
}

// Each is sharp up to 76 × 52 mm, which is large enough to use.
test "a page whose favorites are small scans is always offered a sharp arrangement" {
  set_time_limit(120s)
  for seed in 0..100 {
    var brief = any_page(2 + seed % 5, seed)
    brief.setup.dpi = 300
    for id in 0..brief.pieces.size {
      (width, height) = if id % 2 == 0 { (900, 620) } else { sizes[(seed + id) % 4] }
      brief.pieces[id] =
        :picture(Picture { id, name: "{id}", width, height, is_favorite: id % 2 == 0 })
    }

    expect offers(brief).any(offer => is_sharp(offer, brief))
  }
}
