// The offers crop little, and a page of ordinary pictures has one that crops next to nothing. Those
// are from 1:2 to 2:1, with no favorite or caption.
import random
import ./briefs { Camera, Marking, any_page, any_picture, brief_for, everyday, offered, ordinary }
import ./layout { max_items }
import ./picture { Picture }
import ./placement { Placement }
import ./rect { millimeter }
import ./setup { Paper, Setup }

test "a full page of mixed shapes loses under a tenth to cropping" {
  pictures =
    List.filled_by(max_items, index => everyday[index % 5].picture(is_favorite: index == 3))
  best = offered(brief_for(pictures))[0]
  expect best.sum(placed => placed.loss()) / F64(max_items) < 0.1
}

test "the first offer crops under a twentieth of a picture, on average" {
  set_time_limit(120s)
  var losses = List<F64>()
  for seed in 0..45 {
    best = offered(any_page(seed % max_items + 1, seed))[0]
    losses.append(best.map(placed => placed.loss()))
  }

  expect losses.sum() / F64(losses.size) < 0.05
}

// It keeps nine tenths of its pixels, and isn't so small that it would be flagged.
fn is_nearly_whole(placed: Placement) -> Bool {
  Placement { picture, crop, frame, .. } = placed
  10 * crop.width * crop.height >= 9 * picture.width * picture.height
    and min(frame.width, frame.height) >= 3 * millimeter
}

fn expect_a_light_offer(pictures: [Picture], setup: Setup) {
  found = offered(brief_for(pictures, setup: setup))
  expect found.size <= 6
  expect found.any(prints => prints.all(is_nearly_whole))
}

test "on any paper, some offer crops no picture by over a tenth" (seed: Int, setup: Setup) {
  set_time_limit(120s)
  var rng = random.new(u64.wrap(seed))

  // Half have a camera's size, and half a shape in between. A third are marked.
  choices = ordinary.flat_map(camera => {
    [camera.picture(), Camera.square.picture().resized(1500 + rng.below(4501), 3000)]
  })

  markings = [Marking.unmarked, :unmarked, :anywhere]

  // With few kinds of picture, a page is less likely to fit together by luck.
  kinds = List.filled_by(1 + rng.below(max_items), _ => any_picture(choices, markings, edit rng))
  pictures = List.filled_by(1 + rng.below(max_items), index => kinds[index % kinds.size])
  expect_a_light_offer(pictures, Setup { ..setup, custom_size: none })
}

test "so it does for any number of the widest and tallest shapes, in the least room" {
  set_time_limit(120s)
  paper = each(Paper.a5_landscape, Paper.a4_portrait)
  setup = Setup { paper, margin_mm: 30, gap_mm: 10, is_bound: true, spine_mm: 20 }
  (wide, tall) = (Camera.wide.picture(), Camera.tall.picture())
  for count in 1..=max_items {
    for wide_count in 0..=count {
      pictures = List.filled(wide_count, wide) + List.filled(count - wide_count, tall)
      expect_a_light_offer(pictures, setup)
    }
  }
}

test "a coarse page has a sharp offer too" {
  set_time_limit(120s)
  for seed in 0..120 {
    var rng = random.new(u64.wrap(seed))
    pictures = List.filled_by(2 + seed % 6, index => {
      camera = if index % 2 == 0 { Camera.scan } else { ordinary[rng.below(6)] }
      camera.picture()
    })

    setup = Setup { paper: Paper.all[rng.below(Paper.all.size)] }
    found = offered(brief_for(pictures, setup: setup))
    expect found.any(prints => prints.all(placed => placed.dpi() >= 300))
    expect found.any(prints => prints.all(is_nearly_whole))
  }
}
