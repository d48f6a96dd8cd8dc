// The offers print favorites larger than their page's other pictures.
import ./briefs { Camera, any_page, brief_for, everyday, offered, put_caption, put_picture }
import ./layout { Caption, max_items }
import ./picture { Picture, Pixels }
import ./planner { Brief }
import ./setup { Paper, Setup }

fn expect_favorites_to_lead(brief: Brief) {
  found = offered(brief)
  expect 1 <= found.size <= 6
  for prints in found {
    others = prints.filter(placed => not placed.picture.is_favorite)
    largest_other = others.map(placed => placed.frame.area()).max() else 0.0
    for favorite in prints.filter(placed => placed.picture.is_favorite) {
      expect favorite.frame.area() > max(largest_other, 1.0)
    }
  }
}

type EverydayCamera = Camera where everyday.has(it)
type Shot { camera: EverydayCamera, is_favorite: Bool }

test "every offer prints each favorite larger than each other picture" (
  shots: [Shot; 6],
  count: u8,
  setup: Setup,
) {
  set_time_limit(120s)
  pictures = shots[..count % 6 + 1].map(shot => shot.camera.picture(is_favorite: shot.is_favorite))
  expect_favorites_to_lead(brief_for(pictures, setup: setup))
}

test "on a page of any size, every offer prints each favorite larger than the other pictures" (
  seed: Int,
) {
  set_time_limit(120s)
  for count in 2..=max_items { expect_favorites_to_lead(any_page(count, seed)) }
}

// A panorama that's marked all over can't be cropped, so it prints small in most cells.
fn whole_panorama(width: Pixels) -> Picture {
  Picture { ..Camera.panorama.picture(is_favorite: true), width }.with_mark(0, 0, width, 3000)
}

test "a favorite panorama that can't be cropped still leads two portraits" {
  portrait = Camera.portrait.picture()
  pictures = [whole_panorama(each(15_000, 18_000)), portrait, portrait]
  setup = Setup { paper: Paper.all[each(0..Paper.all.size)] }
  var brief = brief_for(pictures, setup: setup)

  // The portraits are two uses of one picture.
  brief.items[2].content = :picture(1)
  brief.pieces[2] = brief.pieces[1]
  expect_favorites_to_lead(brief)
}

test "favorites lead even if they're all panoramas that can't be cropped" (seed: Int, count: u8) {
  set_time_limit(120s)
  var brief = any_page(count % (max_items - 1) + 2, seed)
  for id in 0..brief.pieces.size {
    if brief.pieces[id] is :picture(picture) and picture.is_favorite {
      put_picture(edit brief, id, whole_panorama(9000 + 3000 * seed.floor_mod(4)))
    }
  }

  expect_favorites_to_lead(brief)
}

test "favorites lead beside a word that's too wide for any cell" {
  set_time_limit(120s)
  for seed in 0..120 {
    var brief = any_page(3 + seed % 7, seed)
    caption = Caption { text: "W".repeat(if seed % 2 == 0 { 100 } else { 400 }), style: :title }
    put_caption(edit brief, 0, caption)
    expect_favorites_to_lead(brief)
  }
}
