// The offers as a whole. What they promise is tested in favorites.tests, light_crops.tests,
// sharp_offers.tests and caption_room.tests.
import ./briefs { Camera, brief_for, everyday, offered, tight }
import ./picture { Picture, Pixels }
import ./setup { PageSize }

expect offers(brief_for([])).is_empty()

test "it finds the nested division in which the pictures fit together" {
  // A panorama of 180 × 60 leaves room for a square of 120, beside two of 60.
  square = Camera.square.picture()
  pictures = [square, Camera.panorama.picture(), Camera.square.picture(is_favorite: true), square]
  best = offered(brief_for(pictures, setup: tight))[0]

  // Tuning moves one cut at a time, so it stops a millimeter or two short of the exact fit.
  expect best.all(placed => placed.loss() < 0.025)
  widths = best
    .sorted_by(placed => placed.picture.id)
    .map(placed => (placed.frame.width + millimeter) / (5 * millimeter) * 5)
  expect widths == [60, 180, 120, 60]
}

test "a lone picture is offered whole, and then out to the margins" {
  found = offered(brief_for([Camera.landscape.picture()], setup: tight))
  losses = found.map(prints => prints[0].loss())
  expect losses.size == 2 and losses[0] < 0.01 and losses[1].to_fixed(2) == "0.33"
}

test "pictures of absurd shapes still get an arrangement" (
  sizes: [(Pixels, Pixels); 3],
  setup: Setup,
) {
  set_time_limit(120s)
  pictures = List.filled_by(3, id => Picture {
    id,
    name: "",
    width: sizes[id].0,
    height: sizes[id].1,
    is_favorite: id == 0,
  })

  expect offered(brief_for(pictures, setup: setup))[0].all(placed => placed.pitch > 0)
}

test "a full page is planned in the least room that a setup can leave, and in the oddest shapes" {
  set_time_limit(120s)
  sizes: List<PageSize> = [
    PageSize { width: 120, height: 120 },
    PageSize { width: 120, height: 450 },
    PageSize { width: 450, height: 120 },
  ]
  setup = Setup { custom_size: sizes[each(0..3)], margin_mm: 30, is_bound: true, spine_mm: 20 }
  pictures = List.filled_by(max_items, index => everyday[index % 6].picture())
  expect offered(brief_for(pictures, setup: setup))[0].all(placed => placed.pitch > 0)
}
