// A page that could print coarsely is offered an arrangement that doesn't.
import ./briefs { Camera, any_page, brief_for, everyday, offered, put_picture, tight }
import ./planner { Brief }

fn expect_a_sharp_offer(brief: Brief) {
  expect offered(brief).any(prints => prints.all(placed => placed.dpi() >= brief.setup.dpi))
}

test "a small scan is given a cell in which it prints sharply" {
  pictures = [Camera.landscape, :scan, :portrait, :landscape].map(camera => camera.picture())
  expect not offered(brief_for(pictures, setup: tight))[0].any(placed => placed.is_below(300))
}

test "one offer is small enough for a favorite scan to print sharply" {
  pictures = [
    Camera.scan.picture(is_favorite: true),
    Camera.landscape.picture(),
    Camera.phone.picture(),
  ]
  found = offered(brief_for(pictures))
  lowest = found.filter_map(prints => prints.map(placed => placed.dpi()).min())
  expect lowest[0] < 300 and 300 <= lowest[lowest.size - 1] < 310
}

test "a sharp arrangement is offered for five items that have 46 mm each when they're sharp" {
  expect_a_sharp_offer(any_page(5, 1723))
}

// Each is sharp up to 76 × 52 mm, which is large enough to use.
test "a page whose favorites are small scans is always offered a sharp arrangement" {
  set_time_limit(120s)
  for seed in 0..100 {
    var brief = any_page(2 + seed % 5, seed)
    brief.setup.dpi = 300
    for id in 0..brief.pieces.size {
      camera = if id % 2 == 0 { Camera.scan } else { everyday[(seed + id) % 4] }
      put_picture(edit brief, id, camera.picture(is_favorite: id % 2 == 0))
    }

    expect_a_sharp_offer(brief)
  }
}
