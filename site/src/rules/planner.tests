import ./layout { Caption }
import ./lettering { Wording }
import ./picture { Picture, Pixels }
import ./placement { Placement, place }
import ./setup { PageSize }

table Camera | width: Pixels | height: Pixels {
  landscape  | 6000          | 4000
  portrait   | 4000          | 6000
  phone      | 3024          | 4032
  square     | 3000          | 3000
  panorama   | 9000          | 3000
  scan       | 900           | 620
}

type Shot { camera: Camera, is_favorite: Bool = false }

const tight = Setup { paper: :small_square, margin_mm: 15, gap_mm: 0 }

fn pictures_of(shots: [Shot]) -> List<Picture> {
  List.filled_by(min(shots.size, max_items), id => {
    Shot { camera, is_favorite } = shots[id]
    Picture { id, name: "{id}", width: camera.width, height: camera.height, is_favorite }
  })
}

fn brief_for(pictures: [Picture], setup: Setup) -> Brief {
  items = pictures.map(picture => Item { id: picture.id, content: :picture(picture.id) })
  Brief { items, pieces: pictures.map(picture => Piece.picture(picture)), setup }
}

fn placements(layout: Layout, pictures: [Picture], setup: Setup) -> List<Placement> {
  cells = layout.cells(setup)
  List.filled_by(cells.size, index => place(pictures[layout.items[index].id], cells[index]))
}

expect offers(brief_for([], Setup {})).is_empty()

test "it finds the nested division in which the pictures fit together" {
  // A panorama of 180 × 60 leaves room for a square of 120, beside two of 60.
  square = Shot { camera: :square }
  pictures =
    pictures_of([square, Shot { camera: :panorama }, Shot { ..square, is_favorite: true }, square])
  best = placements(offers(brief_for(pictures, tight))[0], pictures, tight)

  // Tuning moves one cut at a time, so it stops a millimeter or two short of the exact fit.
  expect best.all(placed => placed.loss() < 0.025)
  widths = best
    .sorted_by(placed => placed.picture.id)
    .map(placed => (placed.frame.width + millimeter) / (5 * millimeter) * 5)
  expect widths == [60, 180, 120, 60]
}

test "a lone picture is offered whole, and then filling the page" {
  pictures = pictures_of([Shot { camera: :landscape }])
  losses =
    offers(brief_for(pictures, tight)).map(offer => placements(offer, pictures, tight)[0].loss())
  expect losses.size == 2 and losses[0] < 0.01 and losses[1].to_fixed(2) == "0.33"
}

test "a small scan is given a cell in which it prints sharply" {
  pictures =
    pictures_of([Camera.landscape, :scan, :portrait, :landscape].map(camera => Shot { camera }))
  best = offers(brief_for(pictures, tight))[0]
  expect not placements(best, pictures, tight).any(placed => placed.is_below(300))
}

test "one offer is small enough for a favorite scan to print sharply" {
  shots = [
    Shot { camera: :scan, is_favorite: true },
    Shot { camera: :landscape },
    Shot { camera: :phone },
  ]
  pictures = pictures_of(shots)
  lowest = offers(brief_for(pictures, Setup {})).filter_map(offer => {
    placements(offer, pictures, Setup {}).map(placed => placed.dpi()).min()
  })

  expect lowest[0] < 300 and 300 <= lowest[lowest.size - 1] < 310
}

test "a long caption is given room for all of its words" {
  caption = Caption { text: "We walked along the shore until the tide came in. ".repeat(6) }
  photos = brief_for(pictures_of(List.filled(4, Shot { camera: :phone })), tight)
  item = Item { id: 99, content: :caption(caption) }
  brief = Brief {
    items: photos.items + [item],
    pieces: photos.pieces + [Piece.caption(Wording(caption))],
    setup: tight,
  }

  for offer in offers(brief) {
    index = offer.items.find(item) else panic("the caption was lost")
    expect Wording(caption).letter(offer.cells(tight)[index]).fits
  }
}

test "every offer prints each favorite larger than each other picture" (
  shots: [Shot; 6],
  count: u8,
  setup: Setup,
) {
  set_time_limit(120s)
  pictures = pictures_of(shots[..count % 6 + 1])
  found = offers(brief_for(pictures, setup))
  expect 1 <= found.size <= max_offers
  for offer in found {
    placed = placements(offer, pictures, setup)
    for favorite in placed.filter(it => it.picture.is_favorite) {
      expect placed.all(
        other => other.picture.is_favorite or other.frame.area() < favorite.frame.area()
      )
    }
  }
}

test "pictures of absurd shapes still get an arrangement" (
  sizes: [(Pixels, Pixels); 3],
  setup: Setup,
) {
  set_time_limit(120s)
  pictures = List.filled_by(3, id => Picture {
    id,
    name: "",
    width: sizes[id].0,
    height: sizes[id].1,
    is_favorite: id == 0,
  })

  best = offers(brief_for(pictures, setup))[0]
  expect placements(best, pictures, setup).all(placed => placed.pitch > 0)
}

test "a full page of mixed shapes loses under a tenth to cropping" {
  pictures = pictures_of(List.filled_by(max_items, index => Shot {
    camera: Camera.all[index % 5],
    is_favorite: index == 3,
  }))

  best = placements(offers(brief_for(pictures, Setup {}))[0], pictures, Setup {})
  expect best.sum(placed => placed.loss()) / F64(max_items) < 0.1
}

test "a full page is planned in the least room that a setup can leave, and in the oddest shapes" {
  set_time_limit(120s)
  sizes: List<PageSize> = [
    PageSize { width: 120, height: 120 },
    PageSize { width: 120, height: 450 },
    PageSize { width: 450, height: 120 },
  ]
  setup = Setup { custom_size: sizes[each(0..3)], margin_mm: 30, is_bound: true, spine_mm: 20 }
  pictures = pictures_of(List.filled_by(max_items, index => Shot { camera: Camera.all[index % 6] }))
  best = offers(brief_for(pictures, setup))[0]
  expect placements(best, pictures, setup).all(placed => placed.pitch > 0)
}
