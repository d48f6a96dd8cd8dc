// Crops that the family has moved, and what becomes of them as the album changes.
import json
import ../helpers { book_filled_by, book_of, lake, loose, loose_album, note_on, wide_lake }
import ./album { Album, Settings, read_album }
import ./changes { Change, Refusal, changed }
import ./crop_list { Entry, entries, to_csv }
import ./crop_position { CropPosition, Step }
import ./layout { Item, Layout }
import ./picture { Picture, Pixels }
import ./planner
import ./rect { Rect }
import ./sample { sample }
import ./setup { PageLength, PageSize, Setup }
import ./sheet { sheets }

fn items(album: Album) -> List<Item> { album.pages.flat_map(page => page.layout.items) }

fn rows(album: Album) -> List<Entry> { sheets(album).flat_map(sheet => entries(sheet)) }

// These three are about the album's first item.
fn crop(album: Album) -> Rect { rows(album)[0].crop }

fn csv_row(album: Album) -> Text { to_csv(rows(album)).lines()[1] }

fn moved(album: Album, across: Step? = none, down: Step? = none) -> Album {
  changed(album, :move_crop(items(album)[0].id, CropPosition { across, down }))
}

fn with_page_width(album: Album, width: PageLength) -> Album {
  setup = Setup { ..loose, custom_size: PageSize { width, height: 200 } }
  changed(album, :set_up(album.settings(), Settings { title: album.title, setup }))
}

test "the printer gets the moved crop, until it's reset" {
  album = loose_album(wide_lake())
  expect crop(album) == Rect { x: 1000, y: 0, width: 4000, height: 4000 }
  expect crop(moved(album, across: 0)).x == 0 and crop(moved(album, across: 100)).x == 2000
  expect csv_row(moved(album, across: 25))
    == "1,1A,Lake,6000,4000,500,0,4000,4000,20.00,20.00,160.00,160.00,635,,200.00,200.00,0.00,"
  expect moved(moved(album, across: 25)) == album
}

test "a second use of a picture has a crop of its own, and both are still repeats" {
  album = moved(loose_album(wide_lake(), page_count: 2), across: 0)
  expect rows(album).map(row => row.crop.x) == [0, 1000]
  expect rows(album).all(row => row.flags == [:repeated])
}

test "a setting is a share of what's cropped away, and waits while nothing is" {
  wider = with_page_width(moved(loose_album(wide_lake()), across: 25), 240)
  expect crop(wider) == Rect { x: 250, y: 0, width: 5000, height: 4000 }
  widest = with_page_width(wider, 360)
  expect crop(widest) == Rect { x: 0, y: 500, width: 6000, height: 3000 }
  expect crop(with_page_width(widest, 200)).x == 500
}

test "a filled page's crop moves, and it still fills the page" {
  album = changed(loose_album(Picture { ..lake(), name: "Bay" }), :fill_page(2, true))
  expect csv_row(moved(album, across: 10))
    == "1,1A,Bay,6000,4120,188,0,4120,4120,-3.00,-3.00,206.00,206.00,508,,200.00,200.00,3.00,"
}

test "a marked picture's crop moves too, and goes on from a mark's edge once that's cleared" {
  marked = wide_lake(mark: Rect { x: 2100, y: 1000, width: 600, height: 1000 })
  album = loose_album(marked)
  expect crop(album).x == 400 and crop(moved(album, across: 75)).x == 1500
  in_the_way = marked.with_mark(1200, 1000, 600, 1000)
  stopped = changed(moved(album, across: 75), :update_picture(marked, in_the_way))
  expect crop(stopped).x == 1200
  expect crop(changed(stopped, :update_picture(in_the_way, wide_lake()))).x == 1500
}

// The safe area starts 160 pixels into the print, or 360 by the spine.
test "a filled page's mark stays in the safe area, on either side of a book" {
  right = book_filled_by(lake(mark: Rect { x: 1200, y: 1000, width: 3000, height: 2000 }))
  left = changed(right, :move_page(0, 1))
  (across, on_right, on_left) = each((0, 240, 440), (25, 470, 470), (100, 840, 1040))
  expect crop(moved(right, across: across)).x == on_right
  expect crop(moved(left, across: across)).x == on_left
}

test "a picture that can't fill its page is moved inside the margins, and is still flagged" {
  album = book_filled_by(lake(mark: Rect { x: 2500, y: 0, width: 1000, height: 2000 }))
  row = rows(moved(album, across: 100))[0]
  expect row.crop.right() == 6000 and row.flags == [:cannot_fill(:mark_is_unsafe)]
}

test "a setting stays with its item, whatever else is changed" {
  tower = Picture { id: 0, name: "Tower", width: 3000, height: 4001 }
  album = moved(book_of([lake(), tower]), across: 25, down: 70)
  (item, other) = (items(album)[0], items(album)[1])
  offers = planner.offers(album.brief(items(album)))
  changes: List<Change> = [
    :swap_items(item.id, other.id),
    :move_item(item.id, :new_page),
    :move_item(item.id, :page(album.pages[1].id)),
    :remove_item(other.id),
    note_on(0),
    :arrange(0, offers[offers.size - 1]),
    :replan(0),
    :update_picture(lake(), lake().resized(3000, 4000).with_mark(0, 0, 10, 10)),
    :set_up(album.settings(), Settings { title: "Loose", setup: loose }),
  ]
  expect item.position == CropPosition { across: 25, down: 70 }
  for change in changes { expect items(changed(album, change)).has(item) }
}

test "a caption has no crop to move" {
  album = changed(Album(), note_on(0))
  expect moved(album, across: 0) fails Refusal.is_gone
}

test "a position is saved, and one that no slider could give is refused" {
  album = moved(loose_album(wide_lake()), across: 25)
  expect read_album(json.encode(album)) == album
  damaged = json.encode(album).replace(`"across":25`, each(`"across":-1`, `"across":101`))
  expect read_album(damaged) is none
}

// Each offer's division, and which item goes in each cell.
fn offers_for(album: Album, index: Int) -> List<Layout> {
  planner.offers(album.brief(album.pages[index].layout.items)).map(offer => {
    Layout { ..offer, items: offer.items.map(item => Item { ..item, position: CropPosition {} }) }
  })
}

test "moving a crop leaves the arrangements on offer as they were" {
  (index, step) = (each(0..3), each(0, 50))
  var album = copy sample
  for item in sample.pages[index].layout.items {
    if item.content is :caption(_) { continue }
    album = changed(album, :move_crop(item.id, CropPosition { across: step, down: step }))
  }

  expect rows(album) != rows(sample) and offers_for(album, index) == offers_for(sample, index)
}

// The claims say nothing about a call that panics.
test "any picture's crop can be moved on any page, and nothing else in its row changes" (
  size: (Pixels, Pixels),
  area: (Pixels, Pixels, Pixels, Pixels),
  setup: Setup,
  should_fill: Bool,
  position: CropPosition,
) {
  picture = lake()
    .resized(size.0, size.1)
    .with_mark(area.0 % size.0, area.1 % size.1, area.2 % size.0, area.3 % size.1)
  album = changed(Album { ..loose_album(picture), setup }, :fill_page(2, should_fill))
  (was, now) = (rows(album)[0], rows(changed(album, :move_crop(2, position)))[0])
  expect now == Entry { ..was, crop: Rect { ..was.crop, x: now.crop.x, y: now.crop.y } }
}
