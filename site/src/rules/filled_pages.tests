// Pictures that are set to fill their pages.
import json
import ../helpers { book, book_filled_by, lake, note_on, sheet_of }
import ./album { Album, Settings, read_album }
import ./changes { Change, Refusal, changed }
import ./picture { Picture, Pixels }
import ./placement { Placement }
import ./rect { Rect, in_mm, millimeter }
import ./setup { Setup }
import ./sheet { Flag, sheets }

fn flags_of(album: Album) -> List<Flag> { sheet_of(album).slots[0].flags }

fn print_of(album: Album) -> Placement {
  :print(placed) = sheet_of(album).slots[0].artwork else panic("the page has a picture")
  placed
}

// The crop's left, the print's left and top, its resolution, and its flags.
fn facts(album: Album) -> Text {
  placed = print_of(album)
  at = "{in_mm(placed.frame.x).to_fixed(2)},{in_mm(placed.frame.y).to_fixed(2)}"
  flags = flags_of(album).map(flag => " {flag.name()}")
  "{placed.crop.x} at {at} {placed.dpi()}{flags.join("")}"
}

fn set_up(album: Album, setup: Setup) -> Album {
  changed(album, :set_up(album.settings(), Settings { title: album.title, setup }))
}

fn marked_lake(x: Int, y: Int, width: Pixels, height: Pixels) -> Album {
  book_filled_by(lake(mark: Rect { x, y, width, height }))
}

test "a filled page is cropped afresh on each side, and unbound" {
  first = marked_lake(1200, 1000, 3560, 2000)
  second = changed(first, :move_page(0, 1))
  expect facts(first) == "840 at -3.00,-3.00 508"
  expect facts(second) == "1000 at -3.00,-3.00 508"
  expect facts(changed(second, :remove_page(second.pages[0].id))) == "840 at -3.00,-3.00 508"
  expect facts(set_up(first, Setup { ..book, is_bound: false })) == "920 at -3.00,-3.00 508"
}

test "a mark that would be in the spine keeps its picture inside the margins, on that side only" {
  first = marked_lake(160, 1000, 1000, 2000)
  expect facts(first) == "0 at 24.00,14.01 608 cannot_fill" and sheet_of(first).filled_page is none
  second = changed(first, :move_page(0, 1))
  expect facts(second) == "0 at -3.00,-3.00 508"
  expect print_of(second).crop == Rect { x: 0, y: 0, width: 4120, height: 4120 }
}

test "a mark that's a pixel too near the edge can't fill on either side" {
  (x, y) = each((159, 1000), (2500, 159))
  album = changed(marked_lake(x, y, 1000, 2000), :move_page(0, each(0, 1)))
  expect flags_of(album) == [:cannot_fill(:mark_is_unsafe)]
}

test "a picture that can't fill has all the space inside the margins, whatever its layout" {
  album = marked_lake(0, 1000, 6000, 2000)
  expect album.pages[0].layout.height < 10_000
  expect flags_of(album) == [:cannot_fill(:mark_leaves_blank)]
  expect sheet_of(album).slots[0].cell == book.printable()
}

test "resolution counts the bleed, and a filled page can be a repeat" {
  album = book_filled_by(Picture { id: 0, name: "Small", width: 2400, height: 2400 })
  expect facts(album) == "0 at -3.00,-3.00 295 coarse"
  flush = set_up(album, Setup { ..book, bleed_mm: 0 })
  expect facts(flush) == "0 at 0.00,0.00 304"
  twice = changed(flush, :add_item(:picture(1), :new_page))
  expect sheets(twice).flat_map(sheet => sheet.slots).all(slot => slot.flags == [:repeated])
}

test "the choice ends when an item joins or leaves, or an arrangement is picked" {
  album = book_filled_by(lake())
  id = album.pages[0].layout.items[0].id
  enders: List<Change> = [
    note_on(0),
    :remove_item(id),
    :move_item(id, :new_page),
    :remove_picture(lake()),
    :arrange(0, album.pages[0].layout),
    :fill_page(id, false),
  ]
  for change in enders {
    expect not changed(album, change).pages.any(page => page.should_fill)
  }

  others: List<Change> = [
    :move_item(id, :page(0)),
    :update_picture(lake(), lake().resized(3000, 4000).with_mark(0, 0, 10, 10)),
    :set_up(album.settings(), Settings { title: "Loose", setup: Setup {} }),
    :replan(0),
    :add_item(:picture(1), :new_page),
  ]
  for change in others { expect changed(album, change).pages[0].should_fill }
}

test "only a picture that's alone can be set to fill its page, even in a file" {
  to = each(0, 3)
  album = changed(book_filled_by(lake()), note_on(to))
  for item in album.pages[album.page_index(to) else panic("it's there")].layout.items {
    expect changed(album, :fill_page(item.id, true)) fails Refusal.is_not_alone
  }

  forged = json.encode(album).replace(`"should_fill":false`, `"should_fill":true`)
  expect read_album(json.encode(album)) == album and read_album(forged) is none
}

// The claims say nothing about a call that panics.
test "any picture, marked anywhere, can be set to fill any page" (
  size: (Pixels, Pixels),
  area: (Pixels, Pixels, Pixels, Pixels),
  setup: Setup,
  is_second: Bool,
) {
  var album = Album { ..filled_book, setup }
  album.pictures[0] = lake()
    .resized(size.0, size.1)
    .with_mark(area.0 % size.0, area.1 % size.1, area.2 % size.0, area.3 % size.1)
  if is_second { album.pages.reverse() }
  expect (sheet_of(album).filled_page is none)
    == flags_of(album).any(flag => flag is :cannot_fill(_))
}

const filled_book: Album = book_filled_by(lake()) catch _ {
  panic("Lake can be set to fill its page")
}
