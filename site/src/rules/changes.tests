import json
import ./album { read_album }
import ./layout { max_items }
import ./moves { Move, change_for }

// The pictures' ids count from 1, and the one page's id is 0.
fn album_of(count: Size) -> Album {
  pictures =
    List.filled_by(count, index => Picture { id: 0, name: "P{index}", width: 6000, height: 4000 })
  changed(Album(), :add_pictures(pictures))
}

fn starred(album: Album, id: Int) -> Album {
  picture = album.pictures[id - 1]
  changed(album, :update_picture(picture, Picture { ..picture, is_favorite: true }))
}

fn pictures_by_page(album: Album) -> List<List<Int>> {
  album.pages.map(page => {
    page.layout.items
      .filter_map(item => if item.content is :picture(id) { some(id) } else { none })
      .sorted()
  })
}

test "the rest are placed in order, with a page for each favorite" {
  album = changed(starred(starred(album_of(11), 4), 6), :place_the_rest)
  expect pictures_by_page(album) == [[1, 2, 3], [4, 5], [6, 7, 8, 9], [10, 11]]
  expect changed(album, :place_the_rest) == album
}

test "a star rearranges a page, unless it was arranged by hand" {
  album = changed(album_of(3), :place_the_rest)
  layout = album.pages[0].layout
  expect starred(album, 3).pages[0].layout != layout
  by_hand = starred(changed(album, :arrange(0, layout)), 3)
  expect by_hand.pages[0].layout == layout
  expect changed(by_hand, :replan(0)) == starred(album, 3)
}

test "a full page takes nothing more" {
  var album = changed(album_of(1), :add_item(:picture(1), :new_page))
  outsider = album.pages[1].layout.items[0].id
  for _ in 0..max_items { album = changed(album, :add_item(:picture(1), :page(0))) }
  expect changed(album, :add_item(:picture(1), :page(0))) fails Refusal.page_is_full
  expect changed(album, :move_item(outsider, :page(0))) fails Refusal.page_is_full
}

test "a picture that's removed leaves every page" {
  album = changed(changed(album_of(2), :place_the_rest), :add_item(:picture(1), :new_page))
  expect pictures_by_page(changed(album, :remove_picture(album.pictures[0]))) == [[2], []]
}

test "pictures of one shape swap without moving the cuts" {
  album = changed(album_of(3), :place_the_rest)
  Layout { items, cuts, .. } = album.pages[0].layout
  swapped = changed(album, :swap_items(items[0].id, items[2].id)).pages[0].layout
  expect swapped.items == items.reversed() and swapped.cuts == cuts
}

test "a layout from before an item left can't bring it back" {
  album = changed(album_of(2), :place_the_rest)
  stale = album.pages[0].layout
  expect changed(
    changed(album, :remove_picture(album.pictures[0])),
    :arrange(0, stale),
  ) fails Refusal.is_gone
}

test "rewriting a caption never replaces a picture" {
  album = changed(album_of(1), :place_the_rest)
  id = album.pages[0].layout.items[0].id
  (was, now) = (Caption { text: "Hi" }, Caption { text: "Hello" })
  expect changed(album, :rewrite_caption(id, was, now)) fails Refusal.is_gone
}

fn item_ids(album: Album) -> List<Int> {
  album.pages.flat_map(page => page.layout.items.map(item => item.id)).sorted()
}

// These mostly add, move and remove things, so a long run of them builds a large album.
type Rearranging = Move
  where it is :add_picture | :add_caption | :move | :swap | :take_off | :unlist | :star | :send_far
    | :tear_out | :place_the_rest

test "whatever is done, the album reads back, and only removing loses an item" (
  moves: List<(Rearranging, u8, u8)>,
) {
  var album = changed(album_of(5), :place_the_rest)
  for (move, first, second) in moves {
    change = change_for(album, move, first, second) else continue
    after = changed(album, change) catch _ { continue }
    expect read_album(json.encode(after)) == after
    if move is :add_picture | :add_caption {
      expect item_ids(after).size == item_ids(album).size + 1
    } else if move is not :take_off | :unlist | :tear_out | :place_the_rest {
      expect item_ids(after) == item_ids(album)
    }

    album = after
  }
}
