// Swaps on the sample's pages, which have captions, favorites, marks and pictures of many shapes.
import ./album { Album }
import ./changes { changed }
import ./division { Share }
import ./planner
import ./sample { sample }
import ./sheet { sheets }

type Arranging = drag_gap(index: u8, to: Share) | pick_offer(u8) | swap(u8, u8)

fn arranged(album: Album, page_index: Int, how: Arranging) -> Album {
  var page = copy album.pages[page_index]
  items = copy page.layout.items
  match how {
    :drag_gap(index, to) => {
      page.layout.cuts[index % (items.size - 1)].share = to
      changed(album, :arrange(page.id, page.layout))
    }
    :pick_offer(index) => {
      offers = planner.offers(album.brief(items))
      changed(album, :arrange(page.id, offers[index % offers.size]))
    }
    :swap(index, distance) => {
      other = (Int(index) + 1 + distance % (items.size - 1)) % items.size
      changed(album, :swap_items(items[index % items.size].id, items[other].id))
    }
  }
}

test "however a page was arranged, a swap trades two cells and changes no other print" (
  how: Arranging,
  page: u8,
  first: u8,
  second: u8,
) {
  index = page % sample.pages.size
  album = arranged(sample, index, how)
  was = sheets(album)[index].slots
  (a, b) = (first % was.size, second % was.size)
  now = sheets(changed(album, :swap_items(was[a].id, was[b].id)))[index].slots
  expect now.map(slot => slot.cell) == was.map(slot => slot.cell)
  expect now[a].id == was[b].id and now[b].id == was[a].id
  for place, slot in was { expect place == a or place == b or now[place] == slot }
}

test "on a page that the planner chose, a swap moves the gaps to suit the items" {
  layout = sample.pages[0].layout
  swapped = changed(sample, :swap_items(layout.items[3].id, layout.items[4].id)).pages[0]
  expect swapped.is_by_hand and swapped.layout.cuts != layout.cuts
}
