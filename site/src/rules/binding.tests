// What happens to a page's items when it changes sides.
import ../helpers { book_of }
import ./album { Album }
import ./changes { changed }
import ./layout { Caption }
import ./picture { Picture }
import ./rect { Rect, millimeter }
import ./sheet { Sheet, sheets }

fn sheet_of(album: Album, page_id: Int) -> Sheet {
  sheets(album).first_where(sheet => sheet.id == page_id) else panic("the page is in the album")
}

// Each item's id, its place if it's moved to the left, and its crop if it has one.
fn contents(sheet: Sheet, leftward_mm: Int = 0) -> List<(Int, Rect, Rect?)> {
  sheet.slots.map(slot => {
    crop = if slot.filling is :print(print) { some(print.placement.crop) } else { none }
    (slot.id, Rect { ..slot.extent(), x: slot.extent().x - leftward_mm * millimeter }, crop)
  })
}

test "five items shift with the margins, and keep their order, sizes and crops" {
  pictures = List.filled_by(4, index => {
    Picture { id: 0, name: "P{index}", width: 3000 + 700 * index, height: 4000 }
  })

  var album = changed(book_of(pictures), :add_item(:caption(Caption { text: "Hi" }), :page(0)))
  if each(true, false) {
    items = album.pages[0].layout.items
    album = changed(album, :swap_items(items[0].id, items[3].id))
  }

  first = sheet_of(album, 0)
  moved = changed(album, :move_page(0, 1))
  expect first.side == some(:right) and sheet_of(moved, 0).side == some(:left)
  expect contents(sheet_of(moved, 0)) == contents(first, leftward_mm: 10)
  expect sheet_of(changed(moved, :remove_page(moved.pages[0].id)), 0) == first
}
