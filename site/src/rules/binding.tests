// What happens to a page's items when it changes sides.
import ../helpers { book_of, note_on, sheet_of }
import ./changes { changed }
import ./picture { Picture }
import ./rect { Rect, millimeter }
import ./sheet { Sheet }

// Each item's id, its place if it's moved to the left, and its crop if it has one.
fn contents(sheet: Sheet, leftward_mm: Int = 0) -> List<(Int, Rect, Rect?)> {
  sheet.slots.map(slot => {
    crop = if slot.artwork is :print(placed) { some(placed.crop) } else { none }
    (slot.id, Rect { ..slot.extent(), x: slot.extent().x - leftward_mm * millimeter }, crop)
  })
}

test "five items shift with the margins, and keep their order, sizes and crops" {
  pictures = List.filled_by(4, index => {
    Picture { id: 0, name: "P{index}", width: 3000 + 700 * index, height: 4000 }
  })

  var album = changed(book_of(pictures), note_on(0))
  if each(true, false) {
    items = album.pages[0].layout.items
    album = changed(album, :swap_items(items[0].id, items[3].id))
  }

  first = sheet_of(album)
  moved = changed(album, :move_page(0, 1))
  expect first.side == some(:right) and sheet_of(moved).side == some(:left)
  expect contents(sheet_of(moved)) == contents(first, leftward_mm: 10)
  expect sheet_of(changed(moved, :remove_page(moved.pages[0].id))) == first
}
