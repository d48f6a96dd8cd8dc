import json
import test_tabs { BrowserTab, TestFile, css, open_tab, role }
import ./rules/album { Album, Page }
import ./rules/changes { Change, changed }
import ./rules/layout { Caption, Item, Layout }
import ./rules/picture { Picture }
import ./rules/rect { Rect }
import ./rules/setup { PageSize, Paper, Setup }
import ./rules/sheet { Sheet, sheets }

pub const whatsapp_names: List<Text> =
  List.filled_by(8, index => "WhatsApp Image 2026-07-14 at 18.32.11 ({index + 1}).jpeg")

pub const wide_names: List<Text> = List.filled_by(9, index => "{"W".repeat(59)}{index + 1}")

// An album whose figures can be worked out by hand. Its one page is empty, and has 200 mm each way
// inside its margins. Bay and Scan each cover half of that exactly, and Gran covers all of it.
pub fn open_simple_album(paper: Paper = :small_square) -> BrowserTab {
  blank = Album { ..Album(), setup: Setup { paper, margin_mm: 5, gap_mm: 0 } }
  mark = Rect { x: 3000, y: 200, width: 800, height: 600 }
  album = changed(blank, :add_pictures([
    Picture { id: 0, name: "Bay", width: 4000, height: 2000, mark },
    Picture { id: 0, name: "Scan", width: 2000, height: 1000 },
    Picture { id: 0, name: "Gran", width: 4000, height: 4000 },
  ]))
  open_saved(album)
}

// One picture, trimmed at the top and bottom, whose figures all differ. Its cell is 190 × 110.8 mm,
// which at 20 pixels to the millimeter is 3800 × 2216, centered on the mark's row 2100.
pub fn open_tower_album() -> BrowserTab {
  mark = Rect { x: 100, y: 1900, width: 300, height: 400 }
  layout = Layout { items: [Item { id: 2, content: :picture(1) }], height: 4000 }
  album = Album {
    setup: Setup { paper: :a4_portrait, margin_mm: 10 },
    pictures: [Picture { id: 1, name: "Tower", width: 3800, height: 5000, mark }],
    pages: [Page { id: 0, layout, is_by_hand: true }],
    next_id: 3,
  }

  open_saved(album)
}

// The album's only page, with the id 0, has the pictures as the planner placed them.
pub fn album_with_page_of(pictures: List<Picture>, setup: Setup = Setup {}) -> Album {
  var album = changed(Album { ..Album(), setup }, :add_pictures(pictures))
  for id in 1..=pictures.size { album = changed(album, :add_item(:picture(id), :page(0))) }
  album
}

// The change that adds a short note to a page.
pub fn note_on(page_id: Int) -> Change {
  :add_item(:caption(Caption { text: "Hi" }), :page(page_id))
}

// The sheet of the page with the id 0, wherever that has been moved to.
pub fn sheet_of(album: Album) -> Sheet {
  sheets(album).first_where(sheet => sheet.id == 0) else panic("the page is in the album")
}

// A bound book with 162 × 172 mm inside its margins.
pub const book = Setup {
  custom_size: PageSize { width: 200, height: 200 },
  is_bound: true,
  spine_mm: 10,
}

// A book whose first page has the pictures, as the planner placed them. The others are empty.
pub fn book_of(pictures: List<Picture>, page_count: Size = 2) -> Album {
  var album = album_with_page_of(pictures, setup: book)
  for _ in 1..page_count { album = changed(album, :add_page) }
  album
}

// Filling a page of the book, it has 20 pixels to the millimeter.
pub fn lake(mark: Rect? = none) -> Picture {
  Picture { id: 1, name: "Lake", width: 6000, height: 4120, mark }
}

// A book whose first page, with the id 0, is set to be filled by the picture. Its second is empty.
pub fn book_filled_by(picture: Picture) -> Album {
  album = book_of([picture])
  changed(album, :fill_page(album.pages[0].layout.items[0].id, true))
}

// A loose page with 160 mm each way inside its margins.
pub const loose = Setup { custom_size: PageSize { width: 200, height: 200 }, margin_mm: 20 }

// On that page, it loses 2000 pixels across.
pub fn wide_lake(mark: Rect? = none) -> Picture { Picture { ..lake(mark: mark), height: 4000 } }

// Each of its pages has the picture alone, in all the space inside the margins. The first page's id
// is 0, and its item's is 2.
pub fn loose_album(picture: Picture, page_count: Size = 1) -> Album {
  pages = List.filled_by(page_count, index => {
    layout = Layout { items: [Item { id: 3 * index + 2, content: :picture(1) }] }
    Page { id: 3 * index, layout, is_by_hand: true }
  })

  Album { setup: loose, pictures: [Picture { ..picture, id: 1 }], pages, next_id: 3 * page_count }
}

// An album whose only page has a picture for each name.
pub fn open_page_of(names: [Text]) -> BrowserTab {
  pictures = names.map(name => Picture { id: 0, name, width: 4032, height: 3024 })
  open_saved(album_with_page_of(pictures))
}

pub fn open_saved(album: Album) -> BrowserTab {
  tab = open_tab("/")
  tab.store(:unsent, "album", json.encode(album))
  tab
}

pub fn put(tab: BrowserTab, names: [Str]) {
  for name in names { tab.click("Put {name} on this page") }
}

// Without a style, the dialog's own is left as it is.
pub fn add_caption(tab: BrowserTab, text: Str, style: Str? = none) {
  tab.click("Add caption")
  tab.type("Words", text)
  if style is some(button) { tab.click(button) }
  tab.click("Save")
}

// This leaves the tab at the crop list.
pub fn download_csv(tab: BrowserTab) -> TestFile {
  tab.click(role(:tab, "Crop list"))
  tab.click("Download CSV")
  tab.downloads().last() else panic("a file was downloaded")
}

// The lines of that file, after its headings.
pub fn csv_rows(tab: BrowserTab) -> List<Text> {
  download_csv(tab).text().lines()[1..].map(line => "{line}")
}

// Each picture that's drawn in an element, as "crop in pixels at frame in millimeters".
pub fn prints(tab: BrowserTab, within: Str = "#paper") -> List<Text> {
  List.filled_by(tab.count(css("{within} .print")), index => {
    target = css("{within} .print:nth-of-type({index + 1})")
    frame = ["x", "y", "width", "height"].map(name => {
      (tab.attribute(target, name)?.to_float() else panic("a print has a frame")).to_fixed(0)
    })

    "{tab.attribute(target, "viewBox") else ""} at {frame.join(" ")}"
  })
}

// Where each match is, from the first one's top left corner, in its widths and heights.
pub fn grid_places(tab: BrowserTab, selector: Str) -> List<Text> {
  boxes = tab.bounding_boxes(css(selector))
  first = boxes[0]
  boxes.map(box => {
    (column, row) = ((box.x - first.x) / first.width, (box.y - first.y) / first.height)
    "{column.round()},{row.round()}"
  })
}

// Whether each match of `outer` has all of its one `inner` in its box. An inline element's box goes
// round all of its text, even what's cut off.
pub fn has_room_for(tab: BrowserTab, outer: Str, inner: Str) -> Bool {
  (boxes, parts) = (tab.bounding_boxes(css(outer)), tab.bounding_boxes(css("{outer} {inner}")))
  for index, box in boxes {
    part = parts[index]
    spare = [
      part.x - box.x,
      part.y - box.y,
      box.x + box.width - part.x - part.width,
      box.y + box.height - part.y - part.height,
    ]
    if spare.any(pixels => pixels < -0.5) { return false }
  }

  boxes.size == parts.size
}
