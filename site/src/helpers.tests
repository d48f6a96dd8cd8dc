import json
import test_tabs { BrowserTab, css, open_tab }
import ./rules/album { Album, Page }
import ./rules/changes { changed }
import ./rules/layout { Item, Layout }
import ./rules/picture { Picture }
import ./rules/rect { Rect }
import ./rules/setup { Paper, Setup }

// An album whose figures can be worked out by hand. Its one page is empty, and has 200 mm each way
// inside its margins. Bay and Scan each fill half of that exactly, and Gran fills all of it.
pub fn open_simple_album(paper: Paper = :small_square) -> BrowserTab {
  blank = Album { ..Album(), setup: Setup { paper, margin_mm: 5, gap_mm: 0 } }
  mark = Rect { x: 3000, y: 200, width: 800, height: 600 }
  album = changed(blank, :add_pictures([
    Picture { id: 0, name: "Bay", width: 4000, height: 2000, mark },
    Picture { id: 0, name: "Scan", width: 2000, height: 1000 },
    Picture { id: 0, name: "Gran", width: 4000, height: 4000 },
  ]))
  open_saved(album)
}

// One picture, trimmed at the top and bottom, whose figures all differ. Its cell is 190 × 110.8 mm,
// which at 20 pixels to the millimeter is 3800 × 2216, centered on the mark's row 2100.
pub fn open_tower_album() -> BrowserTab {
  mark = Rect { x: 100, y: 1900, width: 300, height: 400 }
  layout = Layout { items: [Item { id: 2, content: :picture(1) }], height: 4000 }
  album = Album {
    setup: Setup { paper: :a4_portrait, margin_mm: 10 },
    pictures: [Picture { id: 1, name: "Tower", width: 3800, height: 5000, mark }],
    pages: [Page { id: 0, layout, is_by_hand: true }],
    next_id: 3,
  }

  open_saved(album)
}

pub fn open_saved(album: Album) -> BrowserTab {
  tab = open_tab("/")
  tab.store(:unsent, "album", json.encode(album))
  tab
}

pub fn put(tab: BrowserTab, names: [Str]) {
  for name in names { tab.click("Put {name} on this page") }
}

// Each picture that's drawn in an element, as "crop in pixels at frame in millimeters".
pub fn prints(tab: BrowserTab, within: Str = "#paper") -> List<Text> {
  List.filled_by(tab.count(css("{within} .print")), index => {
    target = css("{within} .print:nth-of-type({index + 1})")
    frame = ["x", "y", "width", "height"].map(name => {
      (tab.attribute(target, name)?.to_float() else panic("a print has a frame")).to_fixed(0)
    })

    "{tab.attribute(target, "viewBox") else ""} at {frame.join(" ")}"
  })
}
