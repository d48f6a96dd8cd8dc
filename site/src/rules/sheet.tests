import ./division { Cut }
import ./layout { Caption, Content, Layout }
import ./picture { Picture }
import ./setup { Dpi, Setup }

// Each page has 200 mm each way inside its margins, and is cut in half if it has two items.
fn album_with(pages: List<List<Content>>, dpi: Dpi = 300) -> Album {
  var album = Album {
    ..Album(),
    setup: Setup { paper: :small_square, dpi, margin_mm: 5, gap_mm: 0 },
    pictures: [
      Picture { id: 1, name: "Sharp", width: 4000, height: 4000 },
      Picture { id: 2, name: "Scan", width: 2000, height: 1000 },
    ],
    pages: [],
  }

  for id, contents in pages {
    items = contents.map(content => Item { id: 0, content })
    cuts = List.filled(items.size - 1, Cut { axis: :stacked, share: 5000 })
    album.pages.push(Page { id, layout: Layout { items, cuts } })
  }

  album
}

fn flags_of(album: Album) -> List<Text> {
  slots = sheets(album).flat_map(it => it.slots)
  slots.flat_map(slot => slot.flags().map(flag => "{slot.label} {flag.name}"))
}

test "resolution goes by the crop, and not by the whole picture" {
  // The scan has 254 dpi on half a page, where it's whole, and 127 on a whole one.
  pages: List<List<Content>> = [[:picture(1), :picture(2)]]
  expect flags_of(album_with(pages, dpi: 254)).is_empty()
  expect flags_of(album_with(pages, dpi: 255)) == ["1B coarse"]
  expect flags_of(album_with([[:picture(2)]], dpi: 127)).is_empty()
  expect flags_of(album_with([[:picture(2)]], dpi: 128)) == ["1A coarse"]
}

test "both uses of a picture are flagged, on one page or on two" {
  expect flags_of(album_with([[:picture(1), :picture(1)]])) == ["1A repeated", "1B repeated"]
  expect flags_of(album_with([[:picture(1)], [:picture(1)]])) == ["1A repeated", "2A repeated"]
}

test "a caption that can't fit is flagged" {
  caption = Caption { text: "word ".repeat(4000) }
  expect flags_of(album_with([[:caption(caption)]])) == ["1A cramped"]
}

test "a picture that's squeezed to nothing is flagged" {
  var album = album_with([[:picture(2), :picture(1)]])
  album.pages[0].layout.cuts[0].share = 0
  expect flags_of(album) == ["1A cramped"]
}
