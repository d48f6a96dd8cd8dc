import ./division { Cut, Share }
import ./layout { Caption, Content, Layout }
import ./picture { Picture, Pixels }
import ./setup { Dpi, Setup }

// Each page has 200 mm each way inside its margins, and is cut in half if it has two items.
fn album_with(pages: List<List<Content>>, dpi: Dpi = 300) -> Album {
  var album = Album {
    ..Album(),
    setup: Setup { paper: :small_square, dpi, margin_mm: 5, gap_mm: 0 },
    pictures: [
      Picture { id: 1, name: "Sharp", width: 4000, height: 4000 },
      Picture { id: 2, name: "Scan", width: 2000, height: 1000 },
    ],
    pages: [],
  }

  for id, contents in pages {
    items = contents.map(content => Item { id: 0, content })
    cuts = List.filled(items.size - 1, Cut { axis: :stacked, share: 5000 })
    album.pages.push(Page { id, layout: Layout { items, cuts } })
  }

  album
}

fn flags_of(album: Album) -> List<Text> {
  slots = sheets(album).flat_map(it => it.slots)
  slots.flat_map(slot => slot.flags.map(flag => "{slot.label} {flag.name()}"))
}

test "resolution goes by the crop, and not by the whole picture" {
  // The scan has 254 dpi on half a page, where it's whole, and 127 on a whole one.
  pages: List<List<Content>> = [[:picture(1), :picture(2)]]
  expect flags_of(album_with(pages, dpi: 254)).is_empty()
  expect flags_of(album_with(pages, dpi: 255)) == ["1B coarse"]
  expect flags_of(album_with([[:picture(2)]], dpi: 127)).is_empty()
  expect flags_of(album_with([[:picture(2)]], dpi: 128)) == ["1A coarse"]
}

test "both uses of a picture are flagged, on one page or on two" {
  expect flags_of(album_with([[:picture(1), :picture(1)]])) == ["1A repeated", "1B repeated"]
  expect flags_of(album_with([[:picture(1)], [:picture(1)]])) == ["1A repeated", "2A repeated"]
}

test "a caption that can't fit is flagged" {
  caption = Caption { text: "word ".repeat(4000) }
  expect flags_of(album_with([[:caption(caption)]])) == ["1A cramped"]
}

test "a picture that's squeezed to nothing is flagged" {
  var album = album_with([[:picture(2), :picture(1)]])
  album.pages[0].layout.cuts[0].share = 0
  expect flags_of(album) == ["1A cramped"]
}

// The claims say nothing about a call that panics.
test "any picture, marked anywhere, gets a sheet under any cuts" (
  size: (Pixels, Pixels),
  area: (Pixels, Pixels, Pixels, Pixels),
  cuts: [Cut; 8],
  block: (Share, Share),
  setup: Setup,
) {
  picture = Picture { id: 1, name: "Odd", width: size.0, height: size.1 }.with_mark(
    area.0 % size.0,
    area.1 % size.1,
    area.2,
    area.3,
  )
  items = List.filled_by(9, id => Item { id, content: :picture(1) })
  page = Page { id: 0, layout: Layout { items, cuts, width: block.0, height: block.1 } }
  expect sheets(Album { ..Album(), setup, pictures: [picture], pages: [page] })[0].slots.size == 9
}

test "a panorama that prints as a hairline in a narrow cell is flagged" {
  var album = album_with([[:picture(2), :picture(1)]])
  album.pictures[1] = album.pictures[1].resized(6000, 1000).with_mark(0, 0, 6000, 1000)
  album.pages[0].layout.cuts[0] = Cut { axis: :side_by_side, share: 500 }

  // Its cell is 10 × 200 mm, and its print is 10 × 1.7.
  expect flags_of(album) == ["1A cramped"]
}
