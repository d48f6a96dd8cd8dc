import ./rect { Rect }
import ./setup { PageSize }

fn small_album() -> Album {
  mark = Rect { x: 100, y: 0, width: 200, height: 50 }
  Album {
    pictures: [
      Picture { id: 1, name: "Pier", width: 300, height: 200, mark },
      Picture { id: 2, name: "Café", width: 300, height: 200 },
    ],
    pages: [
      Page { id: 3 },
      Page { id: 4, layout: Layout { items: [Item { id: 5, content: :picture(1) }] } },
    ],
    next_id: 6,
  }
}

test "it knows where each picture is" {
  album = small_album()
  expect album.pages_with(1) == [2] and album.locate(5) == (1, 0)
  expect album.unplaced().map(picture => picture.name) == ["Café"]
  expect album.picture_named("CAFÉ")?.id == 2
}

expect read_album(json.encode(small_album())) == small_album()
expect read_album(`{}`) is none
expect read_album(json.encode(Album { ..small_album(), pages: [] })) is none

test "a saved album in which two items share an id is refused, since removing one would take both" {
  var album = small_album()
  album.pages[0].layout = album.pages[1].layout
  expect read_album(json.encode(album)) is none
}

test "a saved album whose custom size couldn't have been entered is refused" {
  setup = Setup { custom_size: PageSize { width: 203.2, height: 120 } }
  album = Album { ..small_album(), setup }
  expect read_album(json.encode(album)) == album
  expect read_album(json.encode(album).replace("203.2", each("119.9", "450.1", "200.05"))) is none
}

test "a saved album that has been damaged is refused" {
  (good, bad) = each(
    (`"x":100`, `"x":101`),
    (`"x":100`, `"x":9223372036854775807`),
    (`"height":200`, `"height":0`),
    (`"picture":1`, `"picture":7`),
    (`"id":2`, `"id":1`),
    (`"id":4`, `"id":3`),
    (`"id":5`, `"id":4`),
    (`"next_id":6`, `"next_id":5`),
    (`Café`, `PIER`),
    (`"cuts":[]`, `"cuts":[{"axis":"stacked","share":1}]`),
  )
  expect read_album(json.encode(small_album()).replace(good, bad)) is none
}
