// The album that a first visit opens with. It has one coarse print and one repeat, to be found.
import ./album { Album }
import ./changes { changed }
import ./layout { Caption, Content }
import ./picture { Picture, Pixels }
import ./rect { Rect }

pub const sample: Album = build() catch _ { panic("the sample album is a valid one") }

fn build() -> Album {
  var album = changed(Album { ..Album(), title: "Summer on the island" }, :add_pictures(pictures()))
  title = Caption { text: "Summer on the island", style: :title }
  note = Caption { text: "Four hours up and one hour down. The dog did it twice." }
  pages: List<List<Content>> = [
    [:caption(title), :picture(1), :picture(2), :picture(3), :picture(4)],
    [:picture(5), :picture(6), :picture(7), :caption(note)],
    [:picture(8), :picture(9), :picture(10), :picture(4)],
  ]
  for index, contents in pages {
    if index > 0 { album = changed(album, :add_page) }
    for content in contents {
      album = changed(album, :add_item(content, :page(album.pages[index].id)))
    }
  }

  album
}

// These get the ids from 1 up.
fn pictures() -> List<Picture> {
  [
    marked("All of us at the beach", 6000, 4000, (1300, 1500, 3400, 2000), is_favorite: true),
    marked("Sailing at sunset", 4032, 3024, (1900, 1100, 1500, 1500)),
    marked("The lighthouse", 3024, 4032, (700, 700, 1300, 2800)),
    marked("Dog in the meadow", 3000, 3000, (750, 1200, 1500, 1450)),
    marked("Along the ridge", 9000, 3000, (5600, 1500, 1900, 1200)),
    marked("Maya at the summit", 4000, 6000, (1200, 2100, 1700, 3300), is_favorite: true),
    marked("Camping under the stars", 6000, 4000, (900, 1900, 1700, 1600)),
    marked("Grandma here in 1968", 1280, 900, (360, 290, 520, 520), is_favorite: true),
    marked("Birthday cake", 3024, 4032, (600, 1600, 1850, 1850)),
    marked("Party guests", 4032, 3024, (500, 1400, 3000, 1300)),
    marked("Market day", 4032, 3024, (600, 1300, 1700, 1400)),
    marked("Leo's first swim", 3024, 4032, (1000, 1500, 1100, 2100), is_favorite: true),
    Picture { id: 0, name: "Picnic", width: 5472, height: 3078 },
    marked("The last evening", 6000, 4000, (3200, 1800, 2100, 1800)),
  ]
}

fn marked(
  name: Str,
  width: Pixels,
  height: Pixels,
  area: (Int, Int, Pixels, Pixels),
  is_favorite: Bool = false,
) -> Picture {
  mark = Rect { x: area.0, y: area.1, width: area.2, height: area.3 }
  Picture { id: 0, name, width, height, mark, is_favorite }
}

expect sample.is_sound()
