// Pages to give the planner, and the prints that its offers make. The planner's tests share these.
import random
import ./judge { Piece }
import ./layout { Caption, CaptionStyle, Item, Layout }
import ./lettering { Wording }
import ./picture { Picture, Pixels }
import ./placement { Placement, place }
import ./planner { Brief, offers }
import ./setup { Paper, Setup }

pub table Camera | width: Pixels | height: Pixels {
  landscape      | 6000          | 4000
  portrait       | 4000          | 6000
  phone          | 3024          | 4032
  phone_sideways | 4032          | 3024
  square         | 3000          | 3000
  wide           | 6000          | 3000
  tall           | 3000          | 6000
  panorama       | 9000          | 3000
  scan           | 900           | 620
  speck          | 2             | 1
  giant          | 50_000        | 100_000
}

// What a family's album has. Some tests name a page by its seed, so they rely on this order.
pub const everyday: List<Camera> = [:landscape, :portrait, :phone, :square, :panorama, :scan]

// Every shape from 1:2 to 2:1. The first six are of a photo's size.
pub const ordinary: List<Camera> = [
  :phone_sideways, :phone, :landscape, :square, :wide, :tall, :scan, :speck, :giant,
]

// It has 180 mm each way inside its margins.
pub const tight = Setup { paper: :small_square, margin_mm: 15, gap_mm: 0 }

pub fn Camera.picture(self, is_favorite: Bool = false) -> Picture {
  Picture { id: 0, name: "", width: @width, height: @height, is_favorite }
}

// Each item's id is its index in the brief, and so is its picture's.
pub fn brief_for(pictures: [Picture], setup: Setup = Setup {}) -> Brief {
  Brief {
    items: List.filled_by(pictures.size, id => Item { id, content: :picture(id) }),
    pieces: List.filled_by(pictures.size, id => Piece.picture(Picture { ..pictures[id], id })),
    setup,
  }
}

// These two take the place of the item with that id.
pub fn put_picture(edit brief: Brief, id: Int, picture: Picture) {
  brief.items[id].content = :picture(id)
  brief.pieces[id] = :picture(Picture { ..picture, id })
}

pub fn put_caption(edit brief: Brief, id: Int, caption: Caption) {
  brief.items[id].content = :caption(caption)
  brief.pieces[id] = :caption(Wording(caption))
}

// The offer's prints, in the order of its cells.
pub fn prints_of(offer: Layout, brief: Brief) -> List<Placement> {
  var prints = List<Placement>()
  for index, cell in offer.cells(brief.setup) {
    :picture(picture) = brief.pieces[offer.items[index].id] else continue
    prints.push(place(picture, cell))
  }

  prints
}

// Each offer's prints.
pub fn offered(brief: Brief) -> List<List<Placement>> {
  offers(brief).map(offer => prints_of(offer, brief))
}

// A mark that starts in the top left quarter has room to be large.
pub type Marking = unmarked | all_over | from_top_left | anywhere

// One of the pictures, marked in one of the ways. What's listed twice is twice as likely.
pub fn any_picture(
  pictures: [Picture],
  markings: [Marking],
  edit rng: random.Rng,
  stars_in_ten: Int = 0,
) -> Picture {
  var picture = pictures[rng.below(pictures.size)]
  picture.is_favorite = rng.below(10) < stars_in_ten
  (width, height) = (picture.width, picture.height)
  (x, y) = (rng.below(width.ceil_div(2)), rng.below(height.ceil_div(2)))
  match markings[rng.below(markings.size)] {
    :unmarked => picture
    :all_over => picture.with_mark(0, 0, width, height)
    :from_top_left => picture.with_mark(x, y, rng.below(width), rng.below(height))
    :anywhere =>
      picture.with_mark(rng.below(width), rng.below(height), rng.below(width), rng.below(height))
  }
}

fn any_caption(edit rng: random.Rng) -> Caption {
  style: CaptionStyle = if rng.below(2) == 0 { :title } else { :note }
  sentences = 1 + rng.below(if style == :title { 2 } else { 20 })
  Caption { text: "A day at the beach. ".repeat(sentences), style }
}

// A page like a real one, with favorites, marked areas and captions.
pub fn any_page(count: Size, seed: Int) -> Brief {
  var rng = random.new(u64.wrap(seed))
  var brief = brief_for(List.filled(count, Camera.square.picture()))
  pictures = everyday.map(camera => camera.picture())
  markings = [Marking.unmarked, :all_over, :from_top_left, :from_top_left, :from_top_left]
  stars_in_ten = 1 + rng.below(9)
  for id in 0..count {
    if rng.below(6) == 0 {
      put_caption(edit brief, id, any_caption(edit rng))
    } else {
      picture = any_picture(pictures, markings, edit rng, stars_in_ten: stars_in_ten)
      put_picture(edit brief, id, picture)
    }
  }

  brief.setup = Setup {
    paper: Paper.all[rng.below(Paper.all.size)],
    dpi: [u16(150), 300, 600][rng.below(3)],
    margin_mm: 5 + rng.below(26),
    gap_mm: rng.below(11),
  }

  brief
}
