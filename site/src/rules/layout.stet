// What's on one page, and how the page is divided among it.
import json { Json }
import ./crop_position { CropPosition }
import ./division { Cut, Seam, Share, whole }
import ./rect { Rect }
import ./setup { Setup }

// The planner's work triples with each item, and a page with more than this isn't tidy anyway.
pub const max_items = 9

pub type CaptionStyle = title | note
pub data Caption { text: Text, style: CaptionStyle = :note }
pub type Content = picture(id: Int) | caption(Caption)

// A picture that's used twice is two items, each with its own id and its own crop.
pub data Item { key id: Int, content: Content, position: CropPosition = CropPosition {} }

// The items go in the division's cells, in order. The cells make a block in the middle of the page,
// which takes `width` and `height` of the printable area.
pub data Layout {
  items: List<Item> = [],
  cuts: List<Cut> = [],
  width: Share = whole,
  height: Share = whole,
} where items.size <= max_items and cuts.size == max(items.size - 1, 0)

pub Layout is Json

pub fn Layout.is_one_picture(self) -> Bool { @items.size == 1 and @items[0].content is :picture(_) }

pub spec fn differ_only_in_positions(a: Layout, b: Layout) -> Bool {
  (a.cuts, a.width, a.height) == (b.cuts, b.width, b.height)
    and a.items.size == b.items.size
    and every index, item in a.items {
      item.id == b.items[index].id and item.content == b.items[index].content
    }
}

pub fn Layout.block(self, setup: Setup, number: Int = 1) -> Rect {
  claim setup.printable(number).contains(result)

  area = setup.printable(number)
  area.centered(area.width * @width / whole, area.height * @height / whole)
}

// The page's number says where the spine is. That moves the cells, and doesn't change their sizes.
pub fn Layout.cells(self, setup: Setup, number: Int = 1) -> List<Rect> {
  claim result.size == @items.size
  claim every cell in result { setup.printable(number).contains(cell) }
  claim every later in 0..result.size {
    every earlier in 0..later { division.comes_before(result[earlier], result[later]) }
  }

  if @items.is_empty() { return [] }
  division.cells(@cuts, @block(setup, number), setup.gap())
}

// On another page, each cell has moved just as far as the margins have, and is the same size.
pub proof fn cells_shift_with_margins(layout: Layout, setup: Setup, from: Int, to: Int) {
  claim every index, cell in layout.cells(setup, number: from) {
    division.is_shifted(
      cell,
      layout.cells(setup, number: to)[index],
      setup.printable(number: to).x - setup.printable(number: from).x,
    )
  }

  division.cells_shift(
    layout.cuts,
    layout.block(setup, number: from),
    layout.block(setup, number: to),
    setup.gap(),
  )
}

pub fn Layout.seams(self, setup: Setup, number: Int) -> List<Seam> {
  division.seams(@cuts, @block(setup, number), setup.gap())
}

test "a block that doesn't reach the margins is centered on the page" {
  layout = Layout { items: [Item { id: 1, content: :picture(1) }], height: 5000 }
  expect layout.cells(Setup { paper: :small_square, margin_mm: 5 })
    == [Rect { x: 5_000_000, y: 55_000_000, width: 200_000_000, height: 100_000_000 }]
}
