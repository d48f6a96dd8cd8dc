// A page as it will be printed, with its flags. The editor, the proofs and the crop list are all
// made from these.
import ./album { Album, Page }
import ./division { comes_before }
import ./layout { Item }
import ./lettering { Lettering, Wording }
import ./placement { Placement, place }
import ./rect { Rect, inch, millimeter }
import ./setup { PageSize, Setup, Side, is_inside_margins }

// Moving cuts by hand can squeeze a print below this, where it would vanish unnoticed.
const least_print_side = 3 * millimeter

pub data Print { placement: Placement, is_coarse: Bool, is_repeated: Bool }

pub type Filling = print(Print) | lettering(Lettering)

// `id` is the item's. The label, such as "2B", ties a proof to the crop list.
pub data Slot { key id: Int, label: Text, cell: Rect, filling: Filling }

// `id` is the page's.
pub data Sheet { key id: Int, number: Int, size: PageSize, side: Side?, slots: List<Slot> }

// The slot shows the item's own picture, inside its cell, with just the flags that it should have.
spec fn is_true_to(slot: Slot, item: Item, album: Album) -> Bool {
  if slot.id != item.id { return false }
  :picture(id) = item.content else return slot.filling is :lettering(_)
  :print(print) = slot.filling else return false
  (crop, frame) = (print.placement.crop, print.placement.frame)
  uses = album.pages.sum(page => page.layout.items.count(other => other.content == :picture(id)))
  album.pictures.has(print.placement.picture)
    and print.placement.picture.id == id
    and slot.cell.contains(frame)
    and print.is_coarse == (crop.width * inch < album.setup.dpi * frame.width)
    and print.is_repeated == (uses >= 2)
}

pub fn sheets(album: Album) -> List<Sheet> {
  claim result.size == album.pages.size
  claim every index, page in album.pages { shows(result[index], page, album) }
  claim every sheet in result { is_tidy(sheet, album.setup) }
  claim every index, sheet in result { is_labeled(sheet, index + 1) }

  List.filled_by(album.pages.size, index => sheet(album, album.pages[index], index + 1))
}

spec fn shows(sheet: Sheet, page: Page, album: Album) -> Bool {
  sheet.id == page.id
    and sheet.slots.size == page.layout.items.size
    and every index, slot in sheet.slots { is_true_to(slot, page.layout.items[index], album) }
}

// The sheet is of the chosen size, and its cells are inside the margins and clear of each other.
spec fn is_tidy(sheet: Sheet, setup: Setup) -> Bool {
  sheet.size == setup.size() and every later, slot in sheet.slots {
    is_inside_margins(slot.cell, setup, sheet.number)
      and every earlier in 0..later { comes_before(sheet.slots[earlier].cell, slot.cell) }
  }
}

spec fn is_labeled(sheet: Sheet, number: Int) -> Bool {
  sheet.number == number and every index, slot in sheet.slots {
    index < 9 and slot.label == "{sheet.number}" + "ABCDEFGHI"[index..index + 1]
  }
}

// The page may be another arrangement of one of the album's.
pub fn sheet(album: Album, page: Page, number: Int) -> Sheet {
  claim shows(result, page, album)
  claim is_tidy(result, album.setup)
  claim is_labeled(result, number)

  cells = page.layout.cells(album.setup, number)
  slots = List.filled_by(cells.size, index => {
    (item, cell) = (page.layout.items[index], cells[index])
    Slot { id: item.id, label: label(number, index), cell, filling: fill(album, item, cell) }
  })

  Sheet { id: page.id, number, size: album.setup.size(), side: album.setup.side(number), slots }
}

fn label(number: Int, index: Int) -> Text { "{number}{Char('A' + u8(index))}" }

fn fill(album: Album, item: Item, cell: Rect) -> Filling {
  match item.content {
    :caption(caption) => :lettering(Wording(caption).letter(cell))
    :picture(id) => {
      placement = place(album.picture(id) else panic("a placed picture is always listed"), cell)
      is_coarse = placement.is_below(album.setup.dpi)
      :print(Print { placement, is_coarse, is_repeated: album.uses(id) > 1 })
    }
  }
}

pub table Flag | label: Str {
  coarse       | "Coarse"
  repeated     | "Repeat"
  cramped      | "Doesn't fit"
}

spec fn is_under_3_mm(frame: Rect) -> Bool { frame.width < 3_000_000 or frame.height < 3_000_000 }

pub fn Slot.flags(self) -> List<Flag> {
  claim result.has(:coarse) == (@filling is :print(print) and print.is_coarse)
  claim result.has(:repeated) == (@filling is :print(print) and print.is_repeated)
  claim result.has(:cramped) == match @filling {
    :print(print) => is_under_3_mm(print.placement.frame)
    :lettering(lettering) => not lettering.fits
  }

  var flags = List<Flag>()
  match @filling {
    :print(print) => {
      if print.is_coarse { flags.push(:coarse) }
      if print.is_repeated { flags.push(:repeated) }
      frame = print.placement.frame
      if min(frame.width, frame.height) < least_print_side { flags.push(:cramped) }
    }
    :lettering(lettering) => if not lettering.fits { flags.push(:cramped) }
  }

  flags
}

pub fn Slot.name(self) -> Text {
  match @filling {
    :print(print) => print.placement.picture.name
    :lettering(lettering) => "“{lettering.lines.join(" ")}”"
  }
}

// The number of the page across the spine, which the book may not have.
pub fn Sheet.facing_number(self) -> Int? {
  match try @side {
    :left => @number + 1
    :right => @number - 1
  }
}

pub fn Sheet.flag_count(self) -> Int { @slots.sum(slot => slot.flags().size) }

// The part of the paper that the slot's picture or caption takes up.
pub fn Slot.extent(self) -> Rect {
  if @filling is :print(print) { print.placement.frame } else { @cell }
}

// The average share of a picture that's cropped away.
pub fn Sheet.loss(self) -> F64 {
  var losses = List<F64>()
  for slot in @slots {
    if slot.filling is :print(print) { losses.push(print.placement.loss()) }
  }

  losses.sum() / F64(max(losses.size, 1))
}
