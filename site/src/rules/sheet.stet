// A page as it will be printed, with its flags. The editor, the proofs and the crop list are all
// made from these.
import ./album { Album, Page }
import ./division { comes_before }
import ./layout { Item, differ_only_in_positions }
import ./lettering { Lettering, Wording }
import ./placement {
  Hindrance, Placement, can_place_safely, differ_only_in_start, is_moved_to, is_slid_into, place,
  place_safely,
}
import ./rect { Length, Rect, inch, millimeter }
import ./setup { PageSize, Setup, Side, borders, is_inside_margins }

// Moving cuts by hand can squeeze a print below this, where it would vanish unnoticed.
pub const least_print_side = 3 * millimeter

// A print has a hindrance if it's set to fill its page, and can't.
pub data Print {
  placement: Placement,
  is_coarse: Bool,
  is_repeated: Bool,
  hindrance: Hindrance? = none,
}

// What's printed in a slot.
pub type Artwork = print(Print) | lettering(Lettering)

// `id` is the item's. The label, such as "2B", ties a proof to the crop list.
pub data Slot { key id: Int, label: Text, cell: Rect, artwork: Artwork }

pub data FilledPage { bleed: Length, safe_area: Rect }

// `id` is the page's. It has `filled_page` just while a picture does fill it.
pub data Sheet {
  key id: Int,
  number: Int,
  size: PageSize,
  side: Side?,
  slots: List<Slot>,
  filled_page: FilledPage? = none,
}

// The slot shows the item's own picture, inside its cell, with just the flags that it should have.
spec fn is_true_to(slot: Slot, item: Item, album: Album) -> Bool {
  if slot.id != item.id { return false }
  :picture(id) = item.content else return slot.artwork is :lettering(_)
  :print(print) = slot.artwork else return false
  (crop, frame) = (print.placement.crop, print.placement.frame)
  uses = album.pages.sum(page => page.layout.items.count(other => other.content == :picture(id)))
  album.pictures.has(print.placement.picture)
    and print.placement.picture.id == id
    and slot.cell.contains(frame)
    and print.is_coarse == (crop.width * inch < album.setup.dpi * frame.width)
    and print.is_repeated == (uses >= 2)
}

pub fn sheets(album: Album) -> List<Sheet> {
  claim result.size == album.pages.size
  claim every index, page in album.pages { shows(result[index], page, album) }
  claim every sheet in result { is_tidy(sheet, album.setup) }
  claim every sheet in result { keeps_marks_safe(sheet, album.setup) }
  claim every index, page in album.pages { fills_as_chosen(result[index], page, album.setup) }
  claim every index, page in album.pages { crops_as_set(result[index], page) }
  claim every sheet in result {
    covers_its_cell(sheet) and is_on_its_side(sheet, album.setup)
  }

  claim every index, sheet in result { is_labeled(sheet, index + 1) }

  List.filled_by(album.pages.size, index => sheet(album, album.pages[index], index + 1))
}

spec fn shows(sheet: Sheet, page: Page, album: Album) -> Bool {
  sheet.id == page.id
    and sheet.slots.size == page.layout.items.size
    and every index, slot in sheet.slots { is_true_to(slot, page.layout.items[index], album) }
}

// The sheet is of the chosen size, and its cells are clear of each other. They're inside the
// margins, unless a picture fills the page.
spec fn is_tidy(sheet: Sheet, setup: Setup) -> Bool {
  sheet.size == setup.size() and every later, slot in sheet.slots {
    (sheet.filled_page is not none or is_inside_margins(slot.cell, setup, sheet.number))
      and every earlier in 0..later { comes_before(sheet.slots[earlier].cell, slot.cell) }
  }
}

// Nothing that matters can be trimmed off, or lost in the spine.
spec fn keeps_marks_safe(sheet: Sheet, setup: Setup) -> Bool {
  every slot in sheet.slots {
    if slot.artwork is :print(print) and print.placement.picture.mark is some(mark) {
      is_safe(mark, print.placement, setup, sheet.number)
    }
  }
}

// Each side of the mark prints at least 5 mm from the page's edge, or from the spine's allowance.
spec fn is_safe(mark: Rect, placed: Placement, setup: Setup, number: Int) -> Bool {
  (crop, pitch, border) = (placed.crop, placed.pitch, borders(placed.frame, setup, number))
  border[0] + (mark.x - crop.x) * pitch >= 5_000_000
    and border[1] + (mark.y - crop.y) * pitch >= 5_000_000
    and border[2] + (crop.x + crop.width - mark.x - mark.width) * pitch >= 5_000_000
    and border[3] + (crop.y + crop.height - mark.y - mark.height) * pitch >= 5_000_000
}

// Wherever its crop is, a print that's inside the margins has its mark there too.
proof fn margins_keep_mark_safe(placed: Placement, cell: Rect, setup: Setup, number: Int) {
  require cell.contains(placed.frame) and is_inside_margins(cell, setup, number)
  claim if placed.picture.mark is some(mark) { is_safe(mark, placed, setup, number) }
}

// A picture fills its page just when it's set to, and can. If it's set to and can't, it has a
// hindrance, and all the space inside the margins.
spec fn fills_as_chosen(sheet: Sheet, page: Page, setup: Setup) -> Bool {
  if not page.should_fill {
    return sheet.filled_page is none and every slot in sheet.slots {
      if slot.artwork is :print(print) { print.hindrance is none }
    }
  }

  [slot] = sheet.slots else return false
  :print(print) = slot.artwork else return false
  (picture, safe_area) = (print.placement.picture, setup.safe_area(sheet.number))
  if can_place_safely(picture, setup.with_bleed(), safe_area) {
    sheet.filled_page == FilledPage { bleed: setup.bleed_mm * 1_000_000, safe_area }
      and print.hindrance is none
      and slot.cell == setup.with_bleed()
      and is_slid_into(
        print.placement,
        place(picture, slot.cell),
        page.layout.items[0].position,
        safe_area,
      )
  } else {
    sheet.filled_page is none
      and print.hindrance is not none
      and slot.cell == setup.printable(sheet.number)
  }
}

// Unless it fills its page, a print is the usual one for its cell, with the crop where its own item
// has it.
spec fn crops_as_set(sheet: Sheet, page: Page) -> Bool {
  sheet.filled_page is not none or every index, slot in sheet.slots {
    if slot.artwork is :print(print) {
      index < page.layout.items.size
        and is_moved_to(
          print.placement,
          place(print.placement.picture, slot.cell),
          page.layout.items[index].position,
        )
    }
  }
}

// A filled page is blank only where rounding to whole pixels has to leave it so.
spec fn covers_its_cell(sheet: Sheet) -> Bool {
  if sheet.filled_page is none { return true }
  [slot] = sheet.slots else return false
  :print(print) = slot.artwork else return false
  (cell, crop, frame) = (slot.cell, print.placement.crop, print.placement.frame)
  cell.height - frame.height <= cell.height / crop.width + crop.height
    and cell.width - frame.width <= cell.width / crop.height + crop.width
}

spec fn is_on_its_side(sheet: Sheet, setup: Setup) -> Bool {
  (sheet.side == some(:right)) == (setup.is_bound and sheet.number % 2 != 0)
    and (sheet.side == some(:left)) == (setup.is_bound and sheet.number % 2 == 0)
}

spec fn is_labeled(sheet: Sheet, number: Int) -> Bool {
  sheet.number == number and every index, slot in sheet.slots {
    index < 9 and slot.label == "{sheet.number}" + "ABCDEFGHI"[index..index + 1]
  }
}

// The page may be another arrangement of one of the album's.
pub fn sheet(album: Album, page: Page, number: Int) -> Sheet {
  claim shows(result, page, album)
  claim is_tidy(result, album.setup)
  claim keeps_marks_safe(result, album.setup)
  claim fills_as_chosen(result, page, album.setup)
  claim crops_as_set(result, page)
  claim covers_its_cell(result)
  claim is_labeled(result, number) and is_on_its_side(result, album.setup)

  if page.should_fill { return filled_sheet(album, page, number) }
  cells = page.layout.cells(album.setup, number)
  slots = List.filled_by(cells.size, index => {
    (item, cell) = (page.layout.items[index], cells[index])
    Slot { id: item.id, label: label(number, index), cell, artwork: artwork(album, item, cell) }
  })

  prove every slot in slots {
    if slot.artwork is :print(print) and print.placement.picture.mark is some(mark) {
      is_safe(mark, print.placement, album.setup, number)
    }
  } by {
    if slot.artwork is :print(print) {
      margins_keep_mark_safe(print.placement, slot.cell, album.setup, number)
    }
  }

  Sheet { id: page.id, number, size: album.setup.size(), side: album.setup.side(number), slots }
}

// Wherever a page's crops are moved, all that changes on its sheet is which pixels they show.
pub proof fn only_pixels_move(album: Album, page: Page, moved: Page, number: Int) {
  require moved.id == page.id and moved.should_fill == page.should_fill
  require differ_only_in_positions(page.layout, moved.layout)
  claim if sheet(album, page, number) returns was and sheet(album, moved, number) returns now {
    differ_only_in_pixels(was, now)
  }
}

spec fn differ_only_in_pixels(was: Sheet, now: Sheet) -> Bool {
  now == Sheet { ..was, slots: now.slots }
    and now.slots.size == was.slots.size
    and every index, slot in was.slots {
      other = now.slots[index]
      other == Slot { ..slot, artwork: other.artwork } and match (slot.artwork, other.artwork) {
        (:print(a), :print(b)) => b == Print { ..a, placement: b.placement }
          and differ_only_in_start(a.placement, b.placement)
        else => other.artwork == slot.artwork
      }
    }
}

fn filled_sheet(album: Album, page: Page, number: Int) -> Sheet {
  (setup, item) = (album.setup, page.layout.items[0])
  :picture(id) = item.content else panic("only a picture is set to fill its page")
  picture = album.picture(id) else panic("a placed picture is always listed")
  (cell, safe_area) = (setup.with_bleed(), setup.safe_area(number))
  var sheet = Sheet { id: page.id, number, size: setup.size(), side: setup.side(number), slots: [] }
  placement = place_safely(picture, cell, safe_area, position: item.position) catch hindrance {
    inside = setup.printable(number)
    print = Print { ..flagged(album, place(picture, inside).moved_to(item.position)), hindrance }
    sheet.slots.push(Slot {
      id: item.id,
      label: label(number, 0),
      cell: inside,
      artwork: :print(print),
    })

    return sheet
  }

  artwork = Artwork.print(flagged(album, placement))
  sheet.slots.push(Slot { id: item.id, label: label(number, 0), cell, artwork })
  sheet.filled_page = FilledPage { bleed: setup.bleed(), safe_area }
  sheet
}

fn label(number: Int, index: Int) -> Text { "{number}{Char('A' + u8(index))}" }

fn artwork(album: Album, item: Item, cell: Rect) -> Artwork {
  match item.content {
    :caption(caption) => :lettering(Wording(caption).letter(cell))
    :picture(id) => {
      picture = album.picture(id) else panic("a placed picture is always listed")
      :print(flagged(album, place(picture, cell).moved_to(item.position)))
    }
  }
}

fn flagged(album: Album, placement: Placement) -> Print {
  is_coarse = placement.is_below(album.setup.dpi)
  Print { placement, is_coarse, is_repeated: album.uses(placement.picture.id) > 1 }
}

pub table Flag | label: Str {
  coarse       | "Coarse"
  repeated     | "Repeat"
  cramped      | "Doesn't fit"
  cannot_fill  | "Can't fill"
}

spec fn is_under_3_mm(frame: Rect) -> Bool { frame.width < 3_000_000 or frame.height < 3_000_000 }

pub fn Slot.flags(self) -> List<Flag> {
  claim result.has(:coarse) == (@artwork is :print(print) and print.is_coarse)
  claim result.has(:repeated) == (@artwork is :print(print) and print.is_repeated)
  claim result.has(:cannot_fill) == (@artwork is :print(print) and print.hindrance is not none)
  claim result.has(:cramped) == match @artwork {
    :print(print) => is_under_3_mm(print.placement.frame)
    :lettering(lettering) => not lettering.fits
  }

  var flags = List<Flag>()
  match @artwork {
    :print(print) => {
      if print.is_coarse { flags.push(:coarse) }
      if print.is_repeated { flags.push(:repeated) }
      frame = print.placement.frame
      if min(frame.width, frame.height) < least_print_side { flags.push(:cramped) }
      if print.hindrance is not none { flags.push(:cannot_fill) }
    }
    :lettering(lettering) => if not lettering.fits { flags.push(:cramped) }
  }

  flags
}

pub fn Slot.name(self) -> Text {
  match @artwork {
    :print(print) => print.placement.picture.name
    :lettering(lettering) => "“{lettering.text}”"
  }
}

// How far a picture runs past each edge.
pub fn Sheet.bleed(self) -> Length { @filled_page?.bleed else 0 }

// The number of the page across the spine, which the book may not have.
pub fn Sheet.facing_number(self) -> Int? {
  match try @side {
    :left => @number + 1
    :right => @number - 1
  }
}

pub fn Sheet.flag_count(self) -> Int { @slots.sum(slot => slot.flags().size) }

// The part of the paper that the slot's picture or caption takes up.
pub fn Slot.extent(self) -> Rect {
  if @artwork is :print(print) { print.placement.frame } else { @cell }
}

// The share that the most cropped picture loses.
pub fn Sheet.worst_loss(self) -> F64 {
  // No picture loses more than this says, and unless it says nothing, one loses just that.
  claim every slot in @slots {
    if slot.artwork is :print(print) { not (print.placement.loss() > result) }
  }

  claim result == 0.0 or any slot in @slots {
    slot.artwork is :print(print) and print.placement.loss() == result
  }

  var worst = 0.0
  for slot in @slots {
    if slot.artwork is :print(print) and print.placement.loss() > worst {
      worst = print.placement.loss()
    }
  }

  worst
}
