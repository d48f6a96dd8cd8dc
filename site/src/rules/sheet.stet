// A page as it will be printed, with its flags. The editor, the proofs and the crop list are all
// made from these.
import ./album { Album, Page }
import ./division { comes_before }
import ./layout { Item, differ_only_in_positions }
import ./lettering { Lettering, Wording }
import ./placement {
  Hindrance, Placement, can_place_safely, differ_only_in_start, is_moved_to, is_slid_into, place,
  place_safely,
}
import ./rect { Length, Rect, inch }
import ./setup { PageSize, Setup, Side, borders, is_inside_margins }

// What's printed in a slot.
pub type Artwork = print(Placement) | lettering(Lettering)

// A slot's flags come in this order.
pub type Flag = coarse | repeated | cramped | cannot_fill(Hindrance)

// `id` is the item's. The label, such as "2B", ties a proof to the crop list.
pub data Slot { key id: Int, label: Text, cell: Rect, artwork: Artwork, flags: List<Flag> }

pub data FilledPage { bleed: Length, safe_area: Rect }

// `id` is the page's. It has `filled_page` just while a picture does fill it.
pub data Sheet {
  key id: Int,
  number: Int,
  size: PageSize,
  side: Side?,
  slots: List<Slot>,
  filled_page: FilledPage? = none,
}

// What comes of the choice to fill a page.
type Fill = not_chosen | achieved(Placement) | hindered(Hindrance)

// The slot shows the item's own picture, inside its cell, with just the flags that it should have.
spec fn is_true_to(slot: Slot, item: Item, album: Album) -> Bool {
  if slot.id != item.id { return false }
  :picture(id) = item.content else {
    :lettering(lettering) = slot.artwork else return false
    return slot.flags == if lettering.fits { [] } else { [Flag.cramped] }
  }

  :print(placed) = slot.artwork else return false
  (crop, frame) = (placed.crop, placed.frame)
  uses = album.pages.sum(page => page.layout.items.count(other => other.content == :picture(id)))
  album.pictures.has(placed.picture)
    and placed.picture.id == id
    and slot.cell.contains(frame)
    and slot.flags.has(:coarse) == (crop.width * inch < album.setup.dpi * frame.width)
    and slot.flags.has(:repeated) == (uses >= 2)
    and slot.flags.has(:cramped) == (frame.width < 3_000_000 or frame.height < 3_000_000)
}

pub fn sheets(album: Album) -> List<Sheet> {
  claim result.size == album.pages.size
  claim every index, page in album.pages { shows(result[index], page, album) }
  claim every sheet in result { is_tidy(sheet, album.setup) }
  claim every sheet in result { keeps_marks_safe(sheet, album.setup) }
  claim every index, page in album.pages { fills_as_chosen(result[index], page, album.setup) }
  claim every index, page in album.pages { crops_as_set(result[index], page) }
  claim every sheet in result {
    covers_its_cell(sheet) and is_on_its_side(sheet, album.setup)
  }

  claim every index, sheet in result { is_labeled(sheet, index + 1) }

  List.filled_by(album.pages.size, index => sheet(album, album.pages[index], index + 1))
}

spec fn shows(sheet: Sheet, page: Page, album: Album) -> Bool {
  sheet.id == page.id
    and sheet.slots.size == page.layout.items.size
    and every index, slot in sheet.slots { is_true_to(slot, page.layout.items[index], album) }
}

// The sheet is of the chosen size, and its cells are clear of each other. They're inside the
// margins, unless a picture fills the page.
spec fn is_tidy(sheet: Sheet, setup: Setup) -> Bool {
  sheet.size == setup.size() and every later, slot in sheet.slots {
    (sheet.filled_page is not none or is_inside_margins(slot.cell, setup, sheet.number))
      and every earlier in 0..later { comes_before(sheet.slots[earlier].cell, slot.cell) }
  }
}

// Nothing that matters can be trimmed off, or lost in the spine.
spec fn keeps_marks_safe(sheet: Sheet, setup: Setup) -> Bool {
  every slot in sheet.slots {
    if slot.artwork is :print(placed) and placed.picture.mark is some(mark) {
      is_safe(mark, placed, setup, sheet.number)
    }
  }
}

// Each side of the mark prints at least 5 mm from the page's edge, or from the spine's allowance.
spec fn is_safe(mark: Rect, placed: Placement, setup: Setup, number: Int) -> Bool {
  (crop, pitch, border) = (placed.crop, placed.pitch, borders(placed.frame, setup, number))
  border[0] + (mark.x - crop.x) * pitch >= 5_000_000
    and border[1] + (mark.y - crop.y) * pitch >= 5_000_000
    and border[2] + (crop.x + crop.width - mark.x - mark.width) * pitch >= 5_000_000
    and border[3] + (crop.y + crop.height - mark.y - mark.height) * pitch >= 5_000_000
}

// Wherever its crop is, a print that's inside the margins has its mark there too.
proof fn margins_keep_mark_safe(placed: Placement, cell: Rect, setup: Setup, number: Int) {
  require cell.contains(placed.frame) and is_inside_margins(cell, setup, number)
  claim if placed.picture.mark is some(mark) { is_safe(mark, placed, setup, number) }
}

// A picture fills its page just when it's set to, and can. If it's set to and can't, it's flagged,
// and has all the space inside the margins.
spec fn fills_as_chosen(sheet: Sheet, page: Page, setup: Setup) -> Bool {
  if not page.should_fill {
    return sheet.filled_page is none and every slot in sheet.slots { not says_cannot_fill(slot) }
  }

  [slot] = sheet.slots else return false
  :print(placed) = slot.artwork else return false
  (picture, safe_area) = (placed.picture, setup.safe_area(sheet.number))
  if can_place_safely(picture, setup.with_bleed(), safe_area) {
    sheet.filled_page == FilledPage { bleed: setup.bleed_mm * 1_000_000, safe_area }
      and not says_cannot_fill(slot)
      and slot.cell == setup.with_bleed()
      and is_slid_into(placed, place(picture, slot.cell), page.layout.items[0].position, safe_area)
  } else {
    sheet.filled_page is none
      and says_cannot_fill(slot)
      and slot.cell == setup.printable(sheet.number)
  }
}

spec fn says_cannot_fill(slot: Slot) -> Bool {
  any flag in slot.flags { flag is :cannot_fill(_) }
}

// Unless it fills its page, a print is the usual one for its cell, with the crop where its own item
// has it.
spec fn crops_as_set(sheet: Sheet, page: Page) -> Bool {
  sheet.filled_page is not none or every index, slot in sheet.slots {
    if slot.artwork is :print(placed) {
      index < page.layout.items.size
        and is_moved_to(placed, place(placed.picture, slot.cell), page.layout.items[index].position)
    }
  }
}

// A filled page is blank only where rounding to whole pixels has to leave it so.
spec fn covers_its_cell(sheet: Sheet) -> Bool {
  if sheet.filled_page is none { return true }
  [slot] = sheet.slots else return false
  :print(placed) = slot.artwork else return false
  (cell, crop, frame) = (slot.cell, placed.crop, placed.frame)
  cell.height - frame.height <= cell.height / crop.width + crop.height
    and cell.width - frame.width <= cell.width / crop.height + crop.width
}

spec fn is_on_its_side(sheet: Sheet, setup: Setup) -> Bool {
  (sheet.side == some(:right)) == (setup.is_bound and sheet.number % 2 != 0)
    and (sheet.side == some(:left)) == (setup.is_bound and sheet.number % 2 == 0)
}

spec fn is_labeled(sheet: Sheet, number: Int) -> Bool {
  sheet.number == number and every index, slot in sheet.slots {
    index < 9 and slot.label == "{sheet.number}" + "ABCDEFGHI"[index..index + 1]
  }
}

// The page may be another arrangement of one of the album's.
pub fn sheet(album: Album, page: Page, number: Int) -> Sheet {
  claim shows(result, page, album)
  claim is_tidy(result, album.setup)
  claim keeps_marks_safe(result, album.setup)
  claim fills_as_chosen(result, page, album.setup)
  claim crops_as_set(result, page)
  claim covers_its_cell(result)
  claim is_labeled(result, number) and is_on_its_side(result, album.setup)

  setup = album.setup
  fill = try_to_fill(album, page, number)
  (cells, filled_page): (List<Rect>, FilledPage?) = match fill {
    :not_chosen => (page.layout.cells(setup, number), none)
    :hindered(_) => ([setup.printable(number)], none)
    :achieved(_) => (
      [setup.with_bleed()],
      FilledPage { bleed: setup.bleed(), safe_area: setup.safe_area(number) },
    )
  }

  slots = List.filled_by(cells.size, index => {
    (item, cell) = (page.layout.items[index], cells[index])
    artwork = artwork_for(item, cell, fill, album)
    flags = flags_for(artwork, fill, album)
    Slot { id: item.id, label: label(number, index), cell, artwork, flags }
  })

  prove every slot in slots {
    if fill is not :achieved(_)
        and slot.artwork is :print(placed)
        and placed.picture.mark is some(mark) {
      is_safe(mark, placed, setup, number)
    }
  } by {
    if fill is not :achieved(_) and slot.artwork is :print(placed) {
      margins_keep_mark_safe(placed, slot.cell, setup, number)
    }
  }

  Sheet { id: page.id, number, size: setup.size(), side: setup.side(number), slots, filled_page }
}

// Wherever a page's crops are moved, all that changes on its sheet is which pixels they show.
pub proof fn only_pixels_move(album: Album, page: Page, moved: Page, number: Int) {
  require moved.id == page.id and moved.should_fill == page.should_fill
  require differ_only_in_positions(page.layout, moved.layout)
  claim if sheet(album, page, number) returns was and sheet(album, moved, number) returns now {
    differ_only_in_pixels(was, now)
  }
}

spec fn differ_only_in_pixels(was: Sheet, now: Sheet) -> Bool {
  now == Sheet { ..was, slots: now.slots }
    and now.slots.size == was.slots.size
    and every index, slot in was.slots {
      other = now.slots[index]
      other == Slot { ..slot, artwork: other.artwork } and match (slot.artwork, other.artwork) {
        (:print(a), :print(b)) => differ_only_in_start(a, b)
        else => other.artwork == slot.artwork
      }
    }
}

fn try_to_fill(album: Album, page: Page, number: Int) -> Fill {
  if not page.should_fill { return :not_chosen }
  (setup, item) = (album.setup, page.layout.items[0])
  :picture(id) = item.content else panic("only a picture is set to fill its page")
  (picture, safe_area) = (album.placed_picture(id), setup.safe_area(number))
  placed = place_safely(
    picture,
    setup.with_bleed(),
    safe_area,
    position: item.position,
  ) catch hindrance {
    return :hindered(hindrance)
  }

  :achieved(placed)
}

fn label(number: Int, index: Int) -> Text { "{number}{Char('A' + u8(index))}" }

fn artwork_for(item: Item, cell: Rect, fill: Fill, album: Album) -> Artwork {
  if fill is :achieved(placed) { return :print(placed) }
  match item.content {
    :caption(caption) => :lettering(Wording(caption).letter(cell))
    :picture(id) => :print(place(album.placed_picture(id), cell).moved_to(item.position))
  }
}

fn flags_for(artwork: Artwork, fill: Fill, album: Album) -> List<Flag> {
  var flags = List<Flag>()
  match artwork {
    :print(placed) => {
      if placed.is_below(album.setup.dpi) { flags.push(:coarse) }
      if album.uses(placed.picture.id) > 1 { flags.push(:repeated) }
      if placed.is_cramped() { flags.push(:cramped) }
      if fill is :hindered(hindrance) { flags.push(:cannot_fill(hindrance)) }
    }
    :lettering(lettering) => if not lettering.fits { flags.push(:cramped) }
  }

  flags
}

pub table Flag.label(self) -> Str {
  :coarse         => "Coarse"
  :repeated       => "Repeat"
  :cramped        => "Doesn't fit"
  :cannot_fill(_) => "Can't fill"
}

// This tells one slot's flags apart, in a list on screen and in a style sheet.
pub table Flag.name(self) -> Literal {
  :coarse         => "coarse"
  :repeated       => "repeated"
  :cramped        => "cramped"
  :cannot_fill(_) => "cannot_fill"
}

pub fn Slot.name(self) -> Text {
  match @artwork {
    :print(placed) => placed.picture.name
    :lettering(lettering) => "“{lettering.text}”"
  }
}

// How far a picture runs past each edge.
pub fn Sheet.bleed(self) -> Length { @filled_page?.bleed else 0 }

// The number of the page across the spine, which the book may not have.
pub fn Sheet.facing_number(self) -> Int? {
  match try @side {
    :left => @number + 1
    :right => @number - 1
  }
}

pub fn Sheet.flag_count(self) -> Int { @slots.sum(slot => slot.flags.size) }

// The part of the paper that the slot's picture or caption takes up.
pub fn Slot.extent(self) -> Rect {
  if @artwork is :print(placed) { placed.frame } else { @cell }
}

// The share that the most cropped picture loses.
pub fn Sheet.worst_loss(self) -> F64 {
  // No picture loses more than this says, and unless it says nothing, one loses just that.
  claim every slot in @slots {
    if slot.artwork is :print(placed) { not (placed.loss() > result) }
  }

  claim result == 0.0
    or any slot in @slots { slot.artwork is :print(placed) and placed.loss() == result }

  var worst = 0.0
  for slot in @slots {
    if slot.artwork is :print(placed) and placed.loss() > worst { worst = placed.loss() }
  }

  worst
}
