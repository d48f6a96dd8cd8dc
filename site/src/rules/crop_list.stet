// The list that tells the printer which pixels of which picture go where.
import csv
import fields
import ./placement { Placement }
import ./rect { Length, Rect, mm_text }
import ./setup { PageSize, Side }
import ./sheet { Flag, Sheet, Slot }

const headings: List<Text> = [
  "Page", "Place", "Picture", "Original width (px)", "Original height (px)",
  "Crop left (px)", "Crop top (px)", "Crop width (px)", "Crop height (px)",
  "Left on page (mm)", "Top on page (mm)", "Printed width (mm)", "Printed height (mm)",
  "Resolution (dpi)", "Flags", "Page width (mm)", "Page height (mm)", "Bleed (mm)", "Side",
]

// Without this, Excel garbles any name that isn't plain ASCII.
const byte_order_mark = "\u{feff}"

const line_end = "\r\n"

pub data Entry is fields.Fields {
  page: Int,
  label: Text,
  name: Text,
  original: Rect,
  crop: Rect,
  frame: Rect,
  dpi: Int,
  flags: List<Flag>,
  page_size: PageSize,
  bleed: Length,
  side: Side?,
}

// Each figure in the row is that of the slot's own print.
spec fn describes(row: Entry, slot: Slot, sheet: Sheet) -> Bool {
  :print(placed) = slot.artwork else return false
  (picture, crop, frame) = (placed.picture, placed.crop, placed.frame)
  row.page == sheet.number
    and row.label == slot.label
    and row.name == picture.name
    and row.original == Rect { x: 0, y: 0, width: picture.width, height: picture.height }
    and row.crop == crop
    and row.frame == frame
    and (frame.width == 0 or row.dpi == crop.width * 25_400_000 / frame.width)
    and row.flags == slot.flags
    and row.page_size == sheet.size
    and row.bleed == (if sheet.filled_page is some(filled) { filled.bleed } else { 0 })
    and row.side == sheet.side
}

// A row for each of the sheet's prints, in order.
pub fn entries(sheet: Sheet) -> List<Entry> {
  claim result.size == sheet.slots.count(slot => slot.artwork is :print(_))
  claim every index, slot in sheet.slots.filter(slot => slot.artwork is :print(_)) {
    describes(result[index], slot, sheet)
  }

  var found = List<Entry>()
  for done, slot in sheet.slots {
    invariant found.size == sheet.slots[..done].count(it => it.artwork is :print(_))
    invariant every index, earlier in sheet.slots[..done].filter(it => it.artwork is :print(_)) {
      describes(found[index], earlier, sheet)
    }

    if slot.artwork is :print(placed) { found.push(entry(sheet, slot, placed)) }
  }

  found
}

// The rules are claimed again here, since these are the figures that the printer gets.
fn entry(sheet: Sheet, slot: Slot, placement: Placement) -> Entry {
  claim result.original == placement.picture.bounds() and result.original.contains(result.crop)
  claim if placement.picture.mark is some(mark) { result.crop.contains(mark) }
  claim result.frame.width * result.crop.height == result.frame.height * result.crop.width

  Entry {
    page: sheet.number,
    label: slot.label,
    name: placement.picture.name,
    original: placement.picture.bounds(),
    crop: placement.crop,
    frame: placement.frame,
    dpi: placement.dpi(),
    flags: slot.flags,
    page_size: sheet.size,
    bleed: sheet.bleed(),
    side: sheet.side,
  }
}

// Such as "Coarse and repeat".
fn flag_text(flags: [Flag]) -> Text {
  var text = ""
  for flag in flags {
    if text.is_empty() {
      text.add(flag.label())
    } else {
      text.add(" and {flag.label().lower_ascii()}")
    }
  }

  text
}

// A name is written so that a spreadsheet can't run it. That writer would put a negative position
// in quotes, so the rest of the row, which has none of the family's words, is written plainly.
pub fn to_csv(list: [Entry]) -> Text {
  var text = byte_order_mark + headings.join(",") + line_end
  for row in list {
    text.add("{naming_cells(row)},{figures(row).join(",")}{line_end}")
  }

  text
}

fn naming_cells(row: Entry) -> Text {
  var writer = csv.Writer.for_people(',', columns: [:general, :general, :words])
  for cell in ["{row.page}", row.label, row.name] { writer.write_cell(cell) }
  writer.end_row()
  writer.take_text().strip_suffix(line_end) else panic("a row has a line ending")
}

fn figures(row: Entry) -> List<Text> {
  Entry { original, crop, frame, .. } = row
  page = row.page_size.bounds()
  pixels = [original.width, original.height, crop.x, crop.y, crop.width, crop.height]
  var cells = pixels.map(count => "{count}")
  for length in [frame.x, frame.y, frame.width, frame.height] { cells.push(mm_text(length, 2)) }
  cells.push("{row.dpi}")
  cells.push(flag_text(row.flags))
  for length in [page.width, page.height, row.bleed] { cells.push(mm_text(length, 2)) }
  cells.push(row.side?.label else "")
  cells
}
