// The list that tells the printer which pixels of which picture go where.
import csv
import fields
import ./placement { Placement }
import ./rect { Rect, in_mm }
import ./sheet { Flag, Sheet, Slot }

const headings: List<Text> = [
  "Page", "Place", "Picture", "Original width (px)", "Original height (px)",
  "Crop left (px)", "Crop top (px)", "Crop width (px)", "Crop height (px)",
  "Left on page (mm)", "Top on page (mm)", "Printed width (mm)", "Printed height (mm)",
  "Resolution (dpi)", "Flags",
]

// Without this, Excel garbles any name that isn't plain ASCII.
const byte_order_mark = "\u{feff}"

pub data Entry is fields.Fields {
  page: Int,
  label: Text,
  name: Text,
  original: Rect,
  crop: Rect,
  frame: Rect,
  dpi: Int,
  flags: List<Flag>,
}

// Each figure in the row is that of the slot's own print.
spec fn describes(row: Entry, slot: Slot, page: Int) -> Bool {
  :print(print) = slot.filling else return false
  (picture, crop, frame) = (print.placement.picture, print.placement.crop, print.placement.frame)
  row.page == page
    and row.label == slot.label
    and row.name == picture.name
    and row.original == Rect { x: 0, y: 0, width: picture.width, height: picture.height }
    and row.crop == crop
    and row.frame == frame
    and (frame.width == 0 or row.dpi == crop.width * 25_400_000 / frame.width)
    and row.flags == slot.flags()
}

// A row for each of the sheet's prints, in order.
pub fn entries(sheet: Sheet) -> List<Entry> {
  claim result.size == sheet.slots.count(slot => slot.filling is :print(_))
  claim every index, slot in sheet.slots.filter(slot => slot.filling is :print(_)) {
    describes(result[index], slot, sheet.number)
  }

  var found = List<Entry>()
  for slot in sheet.slots {
    if slot.filling is :print(print) { found.push(entry(sheet.number, slot, print.placement)) }
  }

  found
}

// The rules are claimed again here, since these are the figures that the printer gets.
fn entry(page: Int, slot: Slot, placement: Placement) -> Entry {
  claim result.original == placement.picture.bounds() and result.original.contains(result.crop)
  claim if placement.picture.mark is some(mark) { result.crop.contains(mark) }
  claim result.frame.width * result.crop.height == result.frame.height * result.crop.width

  Entry {
    page,
    label: slot.label,
    name: placement.picture.name,
    original: placement.picture.bounds(),
    crop: placement.crop,
    frame: placement.frame,
    dpi: placement.dpi(),
    flags: slot.flags(),
  }
}

// Such as "Coarse and repeat".
fn flag_text(flags: [Flag]) -> Text {
  var text = ""
  for flag in flags {
    if text.is_empty() { text.add(flag.label) } else { text.add(" and {flag.label.lower_ascii()}") }
  }

  text
}

pub fn to_csv(list: [Entry]) -> Text {
  var writer = csv.Writer.for_people(',', columns: [:general, :general, :words])
  writer.write_row(headings)
  for row in list {
    Entry { original, crop, frame, .. } = row
    pixels = [original.width, original.height, crop.x, crop.y, crop.width, crop.height]
    for cell in ["{row.page}", row.label, row.name] { writer.write_cell(cell) }
    for count in pixels { writer.write_cell("{count}") }
    for length in [frame.x, frame.y, frame.width, frame.height] {
      writer.write_cell(in_mm(length).to_fixed(2))
    }

    writer.write_cell("{row.dpi}")
    writer.write_cell(flag_text(row.flags))
    writer.end_row()
  }

  byte_order_mark + writer.take_text()
}
