// Draws a sheet, in millimeters.
import ../rules/lettering { Lettering, line_spacing, mm_per_point }
import ../rules/placement { Placement }
import ../rules/rect { Rect, in_mm }
import ../rules/sheet { Sheet }
import ./placeholder { Placeholder }

pub view SheetDrawing(sheet: Sheet, shows_marks: Bool = false) {
  <svg
    class="sheet"
    viewBox="0 0 {F64(sheet.size.width)} {F64(sheet.size.height)}"
    aria-hidden="true"
  >
    for slot in sheet.slots {
      match slot.artwork {
        :print(placed) => <Cropped placement={placed} shows_mark={shows_marks}/>
        :lettering(lettering) => <Lines lettering={lettering} cell={slot.cell}/>
      }
    }
    if shows_marks and sheet.filled_page is some(filled) { <SafeArea area={filled.safe_area}/> }
  </svg>
}

view SafeArea(area: Rect) {
  (x, y, width, height) = (in_mm(area.x), in_mm(area.y), in_mm(area.width), in_mm(area.height))

  <rect class="safe-backing" x={x} y={y} width={width} height={height}/>
  <rect class="safe-area" x={x} y={y} width={width} height={height}/>
}

pub view Cropped(placement: Placement, shows_mark: Bool) {
  live crop = placement.crop
  live frame = placement.frame

  <svg
    class="print"
    x={in_mm(@frame.x)}
    y={in_mm(@frame.y)}
    width={in_mm(@frame.width)}
    height={in_mm(@frame.height)}
    viewBox="{@crop.x} {@crop.y} {@crop.width} {@crop.height}"
  >
    <Placeholder picture={placement.picture}/>
    if shows_mark and placement.picture.mark is some(mark) {
      <rect class="mark-backing" x={mark.x} y={mark.y} width={mark.width} height={mark.height}/>
      <rect class="mark" x={mark.x} y={mark.y} width={mark.width} height={mark.height}/>
    }
  </svg>
}

view Lines(lettering: Lettering, cell: Rect) {
  live size = F64(lettering.points) * mm_per_point
  live middle = cell.centered(0, 0)

  for index, line in lettering.lines key index {
    offset = F64(index) - F64(lettering.lines.size - 1) / 2.0
    <text
      class="caption-{lettering.style.name}"
      x={in_mm(@middle.x)}
      y={in_mm(@middle.y) + offset * @size * line_spacing}
      font-size={@size}
    >
      {line}
    </text>
  }
}
