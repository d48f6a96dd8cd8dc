// The crop list, to read, print or download.
import icons { Icon }
import extra/data_table { column }
import ../downloads { download }
import ../rules/crop_list { Entry, entries, to_csv }
import ../rules/phrases { page_size_in_mm, size_in_mm }
import ../rules/rect { in_mm, mm_text }
import ../session
import ./summary { Summary }

pub view CropList() {
  live rows = session.sheets.flat_map(sheet => entries(sheet))
  live columns = [
    column("page", "Place"),
    column("name", "Picture", cell_class: "name"),
    column("original.width", "Original"),
    column("crop.x", "Crop from", sortable: false),
    column("crop.width", "Crop size"),
    column("frame.x", "On page at", sortable: false),
    column("frame.width", "Printed size"),
    column("dpi", "Dpi", numeric: true),
    column("flags", "Flags", sortable: false, has_data: false),
    column("page_size", "Page size", sortable: false, has_data: false),
    column("bleed", "Bleed"),
    column("side", "Side", sortable: false, has_data: false),
  ]
  live table = data_table.table(@rows, row => row.label, @columns, is_paged: false)

  // The table is quick since it only draws the rows in view, but a printout needs them all.
  var draws_every_row = false

  action print() {
    skip if running

    @draws_every_row = true
    await next_draw()
    Window.print()
  }

  // For the browser's own Print, the table would stop at 10,000 rows.
  task notice_printing {
    await Window.wait_for(["beforeprint"])
    @draws_every_row = true
  }

  <div class="output">
    <Summary title="Crop list">
      <button on.click={print()}><Icon name={icons.printer}/>"Print"</button>
      <button
        class="primary"
        disabled={@rows.is_empty()}
        on.click={download(" crop list.csv", to_csv(@rows))}
      >
        <Icon name={icons.download}/>
        "Download CSV"
      </button>
    </Summary>
    <data_table.Table
      table={@table}
      label="Crops"
      empty="Put a picture on a page, and its crop will be listed here."
    >
      view body() {
        if @draws_every_row {
          for index, row in @table.page key row.id {
            <data_table.TableRow table={@table} index={index} row={row} cell={Cell}/>
          }
        } else {
          <data_table.Rows table={@table}>
            view row(index, row) {
              <data_table.TableRow table={@table} index={index} row={row} cell={Cell}/>
            }
          </data_table.Rows>
        }
      }
    </data_table.Table>
    <p class="muted legend">
      "Positions are across and then down, from the top left corner of the upright picture or of the "
      "trimmed page. A negative one is in the bleed."
    </p>
  </div>
}

view Cell(row: Entry, field: Str) {
  match field {
    "page" => <strong>{row.label}</strong>
    "name" => "{row.name}"
    "original.width" => "{row.original.width} × {row.original.height} px"
    "crop.x" => "{row.crop.x}, {row.crop.y}"
    "crop.width" => "{row.crop.width} × {row.crop.height} px"
    "frame.x" => "{mm_text(row.frame.x, 1)}, {mm_text(row.frame.y, 1)} mm"
    "frame.width" => "{size_in_mm(row.frame)}"
    "dpi" => "{row.dpi}"
    "page_size" => "{page_size_in_mm(row.page_size)}"
    "bleed" => "{in_mm(row.bleed)} mm"
    "side" => "{row.side?.label else ""}"
    else => for flag in row.flags key flag.name() {
      <span class="flag" class.repeated={flag == :repeated}>{flag.label()}</span> " "
    }
  }
}
