// Elements that lie over a sheet's drawing. Their parent has to be positioned, and the sheet's
// size.
import icons { Icon }
import ../rules/rect { Rect, in_mm }
import ../rules/setup { PageLength, PageSize }
import ../rules/sheet { Flag, Sheet }

// A box over one part of the paper.
pub view Over(area: Rect, size: PageSize, children: view(), ...div) {
  <div
    class="over"
    style.left="{percent_of(area.x, size.width)}%"
    style.top="{percent_of(area.y, size.height)}%"
    style.width="{percent_of(area.width, size.width)}%"
    style.height="{percent_of(area.height, size.height)}%"
    ...
  >
    children()
  </div>
}

fn percent_of(length: Int, side: PageLength) -> F64 { 100.0 * in_mm(length) / F64(side) }

pub view FlagBadges(sheet: Sheet) {
  for slot in sheet.slots {
    <Over class="flags" area={slot.extent()} size={sheet.size}>
      if slot.filling is :print(print) {
        if print.is_coarse {
          <span class="flag"><Icon name={icons.triangle_alert}/>"{print.placement.dpi()} dpi"</span>
        }
        if print.is_repeated {
          <span class="flag repeated"><Icon name={icons.images}/>{Flag.repeated.label}</span>
        }
      }
      if slot.flags().has(:cramped) { <span class="flag">{Flag.cramped.label}</span> }
    </Over>
  }
}
