// Elements that lie over a sheet's drawing. Their parent has to be positioned, and the sheet's
// size.
import icons { Icon }
import ../rules/rect { Rect, in_mm }
import ../rules/setup { PageLength, PageSize }
import ../rules/sheet { Flag, Sheet }

// A box over one part of the paper, less any of it that's trimmed off.
pub view Over(area: Rect, size: PageSize, children: view(), ...div) {
  live box = size.trim(area)

  <div
    class="over"
    style.left="{percent_of(@box.x, size.width)}%"
    style.top="{percent_of(@box.y, size.height)}%"
    style.width="{percent_of(@box.width, size.width)}%"
    style.height="{percent_of(@box.height, size.height)}%"
    ...
  >
    children()
  </div>
}

fn percent_of(length: Int, side: PageLength) -> F64 { 100.0 * in_mm(length) / F64(side) }

pub view FlagBadges(sheet: Sheet) {
  for slot in sheet.slots {
    <Over class="flags" area={slot.extent()} size={sheet.size}>
      if slot.artwork is :print(print) {
        if print.is_coarse {
          <span class="flag"><Icon name={icons.triangle_alert}/>"{print.placement.dpi()} dpi"</span>
        }
        if print.is_repeated {
          <span class="flag repeated"><Icon name={icons.images}/>{Flag.repeated.label}</span>
        }
      }
      for flag in [Flag.cramped, Flag.cannot_fill] {
        if slot.flags().has(flag) { <span class="flag">{flag.label}</span> }
      }
    </Over>
  }
}
