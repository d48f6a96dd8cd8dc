// Elements that lie over a sheet's drawing. Their parent has to be positioned, and the sheet's
// size.
import icons { Icon }
import ../rules/rect { Rect, in_mm }
import ../rules/setup { PageLength, PageSize }
import ../rules/sheet { Artwork, Flag, Sheet }

// A box over one part of the paper, less any of it that's trimmed off.
pub view Over(area: Rect, size: PageSize, children: view(), ...div) {
  live box = size.trim(area)

  <div
    class="over"
    style.left="{percent_of(@box.x, size.width)}%"
    style.top="{percent_of(@box.y, size.height)}%"
    style.width="{percent_of(@box.width, size.width)}%"
    style.height="{percent_of(@box.height, size.height)}%"
    ...
  >
    children()
  </div>
}

fn percent_of(length: Int, side: PageLength) -> F64 { 100.0 * in_mm(length) / F64(side) }

pub view FlagBadges(sheet: Sheet) {
  for slot in sheet.slots {
    <Over class="flags" area={slot.extent()} size={sheet.size}>
      for flag in slot.flags key flag.name() { <Badge flag={flag} artwork={slot.artwork}/> }
    </Over>
  }
}

view Badge(flag: Flag, artwork: Artwork) {
  match (flag, artwork) {
    (:coarse, :print(placed)) => <span class="flag">
      <Icon name={icons.triangle_alert}/>"{placed.dpi()} dpi"
    </span>
    (:repeated, _) => <span class="flag repeated"><Icon name={icons.images}/>{flag.label()}</span>
    else => <span class="flag">{flag.label()}</span>
  }
}
