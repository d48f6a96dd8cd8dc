// A divider along each cut of the open page, to move it by hand.
import page
import extra/panes/divider { Divider }
import ../drawing/overlay { Over }
import ../rules/division { whole }
import ../rules/planner { least_share, nudged }
import ../session
import ./drags

fn move_cut(index: Int, pixels: Int) {
  // Escape comes as a move back to the start.
  if pixels == 0 { return drags.cancel(:divider) }
  var moved = session.page.layout
  setup = session.album.setup
  paper = page.rect("#paper") else return
  seam = moved.seams(setup, session.open_sheet.number).get(index) else return
  distance = F64(pixels) / paper.width * F64(setup.size().bounds().width)
  step = (distance / F64(max(seam.room, 1)) * F64(whole)).to_int_clamped(-whole, whole)
  moved.cuts[index].share = nudged(moved.cuts[index].share, step)
  drags.hold(:divider, :arrange(session.page.id, moved))
}

pub view Seams() {
  live layout = drags.shown_layout

  for index, seam in @layout.seams(session.album.setup, session.open_sheet.number) key index {
    <Over area={seam.strip} size={session.album.setup.size()}>
      <Divider
        class="seam seam-{seam.axis.name}"
        label="Divider {index + 1}"
        size={@layout.cuts[index].share * 100 / whole}
        least={least_share * 100 / whole}
        most={100 - least_share * 100 / whole}
        is_stacked={seam.axis == :stacked}
        on.grab={drags.cancel(:divider)}
        on.move={move_cut(index, value)}
        on.release={drags.release(:divider)}
      />
    </Over>
  }
}
