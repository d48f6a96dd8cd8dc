// A divider along each cut of the open page, to move it by hand.
import page
import extra/panes/divider { Divider }
import ../drawing/overlay { Over }
import ../rules/album { Page }
import ../rules/division { whole }
import ../rules/layout { Layout }
import ../rules/planner { least_share, nudged }
import ../rules/sheet { sheet }
import ../session
import ./crop_sliders

// The layout while a divider is held. It only joins the album, as one step, when that's let go.
var draft: Layout? = none

live layout = if @draft is some(draft) and draft.items == session.page.layout.items {
  draft
} else {
  session.page.layout
}

pub live shown_sheet = sheet(
  session.album,
  Page { ..session.page, layout: crop_sliders.with_draft(@layout) },
  session.page_index + 1,
)

fn move_cut(index: Int, pixels: Int) {
  var moved = session.page.layout
  setup = session.album.setup
  paper = page.rect("#paper") else return
  seam = moved.seams(setup, session.open_sheet.number).get(index) else return
  distance = F64(pixels) / paper.width * F64(setup.size().bounds().width)
  step = (distance / F64(max(seam.room, 1)) * F64(whole)).to_int_clamped(-whole, whole)
  moved.cuts[index].share = nudged(moved.cuts[index].share, step)
  @draft = if pixels == 0 { none } else { moved }
}

fn release() {
  if @draft.take() is some(draft) { session.apply(:arrange(session.page.id, draft)) }
}

pub view Seams() {
  // A divider that's removed while it's held is never released.
  task forget_draft {
    restart on session.page

    @draft = none
  }

  for index, seam in @layout.seams(session.album.setup, session.open_sheet.number) key index {
    <Over area={seam.strip} size={session.album.setup.size()}>
      <Divider
        class="seam seam-{seam.axis.name}"
        label="Divider {index + 1}"
        size={@layout.cuts[index].share * 100 / whole}
        least={least_share * 100 / whole}
        most={100 - least_share * 100 / whole}
        is_stacked={seam.axis == :stacked}
        on.grab={@draft = none}
        on.move={move_cut(index, value)}
        on.release={release()}
      />
    </Over>
  }
}
