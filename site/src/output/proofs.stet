// A proof of each page. Printed, each is a sheet of its own, with the page at its true size.
import browser
import icons { Icon }
import ../drawing/overlay { FlagBadges, Over }
import ../drawing/paper { SheetDrawing }
import ../drawing/picture_name { PictureName }
import ../rules/crop_list { entries }
import ../rules/phrases { page_size_in_mm }
import ../rules/rect { in_mm }
import ../rules/sheet { Sheet }
import ../session
import ./summary { Summary }

pub view Proofs() {
  // A custom sheet's size is worked out in an @page rule, which only sees the root's variables.
  task size_custom_sheets {
    restart on session.album.setup.custom_size

    size = session.album.setup.custom_size else return
    document.document_element.style.set_property("--page-width", "{size.width}mm")
    document.document_element.style.set_property("--page-height", "{size.height}mm")
  }

  // On screen, every proof leaves room for the bleed, so that they're all at one scale.
  live widest_bleed = session.sheets.map(sheet => sheet.bleed()).max() else 0

  <div class="output" style.--bleed-room={in_mm(@widest_bleed)}>
    <Summary title="Page proofs" class="screen-only">
      <button class="primary" on.click={Window.print()}>
        <Icon name={icons.printer}/>"Print or save as PDF"
      </button>
    </Summary>
    <div class="proofs" class.bound={session.album.setup.is_bound}>
      for sheet in session.sheets { <Proof sheet={sheet}/> }
    </div>
  </div>
}

view Proof(sheet: Sheet) {
  live prints = entries(sheet)
  live setup = session.album.setup

  <figure
    class="proof paper-{if @setup.custom_size is none { @setup.paper.name } else { "custom" }}"
    style.--paper-width={F64(sheet.size.width)}
    style.--paper-height={F64(sheet.size.height)}
    style.--bleed={in_mm(sheet.bleed())}
  >
    <div class="trim" class.bleeds={sheet.bleed() > 0}>
      <SheetDrawing sheet={sheet} shows_marks={true}/>
      for print in @prints key print.label {
        <Over area={print.frame} size={sheet.size}><span class="place">{print.label}</span></Over>
      }
      <FlagBadges sheet={sheet}/>
    </div>
    <figcaption>
      <h3>
        "Page {sheet.number} of {session.sheets.size} "
        if sheet.side is some(side) { <small class="side">"{side.label}-hand page"</small> " " }
        <small>"{page_size_in_mm(sheet.size)} · {session.album.title}"</small>
      </h3>
      <ul>
        for print in @prints key print.label {
          crop = print.crop
          <li>
            <span><b>{print.label}</b>" "<PictureName name={print.name}/></span>
            <small>"{crop.width} × {crop.height} from {crop.x}, {crop.y} · {print.dpi} dpi"</small>
            if print.bleed > 0 {
              <small>"{in_mm(print.bleed)} mm of bleed on each side"</small>
            }
          </li>
        }
      </ul>
    </figcaption>
  </figure>
}
