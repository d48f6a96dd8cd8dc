// The page that's open, and in a book the one that faces it.
import icons { Icon }
import ../dialogs/dialogs
import ../drawing/overlay { FlagBadges }
import ../drawing/paper { SheetDrawing }
import ../rules/sheet { Sheet }
import ../session
import ./carrying
import ./drags
import ./hotspots { Hotspots }
import ./keys { KeysButton }
import ./seams { Seams }

pub view Stage() {
  var shows_marks = true
  live sheet = drags.shown_sheet
  live facing = session.sheets.first_where(other => other.number == @sheet.facing_number())

  <section class="stage" aria-label="The open page">
    <header>
      <h2>"Page {@sheet.number} of {session.sheets.size}"</h2>
      <label>
        <input type="checkbox" role="switch" checked={edit @shows_marks}/>"Marked areas"
      </label>
      <button
        class="small add-caption"
        on.pointerdown={carrying.press(:new_caption, event)}
        on.click={
          if carrying.is_plain_click(event) { dialogs.open(:new_caption(:page(@sheet.id))) }
        }
      >
        <Icon name={icons.case_sensitive}/>
        "Add caption"
      </button>
      <button
        class="ghost icon small"
        aria-label="Delete this page"
        data-tip="Delete this page"
        on.click={session.apply(:remove_page(@sheet.id))}
      >
        <Icon name={icons.trash_2}/>
      </button>
      <KeysButton/>
    </header>
    <div class="desk">
      <div
        class="spread"
        class.bound={@sheet.side is not none}
        class.open-on-right={@sheet.side == some(:right)}
        style.--aspect={F64(@sheet.size.width) / F64(@sheet.size.height)}
      >
        <div id="paper" class.drop-target={carrying.target is some(:paper)}>
          <SheetDrawing sheet={@sheet} shows_marks={@shows_marks}/>
          <FlagBadges sheet={@sheet}/>
          <Hotspots sheet={@sheet}/>
          <Seams/>
          if @sheet.slots.is_empty() {
            <p class="invitation">
              <Icon name={icons.images}/>"Drag pictures here, or press + on one."
            </p>
          }
        </div>
        if @facing is some(facing) { <FacingPage sheet={facing} shows_marks={@shows_marks}/> }
      </div>
    </div>
    <p class="hint">
      "Drag pictures onto the page. Drag one onto another to swap them, or drag a gap to resize."
    </p>
  </section>
}

view FacingPage(sheet: Sheet, shows_marks: Bool) {
  <div class="facing">
    <SheetDrawing sheet={sheet} shows_marks={shows_marks}/>
    <FlagBadges sheet={sheet}/>
    <button
      class="plain"
      aria-label="Open facing page {sheet.number}"
      data-tip="Open page {sheet.number}"
      on.click={session.open_page(sheet.id)}
    ></button>
  </div>
}
