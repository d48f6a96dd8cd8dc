// Every flag in the album. Each leads to the item that it's on.
import icons { Icon }
import ../rules/phrases { explain_flag }
import ../session

pub view Checks() {
  <section aria-label="To check">
    <h2>"To check"</h2>
    if session.sheets.all(sheet => sheet.flag_count() == 0) {
      <p class="success">
        <Icon name={icons.circle_check}/>
        " Nothing is below {session.album.setup.dpi} dpi, and nothing is used twice."
      </p>
    }
    for sheet in session.sheets {
      for slot in sheet.slots {
        for flag in slot.flags key flag.name() {
          <button
            class="plain check check-{flag.name()}"
            on.click={
              session.open_page(sheet.id)
              session.select(slot.id)
              Window.focus("item-{slot.id}")
            }
          >
            <strong>"{slot.label} · {slot.name()}"</strong>
            <span>{explain_flag(flag, slot, session.album)}</span>
          </button>
        }
      }
    }
  </section>
}
