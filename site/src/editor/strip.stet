// The album's pages in miniature, to open and to put in order.
import icons { Icon }
import extra/sortable { Sortable }
import ../drawing/paper { SheetDrawing }
import ../rules/sheet { Sheet }
import ../session
import ./carrying

pub view Strip() {
  task reveal_open_page {
    restart on session.page.id

    await next_draw()
    Window.scroll_into_view("miniature-{session.page.id}")
  }

  <nav class="strip" class.bound={session.album.setup.is_bound} aria-label="Pages">
    <Sortable
      class="pages"
      items={session.sheets}
      id={sheet => sheet.id}
      name={sheet => "Page {sheet.number}"}
      label="Pages"
      flow={:across}
      on.move={session.apply(:move_page(value.id, value.to.index))}
    >
      view row(sheet) { <Miniature sheet={sheet}/> }
    </Sortable>
    <button
      class="plain new-page"
      class.drop-target={carrying.target is some(:new_page)}
      on.click={session.apply(:add_page)}
    >
      <Icon name={icons.plus}/>
      "New page"
    </button>
  </nav>
}

view Miniature(sheet: Sheet) {
  live flags = sheet.flag_count()

  <button
    class="plain miniature"
    class.drop-target={carrying.target == some(:miniature(sheet.id))}
    id="miniature-{sheet.id}"
    aria-label="Open page {sheet.number}"
    aria-current={sheet.id == session.page.id}
    on.click={session.open_page(sheet.id)}
  >
    <SheetDrawing sheet={sheet}/>
    <span class="page-number">{sheet.number}</span>
    if @flags > 0 { <span class="flag-count">{@flags}</span> }
  </button>
}
