// Dragging pictures and items from one place to another.
import page
import extra/sortable/dragging
import ../drawing/placeholder { Thumbnail }
import ../rules/changes { Change }
import ../rules/picture { Picture }
import ../session

// A picture from the tray, or an item from the open page.
pub type Load = picture(id: Int) | item(id: Int)

pub type Target = item(id: Int) | paper | miniature(page_id: Int) | new_page | tray

pub var load: Load? = none

// This is only ever somewhere that the load can go.
pub var target: Target? = none

live drag = dragging.drag<Load>(
  on.lift: @load = value,
  on.follow: aim(),
  on.drop: put_down(),
  on.cancel: let_go(),
)

pub fn press(thing: Load, event: PointerEvent) { @drag.begin(thing, event.handle) }

task cancel_on_escape {
  run while @load is not none

  await Window.wait_for_key("Escape")
  @drag.stop()
  let_go()
}

// What a drop does, and the words that tell the person so.
fn outcome(thing: Load, place: Target) -> (Change, Text)? {
  match (thing, place) {
    (:picture(id), :paper) => (:add_item(:picture(id), :page(session.page.id)), "Put on this page")
    (:picture(id), :miniature(page_id)) =>
      (:add_item(:picture(id), :page(page_id)), "Put on this page")
    (:picture(id), :new_page) => (:add_item(:picture(id), :new_page), "Start a page")
    (:item(id), :item(other)) if other != id => (:swap_items(id, other), "Swap")
    (:item(id), :miniature(page_id)) if page_id != session.page.id =>
      (:move_item(id, :page(page_id)), "Move here")
    (:item(id), :new_page) => (:move_item(id, :new_page), "Start a page")
    (:item(id), :tray) => (:remove_item(id), "Take off page")
    else => none
  }
}

fn aim() {
  thing = @load else return
  places = session.open_sheet.slots.map(slot => Target.item(slot.id)) + [Target.paper, Target.tray]
  in_strip = session.sheets.map(sheet => Target.miniature(sheet.id)) + [Target.new_page]

  // A miniature that has scrolled out of the strip still has a box, which lies under something
  // else.
  nearby = if is_pointer_in(".strip") { in_strip } else { places }
  @target = nearby.first_where(
    place => is_pointer_in(selector(place)) and outcome(thing, place) is not none
  )
}

fn selector(place: Target) -> Text {
  match place {
    :item(id) => "#item-{id}"
    :paper => "#paper"
    :miniature(page_id) => "#miniature-{page_id}"
    :new_page => ".new-page"
    :tray => ".tray"
  }
}

fn is_pointer_in(element: Str) -> Bool {
  box = page.rect(element) else return false
  box.x <= @drag.pointer.x <= box.x + box.width and box.y <= @drag.pointer.y <= box.y + box.height
}

fn put_down() {
  aim()
  if @load is some(thing)
      and @target is some(place)
      and outcome(thing, place) is some((change, _)) {
    session.apply(change)
  }

  let_go()
}

fn let_go() {
  @load = none
  @target = none
}

// What's being carried, drawn at the pointer.
pub view Ghost() {
  thing = @load else return

  <div class="carried" style.left="{@drag.pointer.x}px" style.top="{@drag.pointer.y}px">
    if picture_of(thing) is some(picture) {
      <Thumbnail
        picture={picture}
        class="thumbnail"
        style.width="{min(picture.aspect() * 80.0, 140.0)}px"
      />
    } else {
      <span class="thumbnail words">"Aa"</span>
    }
    if @target is some(place) and outcome(thing, place) is some((_, words)) {
      <small>{words}</small>
    }
  </div>
}

fn picture_of(thing: Load) -> Picture? {
  match thing {
    :picture(id) => session.album.picture(id)
    :item(id) => {
      item = try session.page.layout.items.first_where(it => it.id == id)
      if item.content is :picture(picture_id) { session.album.picture(picture_id) } else { none }
    }
  }
}
