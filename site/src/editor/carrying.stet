// Dragging pictures and items from one place to another.
import page
import extra/sortable/dragging
import ../dialogs/dialogs
import ../drawing/placeholder { Thumbnail }
import ../rules/changes { Change, Destination }
import ../rules/picture { Picture }
import ../session

// A picture from the tray, an item from the open page, or a caption that's yet to be written.
pub type Load = picture(id: Int) | item(id: Int) | new_caption

pub type Target = item(id: Int) | paper | miniature(page_id: Int) | new_page | tray

type Outcome = change(Change) | write_caption(Destination)

pub var load: Load? = none

// This is only ever somewhere that the load can go.
pub var target: Target? = none

var was_press_a_drag = false

live drag = dragging.drag<Load>(
  on.lift: lift(value),
  on.follow: aim(),
  on.drop: put_down(),
  on.cancel: let_go(),
)

pub fn press(thing: Load, event: PointerEvent) {
  @was_press_a_drag = false
  @drag.begin(thing, event.handle)
}

// The browser also sends a click when a drag ends on the button that it began on.
pub fn is_plain_click(event: PointerEvent) -> Bool {
  event.click_count == 0 or not @was_press_a_drag
}

fn lift(thing: Load) {
  @load = thing
  @was_press_a_drag = true
}

task cancel_on_escape {
  run while @load is not none

  await Window.wait_for_key("Escape")
  @drag.stop()
  let_go()
}

fn outcome(thing: Load, place: Target) -> Outcome? {
  match (thing, place) {
    (:picture(id), _) => :change(:add_item(:picture(id), try destination(place)))
    (:new_caption, _) => :write_caption(try destination(place))
    (:item(id), :item(other)) if other != id => :change(:swap_items(id, other))
    (:item(id), :tray) => :change(:remove_item(id))
    (:item(_), _) if destination(place) == some(:page(session.page.id)) => none
    (:item(id), _) => :change(:move_item(id, try destination(place)))
  }
}

fn destination(place: Target) -> Destination? {
  match place {
    :paper => :page(session.page.id)
    :miniature(page_id) => :page(page_id)
    :new_page => :new_page
    :item(_) | :tray => none
  }
}

table prompt(place: Target) -> Str {
  :item(_)                => "Swap"
  :paper or :miniature(_) => "Put on this page"
  :new_page               => "Start a page"
  :tray                   => "Take off page"
}

fn aim() {
  thing = @load else return
  places = session.open_sheet.slots.map(slot => Target.item(slot.id)) + [Target.paper, Target.tray]
  in_strip = session.sheets.map(sheet => Target.miniature(sheet.id)) + [Target.new_page]

  // A miniature that has scrolled out of the strip still has a box, which lies under something
  // else.
  nearby = if is_pointer_in(".strip") { in_strip } else { places }
  @target = nearby.first_where(
    place => is_pointer_in(selector(place)) and outcome(thing, place) is not none
  )
}

fn selector(place: Target) -> Text {
  match place {
    :item(id) => "#item-{id}"
    :paper => "#paper"
    :miniature(page_id) => "#miniature-{page_id}"
    :new_page => ".new-page"
    :tray => ".tray"
  }
}

fn is_pointer_in(element: Str) -> Bool {
  box = page.rect(element) else return false
  box.x <= @drag.pointer.x <= box.x + box.width and box.y <= @drag.pointer.y <= box.y + box.height
}

fn put_down() {
  aim()
  (some(thing), some(place)) = (@load.take(), @target.take()) else return
  result = outcome(thing, place) else return
  match result {
    :change(change) => session.apply(change)
    :write_caption(to) => dialogs.open(:new_caption(to))
  }
}

fn let_go() {
  @load = none
  @target = none
}

// What's being carried, drawn at the pointer.
pub view Ghost() {
  thing = @load else return

  <div class="carried" style.left="{@drag.pointer.x}px" style.top="{@drag.pointer.y}px">
    if picture_of(thing) is some(picture) {
      <Thumbnail
        picture={picture}
        class="thumbnail"
        style.width="{min(picture.aspect() * 80.0, 140.0)}px"
      />
    } else {
      <span class="thumbnail words">"Aa"</span>
    }
    if @target is some(place) { <small>{prompt(place)}</small> }
  </div>
}

fn picture_of(thing: Load) -> Picture? {
  match thing {
    :new_caption => none
    :picture(id) => session.album.picture(id)
    :item(id) => {
      item = try session.page.layout.items.first_where(it => it.id == id)
      if item.content is :picture(picture_id) { session.album.picture(picture_id) } else { none }
    }
  }
}
