// A divider or a slider that's being held, and the open page as it's drawn meanwhile. The album,
// and so the strip, the offers and the figures, only follow once it's let go.
import ../rules/album { Page }
import ../rules/changes { Change }
import ../rules/layout { Layout }
import ../rules/sheet { sheet }
import ../session

pub type Control = divider | slider

// The change that each control will make, as one step. With two fingers, both can be held at once.
var held = Map<Control, Change>()

pub live shown_layout = with_held_changes(session.page.layout)

pub live shown_sheet =
  sheet(session.album, Page { ..session.page, layout: @shown_layout }, session.page_index + 1)

fn with_held_changes(take layout: Layout) -> Layout {
  if @held.get(:divider) is some(:arrange(_, moved)) and moved.items == layout.items {
    layout = moved
  }

  if @held.get(:slider) is some(:move_crop(id, position))
      and layout.items.find_where(item => item.id == id) is some(index) {
    layout.items[index].position = position
  }

  layout
}

pub fn hold(control: Control, change: Change) { @held[control] = change }

pub fn release(control: Control) {
  if @held.swap_remove(control) is some(change) { session.apply(change) }
}

pub fn cancel(control: Control) { _ = @held.swap_remove(control) }
