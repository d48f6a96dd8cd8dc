// The album that's open, where the person is in it, and their history.
import storage
import extra/undo
import widgets/toasts
import ./rules/album { Album, read_album }
import ./rules/changes { Change, Refusal, changed }
import ./rules/layout { max_items }
import ./rules/sample { sample }
import ./rules/sheet

// Undo goes back to the page that was open, so that it can be seen to work.
type Snapshot { album: Album, page_id: Int }

var history = undo.History<Snapshot>.new(max_steps: 200)
var open_page_id: Int? = none
var selected_id: Int? = none

// This area outlasts a browser that's killed.
live saved = storage.slot(
  "album",
  sample,
  from_text: read_album,
  area: :unsent,
  on.outside_change: @history.clear(),
)

// Earlier versions kept the album here. It's only read, and only counts until the first save.
live earlier = storage.slot("album", sample, from_text: read_album, area: :local)
live has_saved = @saved.found is not none or @saved.is_unreadable

pub live album = if @has_saved { @saved.value } else { @earlier.value }
pub live is_unreadable = if @has_saved { @saved.is_unreadable } else { @earlier.is_unreadable }
pub live sheets = sheet.sheets(@album)
pub live page_index = @album.pages.find_where(page => page.id == @open_page_id) else 0
pub live page = @album.pages[@page_index]
pub live open_sheet = @sheets[@page_index]
pub live selected = @open_sheet.slots.first_where(slot => slot.id == @selected_id)
pub live can_undo = @history.can_undo()
pub live can_redo = @history.can_redo()

// Wherever the album came from, be it a change, undo, a file or another tab.
tested claim @album.is_sound()

pub fn open_page(id: Int) { @open_page_id = id }

pub fn select(item_id: Int?) { @selected_id = item_id }

pub fn turn_to(index: Int) {
  open_page(@album.pages[index.clamp(0, @album.pages.size - 1)].id)
}

// Returns false, and says why, if the change is refused.
pub fn apply(change: Change) -> ignorable Bool {
  next = changed(@album, change) catch refusal {
    toasts.show(explain(refusal), kind: :warning)
    return false
  }

  if not replace_album(next) { return false }
  if change is :add_page | :add_item(_, :new_page) { turn_to(@album.pages.size - 1) }
  true
}

// Returns false, and says why, if this tab was behind or the album can't be saved.
pub fn replace_album(next: Album) -> ignorable Bool {
  if catch_up() { return false }
  if next == @album { return true }
  (index, page_id, before) = (@page_index, @page.id, snapshot())
  if not save(next) { return false }
  @history.record(before)
  turn_to(next.page_index(page_id) else index)
  true
}

// Returns false, and says why, if the album couldn't be opened again, as when its ids have run out.
fn save(next: Album) -> Bool {
  if not next.is_sound() {
    toasts.show("That would make the album unreadable, so it wasn't done.", kind: :warning)
    return false
  }

  store(next)
  true
}

fn store(next: Album) {
  proved require next.is_sound()

  @saved.set(next)
}

// A tab that was frozen may have missed another's saves, and mustn't write over them. Returns true,
// and says so, if it had.
fn catch_up() -> Bool {
  shown = copy @album
  @saved.read_again()
  if @album == shown { return false }
  toasts.show(explain(:is_gone), kind: :warning)
  true
}

pub fn explain(refusal: Refusal) -> Text {
  match refusal {
    :page_is_full => "That page is full. A page holds up to {max_items} pictures and captions."
    :name_is_taken(name) => "There's already a picture called “{name}”."
    :is_not_alone => "Only a picture that's alone on its page can fill it."
    :is_gone => "The album has changed meanwhile, so that wasn't done."
    :is_stale =>
      "That has been changed in another tab, so this wasn't done. Cancel, and open it again."
  }
}

pub fn step_back() {
  if catch_up() { return }
  var now = snapshot()
  if @history.undo(edit now) { restore(now) }
}

pub fn step_forward() {
  if catch_up() { return }
  var now = snapshot()
  if @history.redo(edit now) { restore(now) }
}

fn snapshot() -> Snapshot { Snapshot { album: @album, page_id: @page.id } }

fn restore(past: Snapshot) {
  if save(past.album) { open_page(past.page_id) }
}
