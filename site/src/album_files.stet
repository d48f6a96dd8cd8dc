// Starting another album, saving a copy of this one, and opening a copy.
import icons { Icon }
import json
import uploads { FileButton }
import widgets/dialog
import widgets/toasts
import ./dialogs/dialogs
import ./downloads { download }
import ./rules/album { Album, read_album }
import ./rules/sample { sample }
import ./session

// Undo brings a replaced album back, but not after a reload, so this asks if there's work to lose.
fn may_replace() -> Bool {
  if session.album == sample or session.album == Album() { return true }
  await dialog.confirm(
    "Replace “{session.album.title}”?",
    detail: "This browser keeps one album at a time. To come back to this one, save a copy first.",
    accept: "Replace",
    is_destructive: true,
  )
}

action start_album() {
  skip if running

  if not await may_replace() { return }
  if session.replace_album(Album()) { dialogs.open(:add_pictures) }
}

action open_copy(file: File) {
  skip if running

  text = await Files.read_text(file) else ""
  album = read_album(text) else {
    toasts.show("That file isn't a saved album, or it's damaged.", kind: :error)
    return
  }

  if await may_replace() { session.replace_album(album) }
}

pub view AlbumButtons() {
  <button
    class="ghost icon"
    aria-label="Save a copy"
    data-tip="Save a copy"
    on.click={download(".album.json", json.encode(session.album))}
  >
    <Icon name={icons.download}/>
  </button>
  <FileButton
    class="ghost icon"
    aria-label="Open a copy"
    data-tip="Open a copy"
    accept=".json"
    multiple={false}
    on.files={for file in value { open_copy(file) }}
  >
    <Icon name={icons.folder_open}/>
  </FileButton>
  <button on.click={start_album()}>"New album"</button>
}
