import icons { Icon }
import widgets/dialog
import widgets/tabs
import widgets/toasts
import widgets/tooltips
import ./album_files { AlbumButtons }
import ./dialogs/dialogs
import ./editor/editor { Editor }
import ./editor/keys
import ./output/crops { CropList }
import ./output/proofs { Proofs }
import ./rules/phrases { paper_name }
import ./session

// Nothing goes around `store`, which only takes an album that can be opened again.
claim never uses Storage.set except [session.store]

table Screen | label: Str {
  arrange    | "Arrange"
  proofs     | "Proofs"
  crop_list  | "Crop list"
}

var screen = Screen.arrange

// The selection is dropped, so that Delete can't remove something that's out of sight.
fn show(chosen: Screen) {
  @screen = chosen
  session.select(none)
}

// Otherwise the browser would open the file in the page's place.
fn catch_stray_files(event: TextEvent) {
  if event.files.is_empty() { return }
  toasts.show("To list photo files, press Add pictures, and drop them on the list there.")
}

view Page() {
  <div class="app" on.keydown={keys.press(event)} on.drop={catch_stray_files(event)}>
    <TopBar/>
    if session.is_unreadable {
      <p class="alert warning">
        "The album that this browser saved can't be read, so here is the sample."
      </p>
    }
    <main>
      <tabs.Panel id="screens" class="screen">
        match @screen {
          :arrange => <Editor/>
          :proofs => <Proofs/>
          :crop_list => <CropList/>
        }
      </tabs.Panel>
    </main>
    <dialogs.OpenDialog/>
    <dialog.ConfirmDialog/>
    <toasts.ToastList/>
    <tooltips.Tooltips/>
  </div>
}

view TopBar() {
  <header class="screen-only">
    <h1><Icon name={icons.book_image}/><span>{session.album.title}</span></h1>
    <tabs.Tabs
      id="screens"
      class="screens"
      aria-label="Screens"
      items={Screen.all}
      selected={@screen}
      on.select={show(value)}
    >
      view label(tab) { {tab.label} }
    </tabs.Tabs>
    <div class="tools">
      <button
        class="ghost icon"
        aria-label="Undo"
        data-tip="Undo"
        disabled={not session.can_undo}
        on.click={session.step_back()}
      >
        <Icon name={icons.undo_2}/>
      </button>
      <button
        class="ghost icon"
        aria-label="Redo"
        data-tip="Redo"
        disabled={not session.can_redo}
        on.click={session.step_forward()}
      >
        <Icon name={icons.redo_2}/>
      </button>
      <AlbumButtons/>
      <button id="setup" data-tip="Title, paper and resolution" on.click={dialogs.open(:setup)}>
        <Icon name={icons.settings_2}/>
        <span>
          <span class="wide-only">"{paper_name(session.album.setup)} · "</span>
          "{session.album.setup.dpi} dpi"
        </span>
      </button>
    </div>
  </header>
}
