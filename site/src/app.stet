import icons { Icon }
import widgets/toasts
import widgets/tooltips
import ./dialogs/dialogs
import ./editor/editor { Editor }
import ./session

view Page() {
  <div class="app">
    <TopBar/>
    <main><Editor/></main>
    <dialogs.OpenDialog/>
    <toasts.ToastList/>
    <tooltips.Tooltips/>
  </div>
}

view TopBar() {
  <header>
    <h1><Icon name={icons.book_image}/><span>{session.album.title}</span></h1>
    <div class="tools">
      <button
        class="ghost icon"
        aria-label="Undo"
        data-tip="Undo"
        disabled={not session.can_undo}
        on.click={session.step_back()}
      >
        <Icon name={icons.undo_2}/>
      </button>
      <button
        class="ghost icon"
        aria-label="Redo"
        data-tip="Redo"
        disabled={not session.can_redo}
        on.click={session.step_forward()}
      >
        <Icon name={icons.redo_2}/>
      </button>
      <button id="setup" data-tip="Title, paper and resolution" on.click={dialogs.open(:setup)}>
        <Icon name={icons.settings_2}/>
        "{session.album.setup.paper.label} · {session.album.setup.dpi} dpi"
      </button>
    </div>
  </header>
}
