// The screen on which pages are put together.
import ../session
import ./carrying
import ./checks { Checks }
import ./drags
import ./inspector { Inspector }
import ./offers { Offers }
import ./stage { Stage }
import ./strip { Strip }
import ./tray { Tray }

pub view Editor() {
  // A control that's removed or disabled while it's held is never released. Any of them may be once
  // this screen has been left or the page has changed, and a slider may be with the selection.
  task cancel_drags {
    restart on session.page

    for control in drags.Control.all { drags.cancel(control) }
  }

  task cancel_slider {
    restart on session.selected

    drags.cancel(:slider)
  }

  <div class="editor" on.touchmove={if carrying.load is not none { event.prevent_default() }}>
    <Tray/>
    <Stage/>
    <Strip/>
    <aside tabindex="-1">
      <Offers/>
      if session.selected is some(slot) { <Inspector slot={slot}/> } else { <Checks/> }
    </aside>
    <carrying.Ghost/>
  </div>
}
