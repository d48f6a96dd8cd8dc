// The screen on which pages are put together.
import ../session
import ./carrying
import ./checks { Checks }
import ./inspector { Inspector }
import ./offers { Offers }
import ./stage { Stage }
import ./strip { Strip }
import ./tray { Tray }

pub view Editor() {
  <div class="editor" on.touchmove={if carrying.load is not none { event.prevent_default() }}>
    <Tray/>
    <Stage/>
    <Strip/>
    <aside tabindex="-1">
      <Offers/>
      if session.selected is some(slot) { <Inspector slot={slot}/> } else { <Checks/> }
    </aside>
    <carrying.Ghost/>
  </div>
}
