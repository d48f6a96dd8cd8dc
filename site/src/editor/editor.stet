// The screen on which pages are put together.
import ./stage { Stage }
import ./strip { Strip }
import ./tray { Tray }

pub view Editor() {
  <div class="editor">
    <Tray/>
    <Stage/>
    <Strip/>
  </div>
}
