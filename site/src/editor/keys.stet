// The keyboard's shortcuts.
import icons { Icon }
import widgets/menus { Popover }
import widgets/shortcuts { Command }
import ../session

type Shortcut = undo | redo | previous_page | next_page | take_off

live commands = [
  Command { id: Shortcut.undo, label: "Undo", keys: "mod+z" },
  Command { id: Shortcut.redo, label: "Redo", keys: "mod+shift+z" },
  Command { id: Shortcut.previous_page, label: "Previous page", keys: "[" },
  Command { id: Shortcut.next_page, label: "Next page", keys: "]" },
  Command { id: Shortcut.take_off, label: "Take the selected item off", keys: "delete" },
]

// A Mac's Delete key is Backspace to the browser.
live aliases = [Command { id: Shortcut.take_off, label: "", keys: "backspace" }]

var listener = shortcuts.Listener()

pub fn press(event: KeyEvent) {
  pressed = @listener.press(event, @commands[..] + @aliases) else return
  match pressed {
    :undo => session.step_back()
    :redo => session.step_forward()
    :previous_page => session.turn_to(session.page_index - 1)
    :next_page => session.turn_to(session.page_index + 1)
    :take_off => if session.selected is some(slot) { session.apply(:remove_item(slot.id)) }
  }
}

pub view KeysButton() {
  <Popover
    class="ghost icon small wide-only"
    aria-label="Shortcuts"
    data-tip="Shortcuts"
    popup_label="Shortcuts"
  >
    view label() { <Icon name={icons.keyboard}/> }
    <shortcuts.Sheet commands={@commands}/>
  </Popover>
}
