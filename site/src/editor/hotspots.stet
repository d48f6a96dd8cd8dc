// A button over each item of the open page.
import ../dialogs/dialogs
import ../drawing/overlay { Over }
import ../rules/sheet { Sheet }
import ../session
import ./carrying

pub view Hotspots(sheet: Sheet) {
  for slot in sheet.slots {
    is_selected = session.selected?.id == slot.id
    <Over area={slot.extent()} size={sheet.size}>
      <button
        class="plain hotspot"
        class.lifted={carrying.load == some(:item(slot.id))}
        class.drop-target={carrying.target == some(:item(slot.id))}
        id="item-{slot.id}"
        aria-label="{slot.label}: {slot.name()}"
        aria-pressed={is_selected}
        on.pointerdown={carrying.press(:item(slot.id), event)}
        on.click={session.select(if is_selected { none } else { slot.id })}
        on.dblclick={dialogs.open_item(slot.id)}
      ></button>
    </Over>
  }
}
