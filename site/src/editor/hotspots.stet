// A button over each item of the open page.
import ../drawing/overlay { Over }
import ../rules/sheet { Sheet }
import ../session

pub view Hotspots(sheet: Sheet) {
  for slot in sheet.slots {
    is_selected = session.selected?.id == slot.id
    <Over area={slot.extent()} paper={sheet.paper}>
      <button
        class="plain hotspot"
        id="item-{slot.id}"
        aria-label="{slot.label}: {slot.name()}"
        aria-pressed={is_selected}
        on.click={session.select(if is_selected { none } else { slot.id })}
      ></button>
    </Over>
  }
}
