// The facts about the selected item, and what can be done with it without dragging.
import icons { Icon }
import widgets/menus { Menu, MenuItem }
import ../dialogs/dialogs
import ../drawing/picture_name { PictureName }
import ../rules/phrases { explain_flag, percent, size_in_mm }
import ../rules/placement { Placement }
import ../rules/rect { in_mm }
import ../rules/sheet { Slot }
import ../session
import ./crop_sliders { CropSliders }

pub view Inspector(slot: Slot) {
  <section class="inspector" aria-label="Selected item">
    <header>
      if slot.artwork is :print(_) {
        <h2><PictureName name={slot.name()}/></h2>
      } else {
        <h2 class="words">{slot.name()}</h2>
      }
      <button class="ghost icon small" aria-label="Deselect" on.click={session.select(none)}>
        <Icon name={icons.x}/>
      </button>
    </header>
    for flag in slot.flags key flag.name() {
      <p class="danger">{explain_flag(flag, slot, session.album)}</p>
    }
    if slot.artwork is :print(placed) {
      <Facts placed={placed}/>
      <FillSwitch item_id={slot.id}/>
      <CropSliders key={slot.id} item_id={slot.id}/>
    }
    <div class="actions">
      <button class="small" on.click={dialogs.open_item(slot.id)}>
        if slot.artwork is :print(_) { "Mark area…" } else { "Edit words…" }
      </button>
      <SwapMenu item_id={slot.id}/>
      <MoveMenu item_id={slot.id}/>
      <button class="small" on.click={session.apply(:remove_item(slot.id))}>"Take off page"</button>
    </div>
  </section>
}

view Facts(placed: Placement) {
  <dl>
    <dt>"Printed size"</dt>
    <dd>{size_in_mm(placed.frame)}</dd>
    <dt>"Resolution"</dt>
    <dd>"{placed.dpi()} dpi"</dd>
    <dt>"Pixels kept"</dt>
    <dd>"{placed.crop.width} × {placed.crop.height}"</dd>
    <dt>"Cropped away"</dt>
    <dd>{percent(placed.loss())}</dd>
  </dl>
}

view FillSwitch(item_id: Int) {
  live is_alone = session.page.layout.is_one_picture()

  <label>
    <input
      type="checkbox"
      role="switch"
      disabled={not @is_alone}
      checked={session.page.should_fill}
      on.change={session.apply(:fill_page(item_id, checked))}
    />
    "Fill the page"
  </label>
  if not @is_alone {
    <p class="muted">{session.explain(:is_not_alone)}</p>
  } else if session.open_sheet.filled_page is some(filled) and filled.bleed > 0 {
    <p class="muted">"These figures count {in_mm(filled.bleed)} mm of bleed on each side."</p>
  }
}

view SwapMenu(item_id: Int) {
  live others = session.open_sheet.slots.filter(slot => slot.id != item_id)

  <Menu class="small" disabled={@others.is_empty()}>
    view label() { "Swap with…" }
    for other in @others {
      <MenuItem on.click={session.apply(:swap_items(item_id, other.id))}>
        <span class="other">{other.name()}</span>
      </MenuItem>
    }
  </Menu>
}

view MoveMenu(item_id: Int) {
  <Menu class="small">
    view label() { "Move to…" }
    for sheet in session.sheets {
      if sheet.id == session.page.id { continue }
      <MenuItem on.click={session.apply(:move_item(item_id, :page(sheet.id)))}>
        "Page {sheet.number}"
      </MenuItem>
    }
    <MenuItem on.click={session.apply(:move_item(item_id, :new_page))}>"A new page"</MenuItem>
  </Menu>
}
