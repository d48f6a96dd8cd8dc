// The sliders that move the selected picture's crop.
import ../rules/crop_position { CropPosition, Direction, Step }
import ../rules/layout { Item }
import ../rules/placement { Placement }
import ../session
import ./drags

fn slide(item: Item, direction: Direction, step: Step) {
  drags.hold(:slider, :move_crop(item.id, item.position.with_step(direction, step)))
}

pub view CropSliders(item_id: Int) {
  live sheet = drags.shown_sheet

  item = drags.shown_layout.items.first_where(it => it.id == item_id) else return
  some(:print(placed)) = @sheet.slots.first_where(slot => slot.id == item_id)?.artwork else return

  <div class="sliders" role="group" aria-label="Crop">
    for direction in Direction.all {
      <Slider item={item} placed={placed} direction={direction}/>
    }
    <button class="small" on.click={session.apply(:move_crop(item_id, CropPosition {}))}>
      "Reset crop"
    </button>
    <p role="status">
      if placed.stops_short_of(item.position) {
        "It stops here, to keep the marked area{if @sheet.filled_page is none { "" } else { " safe" }}."
      }
    </p>
  </div>
}

view Slider(item: Item, placed: Placement, direction: Direction) {
  live setting = item.position.step(direction)
  live step = @setting else placed.nearest_step(direction)

  <label>
    <span>{direction.label}</span>
    // A drag that ends on the step where it began sends no change, so the pointer is heard too.
    <input
      type="range"
      aria-label={direction.label}
      aria-valuetext={if @setting is none { "{@step}, automatic" } else { "{@step}" }}
      min="0"
      max="100"
      disabled={placed.cropped_away(direction) == 0}
      value={@step}
      on.input={slide(item, direction, value)}
      on.change={drags.release(:slider)}
      on.pointerup={drags.release(:slider)}
      on.pointercancel={drags.release(:slider)}
    />
    <small>
      if @setting is none { "Automatic" } else { "{@step}" }
    </small>
  </label>
}
