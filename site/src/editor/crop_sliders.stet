// The sliders that move the selected picture's crop.
import ../rules/crop_position { CropPosition, Direction, Step }
import ../rules/layout { Item, Layout }
import ../rules/placement { Placement }
import ../rules/sheet { Sheet }
import ../session

// The item while a slider is held. It only joins the album, as one step, when that's let go.
var draft: Item? = none

// A slider that's removed or disabled while it's held is never released.
task forget_draft {
  restart on session.page, session.selected

  @draft = none
}

pub fn with_draft(take layout: Layout) -> Layout {
  if @draft is some(draft) and layout.items.find_where(item => item.id == draft.id) is some(index) {
    layout.items[index].position = draft.position
  }

  layout
}

fn slide(item: Item, direction: Direction, step: Step) {
  @draft = Item { ..item, position: item.position.with_step(direction, step) }
}

fn release() {
  if @draft.take() is some(draft) { session.apply(:move_crop(draft.id, draft.position)) }
}

// `sheet` is the open page as it's drawn, which follows a slider that's held.
pub view CropSliders(item_id: Int, sheet: Sheet) {
  item = with_draft(session.page.layout).items.first_where(it => it.id == item_id) else return
  some(:print(placed)) = sheet.slots.first_where(slot => slot.id == item_id)?.artwork else return

  <div class="sliders" role="group" aria-label="Crop">
    for direction in Direction.all {
      <Slider item={item} placed={placed} direction={direction}/>
    }
    <button class="small" on.click={session.apply(:move_crop(item_id, CropPosition {}))}>
      "Reset crop"
    </button>
    <p role="status">
      if placed.stops_short_of(item.position) {
        "It stops here, to keep the marked area{if sheet.filled_page is none { "" } else { " safe" }}."
      }
    </p>
  </div>
}

view Slider(item: Item, placed: Placement, direction: Direction) {
  live setting = item.position.step(direction)
  live step = @setting else placed.nearest_step(direction)

  <label>
    <span>{direction.label}</span>
    // A drag that ends on the step where it began sends no change, so the pointer is heard too.
    <input
      type="range"
      aria-label={direction.label}
      aria-valuetext={if @setting is none { "{@step}, automatic" } else { "{@step}" }}
      min="0"
      max="100"
      disabled={placed.cropped_away(direction) == 0}
      value={@step}
      on.input={slide(item, direction, value)}
      on.change={release()}
      on.pointerup={release()}
      on.pointercancel={release()}
    />
    <small>
      if @setting is none { "Automatic" } else { "{@step}" }
    </small>
  </label>
}
