// A picture whose marked area can be drawn, moved and resized with a pointer.
import ../drawing/placeholder { Placeholder }
import ../rules/marking { Grip, Point, dragged, grip_at }
import ../rules/picture { Picture, max_pixels }
import ../rules/rect { Rect }

// These are in the screen's pixels.
const corner_reach = 14.0
const least_drag = 4.0

type Gesture { pointer: Int, grip: Grip, before: Picture, x: F64, y: F64, has_moved: Bool = false }

pub view Marker(picture: Picture, on.mark: Picture) {
  var gesture: Gesture? = none

  fn begin(event: PointerEvent) {
    if event.button != 0 { return }
    grip = grip_at(
      picture,
      point_of(event, picture),
      to_pixels(corner_reach, event.width, picture.width),
    )
    @gesture = Gesture { pointer: event.id, grip, before: picture, x: event.x, y: event.y }
  }

  fn follow(event: PointerEvent) {
    held = @gesture else return
    is_drag =
      held.has_moved or max((event.x - held.x).abs(), (event.y - held.y).abs()) >= least_drag
    if event.id != held.pointer or not is_drag { return }
    @gesture = Gesture { ..held, has_moved: true }
    on.mark(dragged(held.before, held.grip, point_of(event, picture)))
  }

  <div
    class="marker"
    role="img"
    aria-label="The picture and its marked area"
    style.--aspect={picture.aspect()}
    on.pointerdown={begin(event)}
    on.pointermove={follow(event)}
    on.pointerup={@gesture = none}
    on.pointercancel={if @gesture.take() is some(held) { on.mark(held.before) }}
  >
    <svg viewBox="0 0 {picture.width} {picture.height}">
      <Placeholder picture={picture}/>
      if picture.mark is some(mark) {
        <path class="shade" d="{outline(picture.bounds())}{outline(mark)}"/>
        <path class="edge" d={outline(mark)}/>
        <path
          class="corners"
          d="M{mark.x} {mark.y}h0m{mark.width} 0h0m0 {mark.height}h0m-{mark.width} 0h0"
        />
      }
    </svg>
  </div>
}

fn outline(area: Rect) -> Text {
  "M{area.x} {area.y}H{area.right()}V{area.bottom()}H{area.x}z"
}

fn point_of(event: PointerEvent, picture: Picture) -> Point {
  Point {
    x: to_pixels(event.x, event.width, picture.width),
    y: to_pixels(event.y, event.height, picture.height),
  }
}

fn to_pixels(distance: F64, drawn_size: F64, pixels: Int) -> Int {
  (distance / max(drawn_size, 1.0) * F64(pixels)).round()
    .to_int_clamped(-max_pixels, 2 * max_pixels)
}
