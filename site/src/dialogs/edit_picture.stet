// Marks the part of a picture that matters, and corrects its name or size.
import unicode
import widgets/dialog { AlertDialog }
import ../drawing/paper { Cropped }
import ../rules/picture { Picture, Pixels }
import ../rules/placement { place }
import ../rules/rect { Rect, millimeter }
import ../session
import ./marker { Marker }

pub view EditPicture(picture: Picture, on.close) {
  var opened_with = picture
  var name = picture.name
  var width: Pixels? = picture.width
  var height: Pixels? = picture.height

  // This keeps the size at which it was marked, so that a half-typed size can't coarsen the mark.
  var marked = picture
  live draft = @marked.resized(@width else @marked.width, @height else @marked.height)
  live new_name: Text = unicode.trim(@name)
  live is_ready = not @new_name.is_empty() and @width is not none and @height is not none

  // The dialog has no say in the star, so that follows another tab.
  live seen = Picture { ..@opened_with, is_favorite: picture.is_favorite }

  fn save() {
    edited = Picture { ..@draft, name: @new_name, is_favorite: picture.is_favorite }
    if @is_ready and session.apply(:update_picture(@seen, edited)) { on.close() }
  }

  <AlertDialog aria-label="Mark what matters" class="picture" on.close={on.close()}>
    <form on.submit={save()}>
      <hgroup>
        <h2 tabindex="-1" autofocus>"Mark what matters"</h2>
        <p>"Drag over the place where your photo's subject is. No crop will cut into it."</p>
      </hgroup>
      <div class="body">
        <div class="easel"><Marker picture={@draft} on.mark={@marked = value}/></div>
        <div class="fields">
          <label class="both">"Name" <input value={edit @name}/></label>
          <label>"Pixels wide" <input inputmode="numeric" value={edit @width}/></label>
          <label>"Pixels high" <input inputmode="numeric" value={edit @height}/></label>
          <h3 class="both">"Marked area"</h3>
          <MarkFields picture={@draft} on.mark={@marked = value}/>
          <h3 class="both">"In a tall, a square and a wide space"</h3>
          <CropPreviews picture={@draft}/>
        </div>
      </div>
      <footer>
        <button
          type="button"
          class="ghost danger"
          on.click={if session.apply(:remove_picture(@seen)) { on.close() }}
        >
          "Remove from album"
        </button>
        <button type="button" on.click={on.close()}>"Cancel"</button>
        <button class="primary" disabled={not @is_ready}>"Save"</button>
      </footer>
    </form>
  </AlertDialog>
}

view MarkFields(picture: Picture, on.mark: Picture) {
  fn set(x: Int, y: Int, width: Int, height: Int) {
    on.mark(picture.with_mark(x, y, width, height))
  }

  if picture.mark is some(Rect { x, y, width, height }) {
    <NumberField label="Left" number={x} on.change={set(value, y, width, height)}/>
    <NumberField label="Top" number={y} on.change={set(x, value, width, height)}/>
    <NumberField label="Width" number={width} on.change={set(x, y, value, height)}/>
    <NumberField label="Height" number={height} on.change={set(x, y, width, value)}/>
  } else {
    <p class="both muted">"Nothing is marked yet, so crops keep the middle."</p>
  }
  <button type="button" class="small" on.click={set(0, 0, picture.width, picture.height)}>
    "Mark all of it"
  </button>
  <button
    type="button"
    class="small"
    disabled={picture.mark is none}
    on.click={on.mark(Picture { ..picture, mark: none })}
  >
    "Clear mark"
  </button>
}

view NumberField(label: Str, number: Int, on.change: Int) {
  <label>{label} <input inputmode="numeric" value={number} on.change={on.change(value)}/></label>
}

view CropPreviews(picture: Picture) {
  <div class="both crops" aria-hidden="true">
    for width in [36, 60, 120] {
      cell = Rect { x: 0, y: 0, width: width * millimeter, height: 60 * millimeter }
      <svg viewBox="0 0 {width} 60" style.flex-grow={width}>
        <Cropped placement={place(picture, cell)} shows_mark={false}/>
      </svg>
    }
  </div>
}
