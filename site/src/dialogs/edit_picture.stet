// Marks the part of a picture that matters, and corrects its name or size.
import editing { Draft }
import unicode
import widgets/dialog { AlertDialog }
import ../drawing/paper { Cropped }
import ../drawing/picture_name { PictureName }
import ../rules/picture { Picture, Pixels }
import ../rules/placement { place }
import ../rules/rect { Rect, millimeter }
import ../session
import ./escape { escape_guard }
import ./marker { Marker }

// Any four numbers, which may not make a rectangle inside the picture.
data Area { x: Int, y: Int, width: Int, height: Int }

fn marked_area(picture: Picture) -> Area? {
  Rect { x, y, width, height } = try picture.mark
  Area { x, y, width, height }
}

pub view EditPicture(picture: Picture, on.close) {
  var opened_with = picture
  var name = picture.name

  // Unlike a plain var, a Draft keeps half a number through the click on Keep editing.
  var width = Draft<Pixels>.of(@opened_with.width)
  var height = Draft<Pixels>.of(@opened_with.height)
  var typed_mark = Draft<Area?>.of(marked_area(@opened_with))

  // This keeps the size at which it was marked, so that a half-typed size can't coarsen the mark.
  var marked = picture
  live draft =
    @marked.resized(@width.value() else @marked.width, @height.value() else @marked.height)

  // A name that's left alone stays as it is, even if its file's name has a space at one end.
  live new_name: Text = if @name == @opened_with.name { @name } else { unicode.trim(@name) }
  live has_numbers = @width.value() is not none
    and @height.value() is not none
    and (@draft.mark is none or @typed_mark.value() is not none)
  live is_ready = not @new_name.is_empty() and @has_numbers
  live has_work = Picture { ..@draft, name: @name } != @opened_with
    or not @has_numbers
    or @typed_mark.value() != marked_area(@draft)
  live escape = escape_guard(@has_work, on.close: on.close())

  // The dialog has no say in the star, so that follows another tab.
  live seen = Picture { ..@opened_with, is_favorite: picture.is_favorite }

  fn mark(next: Picture) {
    @marked = next
    @typed_mark.set(marked_area(@draft))
  }

  task follow_size {
    restart on @draft.width, @draft.height

    @typed_mark.set(marked_area(@draft))
  }

  // A typed area counts once its field is left, unless it's Escape's question that took the focus.
  fn mark_as_typed() {
    if @escape.is_asking { return }
    area = @typed_mark.value() else return
    if area == marked_area(@draft) { return }
    mark(@draft.with_mark(area.x, area.y, area.width, area.height))
  }

  fn save() {
    mark_as_typed()
    edited = Picture { ..@draft, name: @new_name, is_favorite: picture.is_favorite }
    if @is_ready and session.apply(:update_picture(@seen, edited)) { on.close() }
  }

  <AlertDialog aria-label="Mark what matters" class="picture" on.close={@escape.leave()}>
    <form on.submit={save()}>
      <hgroup>
        <h2 tabindex="-1" autofocus>"Mark what matters"</h2>
        <p><strong><PictureName name={@opened_with.name}/></strong></p>
        <p>"Drag over the place where your photo's subject is. No crop will cut into it."</p>
      </hgroup>
      <div class="body">
        <div class="easel"><Marker picture={@draft} on.mark={mark(value)}/></div>
        <div class="fields">
          <label class="both">"Name" <input value={edit @name}/></label>
          <label>"Pixels wide" <input inputmode="numeric" value={edit @width}/></label>
          <label>"Pixels high" <input inputmode="numeric" value={edit @height}/></label>
          <h3 class="both">"Marked area"</h3>
          <MarkFields
            picture={@draft}
            typed={edit @typed_mark}
            on.leave={mark_as_typed()}
            on.mark={mark(value)}
          />
          <h3 class="both">"In a tall, a square and a wide space"</h3>
          <CropPreviews picture={@draft}/>
        </div>
      </div>
      <footer>
        <button
          type="button"
          class="ghost danger"
          on.click={if session.apply(:remove_picture(@seen)) { on.close() }}
        >
          "Remove from album"
        </button>
        <button type="button" on.click={on.close()}>"Cancel"</button>
        <button class="primary" disabled={not @is_ready}>"Save"</button>
      </footer>
    </form>
  </AlertDialog>
}

view MarkFields(picture: Picture, edit typed: Draft<Area?>, on.leave, on.mark: Picture) {
  if picture.mark is not none {
    <NumberField label="Left" number={edit @typed.x} on.leave={on.leave()}/>
    <NumberField label="Top" number={edit @typed.y} on.leave={on.leave()}/>
    <NumberField label="Width" number={edit @typed.width} on.leave={on.leave()}/>
    <NumberField label="Height" number={edit @typed.height} on.leave={on.leave()}/>
  } else {
    <p class="both muted">"Nothing is marked yet, so crops keep the middle."</p>
  }
  <button
    type="button"
    class="small"
    on.click={on.mark(picture.with_mark(0, 0, picture.width, picture.height))}
  >
    "Mark all of it"
  </button>
  <button
    type="button"
    class="small"
    disabled={picture.mark is none}
    on.click={on.mark(Picture { ..picture, mark: none })}
  >
    "Clear mark"
  </button>
}

// No change event comes for what was typed before the focus went away and came back.
view NumberField(label: Str, edit number: Draft<Int>, on.leave) {
  <label>
    {label} <input
      inputmode="numeric"
      value={edit @number}
      on.change={on.leave()}
      on.blur={on.leave()}
    />
  </label>
}

view CropPreviews(picture: Picture) {
  <div class="both crops" aria-hidden="true">
    for width in [36, 60, 120] {
      cell = Rect { x: 0, y: 0, width: width * millimeter, height: 60 * millimeter }
      <svg viewBox="0 0 {width} 60" style.flex-grow={width}>
        <Cropped placement={place(picture, cell)} shows_mark={false}/>
      </svg>
    }
  </div>
}
