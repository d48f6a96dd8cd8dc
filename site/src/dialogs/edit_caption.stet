// Writes a new caption, or rewrites one.
import unicode
import widgets/dialog { AlertDialog }
import ../rules/layout { Caption, CaptionStyle }
import ./escape { escape_guard }

table label_of(style: CaptionStyle) -> Str {
  :title => "Title"
  :note  => "Note"
}

pub view EditCaption(caption: Caption, on.save: Caption, on.close) {
  var text = caption.text
  var style = caption.style
  live words: Text = unicode.trim(@text)
  live has_work = @text != caption.text or @style != caption.style
  live escape = escape_guard(@has_work, on.close: on.close())

  fn save() {
    if not @words.is_empty() { on.save(Caption { text: @words, style: @style }) }
  }

  <AlertDialog aria-label="Caption" on.close={@escape.leave()}>
    <form on.submit={save()}>
      <hgroup>
        <h2>"Caption"</h2>
        <p>"It gets a space of its own, and its lines break to fit."</p>
      </hgroup>
      <label>
        "Words"
        <textarea
          autofocus
          maxlength="400"
          value={edit @text}
          on.keydown.enter.prevent={save()}
        ></textarea>
      </label>
      <div class="segmented" role="group" aria-label="Style">
        for choice in CaptionStyle.all {
          <button type="button" aria-pressed={choice == @style} on.click={@style = choice}>
            {label_of(choice)}
          </button>
        }
      </div>
      <footer>
        <button type="button" on.click={on.close()}>"Cancel"</button>
        <button class="primary" disabled={@words.is_empty()}>"Save"</button>
      </footer>
    </form>
  </AlertDialog>
}
