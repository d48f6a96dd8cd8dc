// Lists new pictures by name and size.
import browser
import icons { Icon }
import uploads { DropZone, FileButton }
import widgets/dialog { AlertDialog }
import widgets/toasts
import ../drawing/placeholder { Thumbnail }
import ../rules/listing { Listing, line_for, read_listing }
import ../session
import ./escape { escape_guard }

const most_previews = 12
const most_problems = 3

pub view AddPictures(on.close) {
  var text = ""
  live listing = read_listing(@text, session.album)
  live is_ready = @listing.problems.is_empty() and not @listing.pictures.is_empty()
  live has_work = not @text.is_blank() or list_files.running
  live escape = escape_guard(@has_work, on.close: on.close())

  action list_files(files: List<File>) {
    queue if running

    for file in files {
      line = await describe(file) else continue
      @text = if @text.is_blank() { line } else { "{@text.trim()}\n{line}" }
    }
  }

  <AlertDialog aria-label="Add pictures" class="listing" on.close={@escape.leave()}>
    <form
      on.submit={if @is_ready and session.apply(:add_pictures(@listing.pictures)) { on.close() }}
    >
      <h2>"Add pictures"</h2>
      <DropZone class="source" on.files={list_files(value)}>
        <label>
          "One to a line: a name, then its width and height in pixels"
          <textarea
            autofocus
            spellcheck="false"
            placeholder="Beach day 4032 x 3024\nBirthday cake 3024 x 4032"
            value={edit @text}
          ></textarea>
        </label>
        <div class="row">
          <FileButton class="small" accept="image/*" on.files={list_files(value)}>
            <Icon name={icons.folder_open}/>
            "List photo files…"
          </FileButton>
          <small class="muted">"Only their names and sizes are kept."</small>
        </div>
      </DropZone>
      <Findings listing={@listing}/>
      <footer>
        <button type="button" on.click={on.close()}>"Cancel"</button>
        <button class="primary" disabled={not @is_ready or list_files.running}>
          "Add {@listing.pictures.size.with_noun("picture", "pictures")}"
        </button>
      </footer>
    </form>
  </AlertDialog>
}

view Findings(listing: Listing) {
  <div class="previews">
    for index, picture in listing.pictures key index {
      if index < most_previews { <Thumbnail picture={picture} class="preview"/> }
    }
  </div>
  <div role="status">
    for index, problem in listing.problems key index {
      if index < most_problems { <p class="danger">{problem}</p> }
    }
  </div>
}

// A photo's line for the list. The browser turns it upright before measuring it.
fn describe(file: File) -> Text? {
  name = Files.name(file)
  bitmap = await window.create_image_bitmap(file) catch _ {
    toasts.show("This browser can't read {name}. Type its size instead.", kind: :warning)
    return none
  }

  line = line_for(name, bitmap.width, bitmap.height)
  bitmap.close()
  line
}
