// The album's title, its paper, its binding and its print resolution.
import editing { Draft }
import unicode
import widgets/dialog { Dialog }
import ../rules/album { Album, Settings }
import ../rules/setup { Allowance, Bleed, Dpi, Gap, Margin, PageSize, Paper, Setup }
import ../session
import ./escape { escape_guard }

pub view EditSetup(album: Album, on.close) {
  var opened_with = album.settings()
  var title = album.title

  // This is none for a custom size.
  var paper: Paper? = if album.setup.custom_size is none { album.setup.paper } else { none }
  var margin_mm: Margin = album.setup.margin_mm
  var gap_mm: Gap = album.setup.gap_mm
  var is_bound = album.setup.is_bound
  var spine_mm: Allowance = album.setup.spine_mm
  var bleed_mm: Bleed = album.setup.bleed_mm

  // Unlike a plain var, a Draft keeps half a number through the click on Keep editing.
  var dpi = Draft<Dpi>.of(@opened_with.setup.dpi)
  var custom_size = Draft<PageSize>.of(@opened_with.setup.size())
  live new_title: Text = unicode.trim(@title)
  live chosen = chosen_setup().map(setup => Settings { title: @new_title, setup })

  live escape = escape_guard(@chosen != @opened_with, on.close: on.close())

  // Returns none while a field holds something that's refused.
  fn chosen_setup() -> Setup? {
    Setup {
      paper: @paper else @opened_with.setup.paper,
      custom_size: if @paper is none { some(try @custom_size.value()) } else { none },
      dpi: try @dpi.value(),
      margin_mm: @margin_mm,
      gap_mm: @gap_mm,
      is_bound: @is_bound,
      spine_mm: @spine_mm,
      bleed_mm: @bleed_mm,
    }
  }

  fn save() {
    if @chosen is some(chosen) and session.apply(:set_up(@opened_with, chosen)) { on.close() }
  }

  <Dialog aria-label="Album and paper" on.close={@escape.leave()}>
    <form on.submit={save()}>
      <h2>"Album and paper"</h2>
      <label>"Title" <input value={edit @title}/></label>
      <label>
        "Paper"
        <select value={edit @paper}>
          for choice in Paper.all { <option value={choice.name}>{choice.label}</option> }
          <option value="">"Custom size"</option>
        </select>
      </label>
      if @paper is none {
        <div class="pair">
          <label>
            "Page width, in mm" <input inputmode="decimal" value={edit @custom_size.width}/>
          </label>
          <label>
            "Page height, in mm" <input inputmode="decimal" value={edit @custom_size.height}/>
          </label>
          <small class={if @custom_size.value() is none { "danger" } else { "muted" }}>
            "Each is from 120 to 450 mm, with one decimal at most."
          </small>
        </div>
      }
      <label>
        "Print resolution, in dpi"
        <input aria-label="Print resolution, in dpi" inputmode="numeric" value={edit @dpi}/>
        <small>"Anything below this is flagged. Most printers ask for 300."</small>
      </label>
      <div class="pair uneven">
        <label>
          "Margin: {@margin_mm} mm"
          <input type="range" aria-label="Margin" min="5" max="30" value={edit @margin_mm}/>
        </label>
        <label>
          "Gap between pictures: {@gap_mm} mm"
          <input
            type="range"
            aria-label="Gap between pictures"
            min="0"
            max="10"
            value={edit @gap_mm}
          />
        </label>
      </div>
      <div class="pair uneven">
        <label><input type="checkbox" checked={edit @is_bound}/>"Bound as a book"</label>
        <label>
          "Spine allowance: {@spine_mm} mm"
          <input type="range" aria-label="Spine allowance" min="0" max="20" value={edit @spine_mm}/>
        </label>
        <small class="muted">"In a book, the allowance is added to the margin by the spine."</small>
      </div>
      <label>
        "Bleed: {@bleed_mm} mm"
        <input type="range" aria-label="Bleed" min="0" max="6" value={edit @bleed_mm}/>
        <small>"A picture that fills its page runs this far past each edge."</small>
      </label>
      <footer>
        <button type="button" on.click={on.close()}>"Cancel"</button>
        <button class="primary" disabled={@chosen is none or @new_title.is_empty()}>"Save"</button>
      </footer>
    </form>
  </Dialog>
}
