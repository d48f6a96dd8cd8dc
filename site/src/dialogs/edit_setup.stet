// The album's title, its paper and its print resolution.
import editing { Draft }
import unicode
import widgets/dialog { Dialog }
import ../rules/album { Album, Settings }
import ../rules/setup { Dpi, Gap, Margin, Paper, Setup }
import ../session
import ./escape { escape_guard }

pub view EditSetup(album: Album, on.close) {
  var opened_with = album.settings()
  var title = album.title
  var paper = album.setup.paper
  var margin_mm: Margin = album.setup.margin_mm
  var gap_mm: Gap = album.setup.gap_mm

  // Unlike a plain var, a Draft keeps half a number through the click on Keep editing.
  var dpi = Draft<Dpi>.of(@opened_with.setup.dpi)
  live new_title: Text = unicode.trim(@title)
  live chosen = @dpi.value().map(chosen_dpi => Settings {
    title: @new_title,
    setup: Setup { paper: @paper, dpi: chosen_dpi, margin_mm: @margin_mm, gap_mm: @gap_mm },
  })

  live escape = escape_guard(@chosen != @opened_with, on.close: on.close())

  fn save() {
    if @chosen is some(chosen) and session.apply(:set_up(@opened_with, chosen)) { on.close() }
  }

  <Dialog aria-label="Album and paper" on.close={@escape.leave()}>
    <form on.submit={save()}>
      <h2>"Album and paper"</h2>
      <label>"Title" <input value={edit @title}/></label>
      <label>
        "Paper"
        <select value={edit @paper}>
          for choice in Paper.all { <option value={choice.name}>{choice.label}</option> }
        </select>
      </label>
      <label>
        "Print resolution, in dpi"
        <input aria-label="Print resolution, in dpi" inputmode="numeric" value={edit @dpi}/>
        <small>"Anything below this is flagged. Most printers ask for 300."</small>
      </label>
      <label>
        "Margin: {@margin_mm} mm"
        <input type="range" aria-label="Margin" min="5" max="30" value={edit @margin_mm}/>
      </label>
      <label>
        "Gap between pictures: {@gap_mm} mm"
        <input
          type="range"
          aria-label="Gap between pictures"
          min="0"
          max="10"
          value={edit @gap_mm}
        />
      </label>
      <footer>
        <button type="button" on.click={on.close()}>"Cancel"</button>
        <button class="primary" disabled={@chosen is none or @new_title.is_empty()}>"Save"</button>
      </footer>
    </form>
  </Dialog>
}
