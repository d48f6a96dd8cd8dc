// The album's title, its paper and its print resolution.
import unicode
import widgets/dialog { Dialog }
import ../rules/album { Album, Settings }
import ../rules/setup { Dpi, Gap, Margin, Paper, Setup }
import ../session

pub view EditSetup(album: Album, on.close) {
  var opened_with = album.settings()
  var title = album.title
  var paper = album.setup.paper
  var dpi: Dpi? = album.setup.dpi
  var margin_mm: Margin = album.setup.margin_mm
  var gap_mm: Gap = album.setup.gap_mm
  live new_title: Text = unicode.trim(@title)

  fn save() {
    chosen_dpi = @dpi else return
    setup = Setup { paper: @paper, dpi: chosen_dpi, margin_mm: @margin_mm, gap_mm: @gap_mm }
    chosen = Settings { title: @new_title, setup }
    if session.apply(:set_up(@opened_with, chosen)) { on.close() }
  }

  <Dialog aria-label="Album and paper" on.close={on.close()}>
    <form on.submit={save()}>
      <h2>"Album and paper"</h2>
      <label>"Title" <input value={edit @title}/></label>
      <label>
        "Paper"
        <select value={edit @paper}>
          for choice in Paper.all { <option value={choice.name}>{choice.label}</option> }
        </select>
      </label>
      <label>
        "Print resolution, in dpi"
        <input aria-label="Print resolution, in dpi" inputmode="numeric" value={edit @dpi}/>
        <small>"Anything below this is flagged. Most printers ask for 300."</small>
      </label>
      <label>
        "Margin: {@margin_mm} mm"
        <input type="range" aria-label="Margin" min="5" max="30" value={edit @margin_mm}/>
      </label>
      <label>
        "Gap between pictures: {@gap_mm} mm"
        <input
          type="range"
          aria-label="Gap between pictures"
          min="0"
          max="10"
          value={edit @gap_mm}
        />
      </label>
      <footer>
        <button type="button" on.click={on.close()}>"Cancel"</button>
        <button class="primary" disabled={@dpi is none or @new_title.is_empty()}>"Save"</button>
      </footer>
    </form>
  </Dialog>
}
