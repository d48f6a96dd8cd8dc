// The heading of something that goes to the printer, with what's still to be checked.
import ../rules/phrases { page_size_in_mm }
import ../session

pub view Summary(title: Str, children: view(), ...header) {
  live setup = session.album.setup
  live flags = session.sheets.flat_map(sheet => sheet.slots.flat_map(slot => slot.flags))
  live coarse = @flags.count(flag => flag == :coarse)
  live cramped = @flags.count(flag => flag == :cramped)
  live unfilled = @flags.count(flag => flag is :cannot_fill(_))
  live repeated = session.album.pictures.count(picture => session.album.uses(picture.id) > 1)
  live unplaced = session.album.unplaced().size

  <header ...>
    <div class="about">
      <h2>{title}</h2>
      <p class="muted">
        "{session.album.title} · {session.sheets.size.with_noun("page", "pages")} of "
        "{page_size_in_mm(@setup.size())} · {@setup.dpi} dpi"
      </p>
      <p class="tallies">
        if @coarse > 0 {
          <span class="flag">{@coarse.with_noun("coarse print", "coarse prints")}</span>
        }
        if @repeated > 0 {
          <span class="flag repeated">
            {@repeated.with_noun("repeated picture", "repeated pictures")}
          </span>
        }
        if @cramped > 0 {
          <span class="flag">{@cramped.with_noun("item doesn't fit", "items don't fit")}</span>
        }
        if @unfilled > 0 {
          <span class="flag">
            {@unfilled.with_noun("picture can't fill its page", "pictures can't fill their pages")}
          </span>
        }
        if @flags.is_empty() { <span class="badge success">"Nothing is flagged"</span> }
        if @unplaced > 0 {
          <span class="badge">{@unplaced.with_noun("unused picture", "unused pictures")}</span>
        }
      </p>
    </div>
    <div class="row screen-only">children()</div>
  </header>
}
