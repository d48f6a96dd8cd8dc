// The arrangements that the planner offers for the open page.
import ../drawing/paper { SheetDrawing }
import ../rules/album { Page }
import ../rules/layout { Layout }
import ../rules/phrases { percent }
import ../rules/planner
import ../rules/sheet { sheet }
import ../session

pub view Offers() {
  live brief = session.album.brief(session.page.layout.items)
  live offers = planner.offers(@brief)
  live size = session.album.setup.size()

  <section aria-label="Arrangements">
    <h2>"Arrangements"</h2>
    <p class="muted">
      if @offers.is_empty() {
        "Put something on this page, and the planner will offer ways to arrange it."
      } else if session.page.should_fill {
        "This picture is set to fill the page. Picking an arrangement ends that."
      } else if session.page.is_by_hand {
        "Yours is kept until you add or remove something. "
        <button class="link" on.click={session.apply(:replan(session.page.id))}>
          "Let the planner choose"
        </button>
      } else {
        "These crop little and give favorites more room. The best comes first."
      }
    </p>
    <div class="offers" class.tall={@size.height >= @size.width}>
      for index, layout in @offers key index { <Offer layout={layout} number={index + 1}/> }
    </div>
  </section>
}

view Offer(layout: Layout, number: Int) {
  live preview = sheet(
    session.album,
    Page { ..session.page, layout, should_fill: false },
    session.page_index + 1,
  )
  live coarse = @preview.slots.count(slot => slot.flags.has(:coarse))

  <button
    class="plain offer"
    aria-pressed={layout == session.page.layout and not session.page.should_fill}
    on.click={session.apply(:arrange(session.page.id, layout))}
  >
    <span class="sr-only">"Arrangement {number}: "</span>
    <SheetDrawing sheet={@preview}/>
    <small>"Worst crop: {percent(@preview.worst_loss())}"</small>
    if @coarse > 0 { <span class="flag">"{@coarse} coarse"</span> }
  </button>
}
