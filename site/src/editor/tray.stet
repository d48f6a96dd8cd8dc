// The list of the album's pictures.
import icons { Icon }
import ../dialogs/dialogs
import ../drawing/picture_name { PictureName }
import ../drawing/placeholder { Thumbnail }
import ../rules/picture { Picture }
import ../session
import ./carrying

pub view Tray() {
  live unplaced = session.album.unplaced().size

  <section class="tray" class.drop-target={carrying.target is some(:tray)} aria-label="Pictures">
    <header>
      <h2>"Pictures " <small class="muted">{session.album.pictures.size}</small></h2>
      <button class="primary small" on.click={dialogs.open(:add_pictures)}>
        <Icon name={icons.image_plus}/>
        "Add pictures"
      </button>
    </header>
    if session.album.pictures.is_empty() {
      <p class="muted">
        "Begin by listing your pictures, each with its name and its size in pixels."
      </p>
    } else {
      <p class="muted">"Click a picture to mark what matters in it."</p>
    }
    <ul tabindex="-1">
      for picture in session.album.pictures { <Card picture={picture}/> }
    </ul>
    if @unplaced > 0 {
      <footer>
        <button on.click={place_the_rest()}>
          <Icon name={icons.wand_sparkles}/>
          "Make pages for {@unplaced.with_noun("unused picture", "unused pictures")}"
        </button>
      </footer>
    }
  </section>
}

fn place_the_rest() {
  first = session.album.unplaced().first() else return
  if not session.apply(:place_the_rest) { return }
  session.turn_to(session.album.pages_with(first.id)[0] - 1)
}

fn toggle_star(picture: Picture) {
  toggled = Picture { ..picture, is_favorite: not picture.is_favorite }
  session.apply(:update_picture(picture, toggled))
}

view Card(picture: Picture) {
  live pages = session.album.pages_with(picture.id)

  <li class="picture-card">
    <button
      class="plain well"
      aria-label="Mark or edit {picture.name}"
      on.pointerdown={carrying.press(:picture(picture.id), event)}
      on.click={if carrying.is_plain_click(event) { dialogs.open(:picture(picture.id)) }}
    >
      <Thumbnail
        picture={picture}
        class="thumbnail"
        style.width="{min(picture.aspect() * 70.0, 100.0)}%"
      />
    </button>
    <button
      class="plain corner star"
      aria-label="Favorite: {picture.name}"
      aria-pressed={picture.is_favorite}
      data-tip="A favorite gets more room"
      on.click={toggle_star(picture)}
    >
      <Icon name={icons.star}/>
    </button>
    <button
      class="plain corner put"
      aria-label="Put {picture.name} on this page"
      data-tip="Put on this page"
      on.click={session.apply(:add_item(:picture(picture.id), :page(session.page.id)))}
    >
      <Icon name={icons.plus}/>
    </button>
    <strong><PictureName name={picture.name}/></strong>
    <small>
      <span class="pixels">"{picture.width} × {picture.height}"</span>
      <span class="uses" class.unused={@pages.is_empty()} class.repeated={@pages.size > 1}>
        if @pages.is_empty() {
          "unused"
        } else {
          "p. {@pages.map(number => "{number}").join(", ")}"
        }
      </span>
    </small>
  </li>
}
