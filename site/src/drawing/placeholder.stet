// The drawing that stands in for a picture. It's drawn in the picture's own pixels, with its
// subject in the marked area, so a viewBox that equals a crop shows just what that crop keeps.
import ../rules/picture { Picture }
import ../rules/rect { Rect }
import ./motif { Motif, Terrain }
import ./subjects { Figure, least_width }

// The whole picture.
pub view Thumbnail(picture: Picture, ...svg) {
  <svg viewBox="0 0 {picture.width} {picture.height}" aria-hidden="true" ...>
    <Placeholder picture={picture}/>
  </svg>
}

pub view Placeholder(picture: Picture) {
  live motif = Motif(picture.name)
  live stage = picture.mark else usual_stage(picture)
  live scale = min(F64(@stage.height) / 100.0, F64(@stage.width) / least_width(@motif.subject))
  live horizon = F64(@stage.bottom()) - 0.42 * F64(@stage.height)

  <g class="scene-{@motif.scene.name}" class.afloat={@motif.subject == :boat}>
    <Sky picture={picture} horizon={@horizon} variety={@motif.variety}/>
    <g transform="translate(0 {@horizon}) scale({F64(picture.width) / 100.0} {F64(picture.height) / 100.0})">
      <Land terrain={@motif.scene.terrain} depth={20.0 * F64(@stage.height) / F64(picture.height)}/>
    </g>
    <g
      class="figure"
      transform="translate({@stage.x + @stage.width / 2} {@stage.bottom()}) scale({@scale})"
    >
      <Figure subject={@motif.subject} width={F64(@stage.width) / @scale} variety={@motif.variety}/>
    </g>
  </g>
}

// Where the subject stands until an area has been marked.
fn usual_stage(picture: Picture) -> Rect {
  middle = picture.bounds().centered(picture.width.ceil_div(3), (picture.height * 2).ceil_div(5))
  Rect { ..middle, y: picture.height * 9 / 20 }
}

view Sky(picture: Picture, horizon: F64, variety: Int) {
  live unit = F64(min(picture.width, picture.height)) / 100.0
  live sun_x = F64(picture.width) * [0.16, 0.82, 0.28, 0.72][variety % 4]

  <rect class="sky" width={picture.width} height={picture.height}/>
  <g class="sun" transform="translate({@sun_x} {horizon * 0.4}) scale({@unit})">
    <circle r="34" opacity="0.12"/>
    <circle r="19" opacity="0.2"/>
    <circle r="9"/>
  </g>
  <path
    class="cloud"
    transform="translate({F64(picture.width) - @sun_x} {horizon * 0.34}) scale({@unit})"
    d="M-14 0a4 4 0 0 1 1 -8a7 7 0 0 1 13 -3a6 6 0 0 1 9 3a4 4 0 0 1 2 8z"
  />
}

// The land is 100 wide, and its horizon is at 0. The foreground begins at `depth`.
view Land(terrain: Terrain, depth: F64) {
  match terrain {
    :sea => <path class="far" d="M0 1V-6Q8 -11 16 -5T34 1zM70 1Q82 -8 90 -5T100 -4V1z"/>
    :hills => <path class="far" d="M0 1V-10Q18 -24 40 -9Q52 -3 66 -11T100 -8V1z"/>
    :peaks => {
      <path class="far" d="M0 1V-12L16 -30L32 -12L52 -38L72 -11L86 -24L100 -9V1z"/>
      <path
        class="detail"
        d="M52 -38L58 -30L54 -31L52 -28L49 -31L46 -30.2zM16 -30L21 -24.4L17 -25L14 -23L11 -24.4z"
      />
    }
    :roofs => for x in 0..100 by 20 {
      top = -16 - x * 7 % 13
      <path class="far" d="M{x} 1V{top}l9 -8l9 8V-10h2V1z"/>
      <path class="detail" d="M{x + 3} {top + 3}h4v6h-4zm8 0h4v6h-4z"/>
    }
  }
  <rect class="middle" width="100" height="100"/>
  if terrain == :sea {
    <path class="detail" d="M8 2h12v.5H8zM60 3h16v.5H60zM84 1.5h8v.4H84z"/>
  }
  <path class="near" d="M0 {depth}q25 -4 50 0t50 0V100H0z"/>
}
