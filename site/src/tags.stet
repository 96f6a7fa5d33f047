// Labels on the plain: the name of the pack that the card is about, and those of some of its dogs.
import browser
import page { Rect }
import shading { Vec2, vec2 }
import ./controls
import ./rank_name { RankName }
import ./report { DogTag, PackReport }
import ./session { Session }
import ./sim/den

var dog_tags: List<DogTag> = []
var panels: List<Rect> = []

// Dogs move on every frame, and a panel may. The tiles are asked too, since one that goes from
// under the pointer or the focus needn't say so.
pub fn refresh(session: Session) {
  tiles = document.query_selector_all(".pack .dog")
  @dog_tags = session.dog_tags(dog => tiles.get(dog)?.matches(":hover, :focus") == true)
  @panels = document.query_selector_all(".glass, .toolbar > p, .zoom > *").map(panel => {
    box = panel.get_bounding_client_rect()
    Rect { x: box.x, y: box.y, width: box.width, height: box.height }
  })
}

pub view Tags(pack: PackReport) {
  <Tag class="name-tag" at={pack.den + vec2(0, den.radius + 1.2)}>{pack.name}</Tag>
  for tag in @dog_tags key tag.name {
    <Tag class="dog-tag" at={tag.at} is_above={true}>
      "{tag.name}, " <RankName rank={tag.rank}/>
    </Tag>
  }
}

// It's just below a place on the plain, or just above it. The panels are a little see-through, so
// it hides from them.
view Tag(at: Vec2, is_above: Bool = false, children: view(), ...p) {
  var width = 0.0
  var height = 0.0
  live place = controls.camera.pixel_of(at).to_f64()
  live box = Rect {
    x: @place.x - @width / 2.0,
    y: if is_above { @place.y - @height } else { @place.y },
    width: @width,
    height: @height,
  }

  fn measure(element: HTMLElement) {
    drawn = element.get_bounding_client_rect()
    (@width, @height) = (drawn.width, drawn.height)
  }

  <p
    class="tag"
    class.covered={@panels.any(panel => panel.overlaps(@box))}
    aria-hidden="true"
    style.translate="{@box.x}px {@box.y}px"
    on.mount={ResizeObserver(_ => measure(element)).observe(element)}
    ...
  >
    children()
  </p>
}
