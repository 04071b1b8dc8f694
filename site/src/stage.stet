// The wide sky and its hills, with room for other layers on top.
import browser
import ./arcs { height, width }
import ./canvas
import ./land { Land }
import ./watch

pub view Stage(children: view()) {
  <div class="stage" key={watch.storm}>
    if watch.scene is some(scene) {
      <canvas
        class="sky"
        width={width}
        height={height}
        role="img"
        aria-label="Two rainbows rise on the left, and fade into cloud"
        on.mount={await canvas.show(element, scene.shown)}
      ></canvas>
    }
    children()
    <Land storm={watch.storm}/>
  </div>
}

// A marker stands this far from the middle of a bow, so that it never hides any color.
const clearance = 36.0

// Two arrowheads that point at one place on a bow, from either side of it.
pub view Marker(bow: arcs.Bow, place: Int, ...g) {
  <g transform={placement(bow, place)} ...>
    <path d="M 0 {-clearance} l -8 -26 l 8 5 l 8 -5 Z M 0 {clearance} l -8 26 l 8 -5 l 8 5 Z"/>
  </g>
}

// The transform that puts a drawing at a place on a bow, with its x axis along the bow.
pub fn placement(bow: arcs.Bow, place: Int) -> Text {
  point = arcs.point_at(F64(place), bow.radius)
  "translate({point.x.round()} {point.y.round()}) rotate({arcs.tilt_at(place)})"
}
