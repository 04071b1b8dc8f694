// The first part of a watch, in which each bow is followed to the last place that it can be seen.
import browser
import icons { Icon }
import ./arcs { Bow, Degrees, height, width }
import ./presses
import ./stage { Marker }
import ./watch

// This lies over the sky, and a press or a drag anywhere on it moves the marker along `bow`.
pub view Markers(bow: Bow) {
  var is_dragging = false

  fn move_to(event: PointerEvent) {
    scale = F64(width) / event.width
    watch.move_mark(arcs.nearest_place(event.x * scale, event.y * scale))
  }

  <svg
    class="markers"
    viewBox="0 0 {width} {height}"
    aria-hidden="true"
    on.mount={presses.shield(element)}
    on.pointerdown={
      @is_dragging = event.button == 0
      if @is_dragging { move_to(event) }
    }
    on.pointermove={if @is_dragging { move_to(event) }}
    on.pointerup={@is_dragging = false}
    on.pointercancel={@is_dragging = false}
  >
    for other, place in watch.marks {
      if other != bow {
        <Marker class="marker placed" bow={other} place={place}/>
      }
    }
    <Marker class="marker held" bow={bow} place={watch.marks.get(bow) else 0}/>
  </svg>
}

pub view Controls(bow: Bow) {
  live place: Degrees = watch.marks.get(bow) else 0

  fn mark_unseen() {
    watch.move_mark(0)
    watch.go_on()
  }

  <form class="panel" key={bow} on.submit={watch.go_on()}>
    <hgroup>
      <h2>"Follow the {bow.label}"</h2>
      <p>
        if bow == :outer { "This one is fainter, and its colors are reversed. " }
        "Drag along it in the sky, or use the slider, and stop at the last place where you still see color."
      </p>
    </hgroup>
    <label class="dial">
      <span>"Last seen at " <output>"{@place}°"</output></span>
      <input
        type="range"
        autofocus
        aria-label="Place on the {bow.label}"
        min="0"
        max={arcs.span}
        value={@place}
        on.mount={presses.shield(element)}
        on.input={watch.move_mark(value)}
      />
    </label>
    <div class="row">
      if bow == :outer {
        <button type="button" class="ghost" on.click={watch.go_back()}>"Back"</button>
      }
      <button type="button" on.mount={presses.shield(element)} on.click={mark_unseen()}>
        "I can't see it"
      </button>
      <button class="primary" disabled={not watch.marks.has(bow)}>
        <Icon name={icons.flag}/>"It ends here"
      </button>
    </div>
  </form>
}
