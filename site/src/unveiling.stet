// The wide sky again, with its contrast boosted and each mark beside the bow's real end.
import browser
import ./arcs { Arc, height, width }
import ./background
import ./canvas
import ./findings
import ./panorama
import ./scoring { Limit }
import ./stage { Marker, Stage }
import ./watch

// `boost` is how much of the boosted sky shows over the real one, as a percentage.
pub view Unveiling(limit: Limit?, boost: Int) {
  <section class="stack unveiling">
    <hgroup>
      <h2>"What was really there"</h2>
      <p>
        "Each pixel's difference from the plain sky has been multiplied. The white arrows are your marks."
      </p>
    </hgroup>
    <Stage>
      if watch.scene is some(scene) {
        <canvas
          class="boosted"
          width={width}
          height={height}
          style.opacity="{boost}%"
          on.mount={await paint_boosted(element, scene, watch.storm)}
        ></canvas>
      }
      <svg class="notes" viewBox="0 0 {width} {height}" aria-hidden="true">
        for bow, mark in watch.marks {
          <Notes arc={Arc(watch.storm, bow)} mark={mark}/>
        }
      </svg>
    </Stage>
    <div class="findings">
      for bow, mark in watch.marks {
        arc = Arc(watch.storm, bow)
        <div>
          <h3>"The {bow.label}"</h3>
          <p>
            {findings.about_mark(arc, mark)}
            if limit is some(tenths) { " {findings.against_windows(arc, mark, tenths)}" }
          </p>
        </div>
      }
    </div>
  </section>
}

fn paint_boosted(element: HTMLCanvasElement, scene: watch.Scene, storm: Int) {
  boosted = await background.compute(() => panorama.boosted(scene.plain, scene.shown, storm))
  await canvas.show(element, boosted)
}

view Notes(arc: Arc, mark: Int) {
  <g class="end end-{arc.bow.name}" transform={stage.placement(arc.bow, arc.end)}>
    <path d="M 0 -30 V 30"/>
    <text x="8">"real end"</text>
  </g>
  <Marker class="marker marker-{arc.bow.name}" bow={arc.bow} place={mark}/>
}
