import browser
import ./arcs { height, width }
import ./canvas
import ./land { Land }
import ./panorama

var storm = Random.below(1_000_000)

view Page() {
  <main>
    <h1>"The Last of the Rainbow"</h1>
    <div class="stage" role="img" aria-label="Two rainbows fading into cloud above green hills">
      <canvas
        class="sky"
        width={width}
        height={height}
        on.mount={canvas.put(element, panorama.with_bows(panorama.plain(@storm), @storm))}
      ></canvas>
      <Land storm={@storm}/>
    </div>
  </main>
}
