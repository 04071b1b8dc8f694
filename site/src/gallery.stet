// Every window of the watch with its contrast boosted, and a closer look at any one of them.
import widgets/dialog { Dialog }
import ./background
import ./canvas { Pane }
import ./evidence { Evidence }
import ./porthole { Porthole }
import ./round { Answer }
import ./spectrum { Hue }
import ./turns
import ./watch
import ./wording

pub view Gallery(boost: Int) {
  <section class="stack">
    <hgroup>
      <h2>"Your windows"</h2>
      <p>
        // A report with marks has just said this, of the wide sky.
        if not watch.kind.has_marks {
          "Each pixel's difference from the plain sky has been multiplied. "
        }
        "The same boost finds nothing at all in an empty window. Choose any of them for a closer look."
      </p>
    </hgroup>
    for turn, hue in watch.kind.hues() key turn {
      if hue is some(only) { <h3 class="group">{only.title}</h3> }
      <Tiles hue={hue} boost={boost}/>
    }
  </section>
}

view Tiles(hue: Hue?, boost: Int) {
  live answers = watch.answers_in(hue)

  <ol class="gallery">
    for turn, answer in @answers key turn {
      <li><Tile number={turns.number_of(hue, turn)} hue={hue} answer={answer} boost={boost}/></li>
    }
  </ol>
}

view Tile(number: Int, hue: Hue?, answer: Answer, boost: Int) {
  var evidence: Evidence? = none
  var is_open = false

  task develop { @evidence = await gather(watch.storm, number, hue, answer) }

  <button
    class="plain tile is-{answer.outcome.name}"
    aria-label="Window {number + 1}: {wording.label_of(answer.outcome)}"
    on.click={@is_open = true}
  >
    <span class="layers">
      if @evidence is some(evidence) {
        <Pane pixels={evidence.shown}/>
        <Pane pixels={evidence.boosted} class="boosted" style.opacity="{boost}%"/>
      }
    </span>
    <span class="caption"><span class="dot"></span>{wording.label_of(answer.outcome)}</span>
  </button>
  if @is_open and @evidence is some(evidence) {
    <CloseUp
      number={number}
      hue={hue}
      answer={answer}
      evidence={evidence}
      on.close={@is_open = false}
    />
  }
}

fn gather(storm: Int, number: Int, hue: Hue?, answer: Answer) -> Evidence {
  await background.compute(() => Evidence.of(Porthole(storm, number), answer, hue: hue))
}

view CloseUp(number: Int, hue: Hue?, answer: Answer, evidence: Evidence, on.close) {
  // The focus starts on "Close", and the browser scrolls down to it.
  task open_at_top { Window.scroll("close-up", 0, 0) }

  <Dialog id="close-up" class="close-up" aria-label="Window {number + 1}" on.close={on.close()}>
    <hgroup>
      <h2>
        "Window {number + 1}" if hue is some(only) { ", for {only.name}" }
      </h2>
      <p>
        "{wording.story_of(answer.outcome)} {wording.facts_of(answer, evidence.changed_pixels)}"
      </p>
    </hgroup>
    <div class="triptych">
      <Exhibit caption="The plain sky" pixels={evidence.plain}/>
      <Exhibit caption="What you were shown" pixels={evidence.shown}/>
      <Exhibit caption="Boosted" pixels={evidence.boosted}/>
    </div>
    <footer><button on.click={on.close()}>"Close"</button></footer>
  </Dialog>
}

view Exhibit(caption: Str, pixels: List<u8>) {
  <figure>
    <Pane pixels={pixels} role="img" aria-label={caption}/>
    <figcaption>{caption}</figcaption>
  </figure>
}
