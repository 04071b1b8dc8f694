// The second part of a watch, in which each window of cloud gets a yes or a no.
import browser
import widgets/shortcuts { Command, KeyCaps }
import ./canvas { Pane }
import ./porthole { Porthole }
import ./round { window_count }
import ./spectrum { Hue }
import ./staircase { Strength }
import ./watch

// Each command's id is the answer that it gives.
const commands: List<Command<Bool>> = [
  Command { id: true, label: "A bow", keys: "y" },
  Command { id: false, label: "Only cloud", keys: "n" },
]

pub view Briefing() {
  // The focus starts on the last button, for Enter's sake, and the browser scrolls down to it.
  task open_at_top { Window.scroll("html", 0, 0) }

  <section class="looking">
    <hgroup>
      if watch.kind == :usual {
        <h2>"Now for the windows"</h2>
        <p>
          "You'll look through {window_count} of them, and half are empty. The bow's place and slant vary. "
          "It gets fainter as you answer well, until you can't be sure. Say yes only if you see it. "
          "If your finger slips, press “Take back” or Backspace before the next window opens."
        </p>
      } else {
        <h2>"Which color do you lose first?"</h2>
        <p>
          "You'll look through {watch.kind.window_count} windows, for red, green and blue in turn, and half are empty. "
          "Each color gets fainter as you answer it well, until you can't be sure. Say yes only if you see it. "
          "If your finger slips, press “Take back” or Backspace to undo your latest answer."
        </p>
      }
    </hgroup>
    <div class="examples examples-{watch.kind.name}">
      for turn, hue in watch.kind.hues() key turn {
        name = spectrum.bow_name(hue)
        <figure>
          <Example bow={watch.kind.example} hue={hue} label="An example with a {name}"/>
          <figcaption>"A {name}"</figcaption>
        </figure>
      }
      <figure>
        <Example bow={none} label="An example with no bow"/>
        <figcaption>"Only cloud"</figcaption>
      </figure>
    </div>
    <div class="row">
      <button class="ghost" on.click={watch.go_back()}>"Back"</button>
      <button class="primary" autofocus on.click={watch.go_on()}>"Open the first window"</button>
    </div>
  </section>
}

pub view Question() {
  <section class="looking">
    <hgroup>
      <h2>
        if watch.hue is some(hue) {
          // A phone may still be scrolled from the briefing, which would hide the color's name.
          "Is there any "
          <strong on.mount={element.scroll_into_view(block: :nearest)}>{hue.name}</strong>
          " bow here?"
        } else {
          "Is there any bow in this window?"
        }
      </h2>
      <p role="status">"Window {watch.window_number + 1} of {watch.kind.window_count}"</p>
    </hgroup>
    <div class="eyepiece" class.shut={watch.is_shut}>
      <Ticks/>
      <Pane
        key={watch.said_yes.size}
        pixels={watch.waiting_pixels}
        role="img"
        aria-label="A window of cloud"
      />
    </div>
    <div class="replies">
      <div class="row answers">
        for command in commands key command.id {
          <button aria-label={command.label} on.click={watch.answer(command.id)}>
            {command.label}<KeyCaps keys={command.keys}/>
          </button>
        }
      </div>
      <button
        class="take-back"
        aria-label="Take back"
        disabled={not watch.can_take_back}
        on.click={watch.take_back()}
      >
        "Take back"<KeyCaps keys="backspace"/>
      </button>
    </div>
    <Ladder/>
  </section>
}

// The examples share a cloud that isn't used in the watch.
view Example(bow: Strength?, label: Str, hue: Hue? = none) {
  <Pane
    pixels={Porthole(watch.storm, watch.kind.window_count).pixels(bow, hue: hue)}
    role="img"
    aria-label={label}
  />
}

// A tick for each window, round the edge. It shows what was said, and never whether that was right.
view Ticks() {
  <svg viewBox="-172 -172 344 344" aria-hidden="true">
    for i in 0..watch.kind.window_count {
      said_yes = watch.said_yes.get(i)
      <path
        d="M 0 -157 v -11"
        transform="rotate({360 * i / watch.kind.window_count})"
        class.answered={said_yes is not none}
        class.yes={said_yes else false}
      />
    }
  </svg>
}

view Ladder() {
  <div class="ladder">
    <span id="ladder">"If there's a {spectrum.bow_name(watch.hue)}, its strength is"</span>
    <ol aria-labelledby="ladder">
      for strength in staircase.strengths() {
        <li aria-current={if strength == watch.strength { "true" } else { "false" }}>
          "{strength}"
        </li>
      }
    </ol>
  </div>
}
