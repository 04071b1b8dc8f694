// The second part of a watch, in which each window of cloud gets a yes or a no.
import widgets/shortcuts { Command, KeyCaps }
import ./canvas { Pane }
import ./porthole { Porthole }
import ./round { window_count }
import ./staircase { Strength }
import ./watch

// Each command's id is the answer that it gives.
const commands: List<Command<Bool>> = [
  Command { id: true, label: "A bow", keys: "y" },
  Command { id: false, label: "Only cloud", keys: "n" },
]

pub view Briefing() {
  <section class="looking">
    <hgroup>
      <h2>"Now for the windows"</h2>
      <p>
        "You'll look through {window_count} of them, and half are empty. The bow's place and slant vary. "
        "It gets fainter as you answer well, until you can't be sure. Say yes only if you see it."
      </p>
    </hgroup>
    <div class="examples">
      <figure>
        <Example bow={14} label="An example with a bow"/>
        <figcaption>"A bow"</figcaption>
      </figure>
      <figure>
        <Example bow={none} label="An example with no bow"/>
        <figcaption>"Only cloud"</figcaption>
      </figure>
    </div>
    <div class="row">
      <button class="ghost" on.click={watch.go_back()}>"Back"</button>
      <button class="primary" autofocus on.click={watch.go_on()}>"Open the first window"</button>
    </div>
  </section>
}

pub view Question() {
  live number = watch.answers.size

  <section class="looking">
    <hgroup>
      <h2>"Is there any bow in this window?"</h2>
      <p role="status">"Window {@number + 1} of {window_count}"</p>
    </hgroup>
    <div class="eyepiece" class.shut={watch.is_shut}>
      <Ticks/>
      <Pane key={@number} pixels={watch.waiting_pixels} role="img" aria-label="A window of cloud"/>
    </div>
    <div class="row answers">
      for command in commands key command.id {
        <button aria-label={command.label} on.click={watch.answer(command.id)}>
          {command.label}<KeyCaps keys={command.keys}/>
        </button>
      }
    </div>
    <Ladder/>
  </section>
}

// The examples share a cloud that isn't used in the round.
view Example(bow: Strength?, label: Str) {
  <Pane pixels={Porthole(watch.storm, window_count).pixels(bow)} role="img" aria-label={label}/>
}

// A tick for each window, round the edge. It shows what was said, and never whether that was right.
view Ticks() {
  <svg viewBox="-172 -172 344 344" aria-hidden="true">
    for i in 0..window_count {
      answer = watch.answers.get(i)
      <path
        d="M 0 -157 v -11"
        transform="rotate({360 * i / window_count})"
        class.answered={answer is not none}
        class.yes={answer?.outcome.said_yes else false}
      />
    }
  </svg>
}

view Ladder() {
  <div class="ladder">
    <span id="ladder">"If there's a bow, its strength is"</span>
    <ol aria-labelledby="ladder">
      for strength in staircase.strengths() {
        <li aria-current={if strength == watch.strength { "true" } else { "false" }}>
          "{strength}"
        </li>
      }
    </ol>
  </div>
}
