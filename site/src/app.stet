// The page's frame, and which screen is in it.
import browser
import icons { Icon }
import widgets/dialog
import ./following
import ./kept
import ./keys
import ./logbook
import ./looking
import ./presses
import ./report { Report }
import ./stage { Stage }
import ./watch
import ./weather { Weather }

// Only an answer that comes to stand writes in the logbook. Giving up never does.
claim never uses logbook.record except [watch.let_stand]
claim never uses Storage.set except [kept.change, logbook.record]

// A report, or a watch that has begun, gives way to another storm only once the watcher has agreed.
claim before watch.start_over() { dialog.confirm returned true }

table Part  | label: Str {
  following | "Follow"
  looking   | "Look"
  revealing | "Reveal"
}

live parts = Part.all.filter(part => part != :following or watch.kind.has_marks)

live current_part: Part? = match watch.phase {
  :welcome => none
  :following(_) => :following
  :briefing | :looking => :looking
  :report => :revealing
}

view Page() {
  fn press(event: KeyEvent) {
    if watch.phase != :looking { return }

    if keys.is_held_answer(event) {
      event.prevent_default()
    } else if keys.answer_of(event) is some(says_yes) {
      event.prevent_default()
      watch.answer(says_yes)
    } else if keys.takes_back(event) {
      event.prevent_default()
      watch.take_back()
    }
  }

  <div class="page" on.mount={presses.follow(element)} on.keydown={press(event)}>
    <header class="masthead">
      <h1>"The Last of the Rainbow"</h1>
      <ol class="parts" aria-label="Progress">
        for part in @parts {
          <li aria-current={if part == @current_part { "step" } else { "false" }}>
            {part.label}
          </li>
        }
      </ol>
      <span class="storm-number">"Storm {watch.storm}"</span>
    </header>
    <main key={watch.storm}>
      match watch.phase {
        :welcome | :following(_) => <Outdoors/>
        :briefing => <looking.Briefing/>
        :looking => <looking.Question/>
        :report => if watch.result is some(result) { <Report result={result}/> }
      }
    </main>
    if watch.is_unfinished {
      <button class="ghost give-up" disabled={watch.is_all_answered} on.click={watch.give_up()}>
        "Give up this watch"
      </button>
    }
    <div class="questions" on.mount={presses.shield(element)}><dialog.ConfirmDialog/></div>
  </div>
}

view Outdoors() {
  <Stage>
    if watch.phase is :following(bow) { <following.Markers bow={bow}/> } else { <Weather/> }
  </Stage>
  if watch.phase is :following(bow) { <following.Controls bow={bow}/> } else { <Welcome/> }
}

view Welcome() {
  <section class="panel">
    <hgroup>
      <h2>"Where does a rainbow end?"</h2>
      <p>
        "Follow two bows until you lose them. Then look through small windows of cloud, half of them empty, "
        "and learn how much of what you saw was really there."
      </p>
    </hgroup>
    <p class="aside">
      "It takes about three minutes. A color watch takes about six minutes, and finds which color you lose first. "
      "Turn your screen up, and any night filter off."
    </p>
    <div class="row">
      <button on.click={watch.choose_colors()}>"Start a color watch"</button>
      <button class="primary" autofocus on.click={watch.go_on()}>
        "Follow the bows"<Icon name={icons.arrow_right}/>
      </button>
    </div>
  </section>
}
