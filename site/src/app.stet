// The page's frame, and which screen is in it.
import icons { Icon }
import ./following
import ./stage { Stage }
import ./watch

const parts: List<Text> = ["Follow", "Look", "Reveal"]

live current_part = match watch.phase {
  :welcome => -1
  :following(_) => 0
  :briefing => 1
}

view Page() {
  <div class="page">
    <header class="masthead">
      <h1>"The Last of the Rainbow"</h1>
      <ol class="parts" aria-label="Progress">
        for i, part in parts key i {
          <li aria-current={if i == @current_part { "step" } else { "false" }}>
            {part}
          </li>
        }
      </ol>
    </header>
    <main>
      match watch.phase {
        :welcome | :following(_) => <Outdoors/>
        :briefing => <h2>"Now for the windows"</h2>
      }
    </main>
  </div>
}

view Outdoors() {
  <Stage>
    if watch.phase is :following(bow) { <following.Markers bow={bow}/> }
  </Stage>
  if watch.phase is :following(bow) { <following.Controls bow={bow}/> } else { <Welcome/> }
}

view Welcome() {
  <section class="panel">
    <hgroup>
      <h2>"Where does a rainbow end?"</h2>
      <p>
        "Follow two bows until you lose them. Then look through small windows of cloud, half of them empty, "
        "and learn how much of what you saw was really there."
      </p>
    </hgroup>
    <p class="aside">
      "It takes about three minutes. Turn your screen up, and any night filter off."
    </p>
    <button class="primary" autofocus on.click={watch.follow(:inner)}>
      "Follow the bows"<Icon name={icons.arrow_right}/>
    </button>
  </section>
}
