// The last part of a watch, which says what was seen and shows what was really there.
import icons { Icon }
import ./chart { Chart }
import ./comparison { Comparison }
import ./gallery { Gallery }
import ./kinds { Result }
import ./logbook { Logbook }
import ./round { bow_count }
import ./scoring { Assessment }
import ./spectrum { Hue }
import ./unveiling { Unveiling }
import ./watch
import ./wording

pub view Report(result: Result) {
  var boost = 100

  <div class="report">
    match result {
      :usual(assessment) => {
        <Summary result={assessment} hue={none}>
          <h2 class="verdict" tabindex="-1" autofocus>{assessment.verdict.title}</h2>
        </Summary>
        <Unveiling limit={assessment.limit} boost={@boost}/>
      }
      :colors(colors) => {
        <Headline colors={colors}/>
        for hue in Hue.all {
          <Summary result={colors.of(hue)} hue={hue}>
            <h3>"{hue.title}: {colors.of(hue).verdict.title}"</h3>
          </Summary>
        }
      }
    }
    <Gallery boost={@boost}/>
    <Logbook/>
    <Method/>
    <footer class="toolbar">
      <label class="dial">
        <span>"Contrast boost " <output>"{@boost}%"</output></span>
        <input
          type="range"
          aria-label="Contrast boost"
          min="0"
          max="100"
          step="5"
          value={edit @boost}
        />
      </label>
      // A late tap that was meant for the last window would land here.
      <button class="primary" disabled={watch.is_settling} on.click={watch.leave_report()}>
        <Icon name={icons.cloud_rain}/>"Another storm"
      </button>
    </footer>
  </div>
}

view Headline(colors: Comparison) {
  <hgroup class="headline">
    <h2 class="verdict" tabindex="-1" autofocus>{colors.headline().title()}</h2>
    <p>{wording.explanation_of(colors)}</p>
    <p class="aside">"The result depends on your screen, and isn't a test for color blindness."</p>
  </hgroup>
}

// What one round found, under the heading in `children`.
view Summary(result: Assessment, hue: Hue?, children: view()) {
  <section class="summary">
    <div class="stack">
      <hgroup>
        children()
        <p>{wording.meaning_of(result)}</p>
      </hgroup>
      <Figures result={result} color={hue?.name else "color"}/>
    </div>
    <Chart answers={watch.answers_in(hue)} limit={result.limit}/>
  </section>
}

view Figures(result: Assessment, color: Str) {
  <dl class="figures">
    <div>
      <dt>"Faintest {color} reliably seen"</dt>
      if result.limit is some(limit) {
        <dd>{scoring.limit_text(limit)} <small>" parts in 255"</small></dd>
      } else {
        <dd>"Not measured"</dd>
      }
    </div>
    <div><dt>"Sensitivity score"</dt><dd>"{result.score}" <small>" of 100"</small></dd></div>
    <div><dt>"Bows found"</dt><dd>"{result.tally.found}" <small>" of {bow_count}"</small></dd></div>
    <div>
      <dt>"Bows imagined"</dt>
      <dd>"{result.tally.imagined}" <small>" in {bow_count} empty windows"</small></dd>
    </div>
  </dl>
}

view Method() {
  <details>
    <summary>"How this was measured"</summary>
    <p>
      "A bow's strength is the most that it changes a pixel's red, green or blue, each of which runs up to 255. "
      "It steps down once you've both found a bow and dismissed an empty window with no mistake between, "
      "and any mistake steps it back up."
    </p>
    <p>
      "Your faintest color is the strength at which you'd really see three bows in four, once lucky guesses are "
      "allowed for. That sets the score, and each imagined bow takes {scoring.penalty_percent}% off it. "
      "A score of {scoring.good_score} or more is sharp."
    </p>
    if watch.kind == :colors {
      <p>
        "Each color is measured by itself. One goes first if its limit is at least 1.5 times each of the others, "
        "unless you found every one of its bows. One that's too cautious to tell counts as the strongest bow."
      </p>
    }
    <p>
      "It's a rough estimate, which depends on your screen and your room as much as on your eyes. "
      "It isn't a medical test."
    </p>
  </details>
}
