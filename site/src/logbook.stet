// The results of past storms, kept in this browser. One round is a rough measure, and several
// together say more.
import fields
import json { Json }
import storage
import extra/data_table
import ./comparison { Headline }
import ./kinds { Result }
import ./scoring { Limit, Score, Verdict }

const most_entries = 12

data Colors { headline: Headline, red: Limit?, green: Limit?, blue: Limit? }

// A watch's `Result` as it's stored, and as the table sorts it. `number` counts this browser's
// watches, from 1. A usual watch has the next four fields, of which `limit` may be none, and a
// color watch has `colors` in their place.
data Entry {
  number: Int,
  verdict: Verdict? = none,
  limit: Limit? = none,
  score: Score? = none,
  imagined: Int? = none,
  colors: Colors? = none,
}
  where if colors is none {
    verdict is not none and score is not none and imagined is not none
  } else {
    verdict is none and score is none and imagined is none
  }

Entry is Json
Entry is fields.Fields

// The newest entry comes first.
data Book { entries: List<Entry> = [] }
Book is Json

live book = storage.slot("logbook", Book {})

pub fn record(result: Result) { @book.change(it => it.add(result)) }

fn Book.add(edit self, result: Result) {
  number = (@entries.first()?.number else 0) + 1
  entry = match result {
    :usual(it) => Entry {
      number,
      verdict: it.verdict,
      limit: it.limit,
      score: it.score,
      imagined: it.tally.imagined,
    }
    :colors(it) => Entry {
      number,
      colors: Colors {
        headline: it.headline(),
        red: it.red.limit,
        green: it.green.limit,
        blue: it.blue.limit,
      },
    }
  }

  @entries.insert(0, entry)
  @entries.truncate(most_entries)
}

fn limit_cell(limit: Limit?) -> Text {
  if limit is some(tenths) { scoring.limit_text(tenths) } else { "–" }
}

fn Entry.verdict_cell(self) -> Text {
  if @colors is some(colors) { return colors.headline.title() }
  (@verdict else panic("a usual watch has no verdict")).title
}

fn Entry.limits_cell(self) -> Text {
  colors = @colors else return limit_cell(@limit)
  "Red {limit_cell(colors.red)}, green {limit_cell(colors.green)}, blue {limit_cell(colors.blue)}"
}

pub view Logbook() {
  live columns = [
    data_table.column("number", "Watch", width: 96),
    data_table.column("verdict", "Verdict", sortable: false),
    data_table.column("limit", "Faintest color", numeric: true),
    data_table.column("imagined", "Bows imagined", numeric: true),
    data_table.column("score", "Score", numeric: true),
  ]
  live table = data_table.table(@book.value.entries, entry => "{entry.number}", @columns)

  if @book.value.entries.size > 1 {
    <section class="stack">
      <hgroup>
        <h2>"Your logbook"</h2>
        <p>"This browser keeps your last {most_entries} watches."</p>
      </hgroup>
      <data_table.Table table={@table} label="Your logbook">
        view cell(entry, field) {
          match field {
            "number" => "No. {entry.number}"
            "verdict" => "{entry.verdict_cell()}"
            "limit" => "{entry.limits_cell()}"
            else => if entry.colors is none { "{@table.cell_text(entry, field)}" } else { "–" }
          }
        }
      </data_table.Table>
    </section>
  }
}
