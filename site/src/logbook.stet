// The results of past storms, kept in this browser. One round is a rough measure, and several
// together say more.
import fields
import json { Json }
import storage
import extra/data_table
import ./scoring { Assessment, Limit, Score, Verdict }

const most_entries = 12

// `number` counts this browser's watches, from 1.
data Entry { number: Int, verdict: Verdict, limit: Limit?, score: Score, imagined: Int }
Entry is Json
Entry is fields.Fields

// The newest entry comes first.
data Book { entries: List<Entry> = [] }
Book is Json

live book = storage.slot("logbook", Book {})

pub fn record(result: Assessment) { @book.change(it => it.add(result)) }

fn Book.add(edit self, result: Assessment) {
  entry = Entry {
    number: (@entries.first()?.number else 0) + 1,
    verdict: result.verdict,
    limit: result.limit,
    score: result.score,
    imagined: result.tally.imagined,
  }

  @entries.insert(0, entry)
  @entries.truncate(most_entries)
}

pub view Logbook() {
  live columns = [
    data_table.column("number", "Watch", width: 96),
    data_table.column("verdict", "Verdict", sortable: false),
    data_table.column("limit", "Faintest color", numeric: true),
    data_table.column("imagined", "Bows imagined", numeric: true),
    data_table.column("score", "Score", numeric: true),
  ]
  live table = data_table.table(@book.value.entries, entry => "{entry.number}", @columns)

  if @book.value.entries.size > 1 {
    <section class="stack">
      <hgroup>
        <h2>"Your logbook"</h2>
        <p>"This browser keeps your last {most_entries} watches."</p>
      </hgroup>
      <data_table.Table table={@table} label="Your logbook">
        view cell(entry, field) {
          match field {
            "number" => "No. {entry.number}"
            "verdict" => "{entry.verdict.title}"
            "limit" => if entry.limit is some(limit) { "{scoring.limit_text(limit)}" } else { "–" }
            else => "{@table.cell_text(entry, field)}"
          }
        }
      </data_table.Table>
    </section>
  }
}
