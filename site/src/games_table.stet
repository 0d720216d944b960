// The puzzles of one match, in the order that they counted.
import fields
import time { Date }
import extra/data_table
import ../../share/figures { Figures, Outcome }
import ../../share/scoring { Match }
import ../../share/wording
import ./dates

data GameRow { date: Date, place: Int, set: Int, mine: Figures, theirs: Figures, outcome: Outcome }
GameRow is fields.Fields

fn rows_of(played: Match) -> List<GameRow> {
  var rows = List<GameRow>()
  for i, set in played.finished + [played.current] {
    for game in set {
      rows.push(GameRow {
        date: game.date,
        place: rows.size + 1,
        set: i + 1,
        mine: game.mine,
        theirs: game.theirs,
        outcome: game.outcome(),
      })
    }
  }

  rows
}

pub view GamesTable(played: Match, name: Str) {
  live rows = rows_of(played)
  live columns = [
    data_table.column("date", "Puzzle"),
    data_table.column("mine", "You", has_data: false),
    data_table.column("theirs", name, has_data: false),
    data_table.column("outcome", "Result", cell_class: "card-top"),
    data_table.column("set", "Set", cell_class: "wide-only"),
    data_table.column("place", "Order", cell_class: "wide-only"),
  ]
  live table = data_table.table(@rows, row => "{row.date}", @columns, default_sort: "-place")

  <p class="muted">"A puzzle counts when the second of you enters it, whatever its date."</p>
  <data_table.Table
    table={@table}
    label="Puzzles that have counted"
    empty="You haven't both solved the same puzzle yet."
  >
    view cell(row, field) {
      match field {
        "date" => <a href="/puzzles/{row.date}">{dates.short(row.date)}</a>
        "mine" => "{wording.summary(row.mine)}"
        "theirs" => "{wording.summary(row.theirs)}"
        "outcome" => <span class="verdict {row.outcome.name}">{wording.verdict(row.outcome)}</span>
        else => "{@table.cell_text(row, field)}"
      }
    }
  </data_table.Table>
  if @table.page_count > 1 { <data_table.Footer table={@table}/> }
}
