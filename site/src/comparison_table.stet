// A player's record beside a rival's, with the rows of the Puzzles page.
import fields
import locale
import extra/data_table
import ../../src/record { Totals }

data ComparisonRow { title: Text, mine: Text, theirs: Text }
ComparisonRow is fields.Fields

fn rows_of(mine: Totals, theirs: Totals) -> List<ComparisonRow> {
  var rows: List<ComparisonRow> = [
    count_row("Puzzles solved", mine.solved, theirs.solved),
    count_row("With no lookups", mine.unaided, theirs.unaided),
    time_row("The fastest of those", mine.best_unaided, theirs.best_unaided),
  ]

  for i, usual in mine.usual_minutes {
    rows.push(time_row("Usual {locale.weekday_name(i + 1)}", usual, theirs.usual_minutes[i]))
  }

  rows
}

fn count_row(title: Str, mine: Int, theirs: Int) -> ComparisonRow {
  ComparisonRow { title, mine: mine.with_commas(), theirs: theirs.with_commas() }
}

fn time_row(title: Str, mine: Int?, theirs: Int?) -> ComparisonRow {
  ComparisonRow { title, mine: time_or_dash(mine), theirs: time_or_dash(theirs) }
}

fn time_or_dash(found: Int?) -> Text {
  if found is some(minutes) { "{minutes} min" } else { "–" }
}

pub view ComparisonTable(mine: Totals, theirs: Totals, name: Str) {
  live rows = rows_of(mine, theirs)
  live columns = [
    data_table.column("title", "", sortable: false),
    data_table.column("mine", "You", sortable: false, numeric: true),
    data_table.column("theirs", name, sortable: false, numeric: true),
  ]
  live table = data_table.table(@rows, row => copy row.title, @columns)

  <section class="comparison">
    <h2>"How you compare"</h2>
    <data_table.Table table={@table} label="How you compare" cards={false}/>
    if theirs.sealed > 0 {
      <p class="muted">
        "{name} has solved {theirs.sealed.with_noun("puzzle", "puzzles")} that you haven't. "
        "Until your figures are in, a puzzle is sealed, and counts only in “Puzzles solved”."
      </p>
    }
  </section>
}
