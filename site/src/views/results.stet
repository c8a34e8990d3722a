// The real results, as a table.
import fields
import icons { Icon }
import extra/data_table
import widgets/dialog
import ./editors
import ../rules/chance { Verdict }
import ../rules/standings { Standing }
import ../shelf { Source }
import ../state/pointing
import ../state/tables
import ../wording

// These are the values that the columns sort by. `index` leads back to the place's standing.
data Row {
  index: Int,
  name: Text,
  rank: Int,
  tries: Int,
  successes: Int,
  rate: F64,
  verdict: Verdict,
}

Row is fields.Fields

live rows = List.filled_by(tables.standings.size, index => row_for(index, tables.standings[index]))

live columns = [
  data_table.column("name", "Place"),
  data_table.column("rank", "Rank", searchable: false),
  data_table.column("tries", tables.league.headings.tries, searchable: false),
  data_table.column("successes", tables.league.headings.successes, searchable: false),
  data_table.column("rate", "Rate", searchable: false),
  data_table.column("range", "Luck's range", numeric: true, has_data: false),
  data_table.column("verdict", "Verdict", cell_class: "card-top", searchable: false),
  data_table.actions_column("Edit"),
]

fn row_for(index: Int, standing: Standing) -> Row {
  Row {
    index,
    name: standing.name,
    rank: standing.rank,
    tries: standing.score.tries,
    successes: standing.score.successes,
    rate: standing.score.rate(),
    verdict: standing.verdict(),
  }
}

pub view Results() {
  live table = data_table.table(@rows, row => row.name, @columns, default_sort: "rank")

  <section id="results" class="results">
    <header>
      <h2>
        "The numbers"
        if not tables.years.is_empty() { <small>" {tables.year else wording.all_years}"</small> }
      </h2>
      <data_table.Search table={@table} label="Find a place"/>
      <Tools/>
    </header>
    <data_table.Table
      table={@table}
      label="The real results"
      empty="There are no places yet."
      class="pin-first"
    >
      view cell(row, field) {
        if tables.standings.get(row.index) is some(standing) {
          <Cell standing={standing} field={field}/>
        }
      }
    </data_table.Table>
    if @rows.size > 25 or @table.page_count > 1 { <data_table.Footer table={@table}/> }
  </section>
}

action reset(source: Source) {
  skip if running

  if source != :own or await ask_to_empty() { tables.reset(source) }
}

fn ask_to_empty() -> Bool {
  await dialog.confirm(
    "Empty your own table?",
    detail: "Undo can bring it back, but not after you reload or leave this page.",
    accept: "Empty it",
    decline: "Keep my table",
    is_destructive: true,
  )
}

view Tools() {
  <button on.click={editors.add_place()}><Icon name={icons.plus}/>"Add a place"</button>
  <button on.click={editors.edit_text(tables.source)}>
    <Icon name={icons.file_text}/>"Edit as text"
  </button>
  <button class="ghost" disabled={not tables.can_undo} on.click={tables.undo_change()}>
    <Icon name={icons.undo_2}/>"Undo"
  </button>
  <button class="ghost" disabled={not tables.can_redo} on.click={tables.redo_change()}>
    <Icon name={icons.redo_2}/>"Redo"
  </button>
  <button
    class="ghost"
    disabled={not tables.is_changed(tables.source)}
    on.click={reset(tables.source)}
  >
    "Reset"
  </button>
}

view Cell(standing: Standing, field: Str) {
  match field {
    "name" => <button class="link" on.click={show_in_picture(standing.name)}>
      {standing.name}
    </button>
    "rank" => "{wording.rank_label(standing.rank, standing.is_tied)}"
    "tries" => "{standing.score.tries.with_commas()}"
    "successes" => "{standing.score.successes.with_commas()}"
    "rate" => "{wording.percent(standing.score.rate())}"
    "range" => "{wording.from_to(standing.range)}"
    "verdict" => <span class="key verdict {standing.verdict().name}">
      {standing.verdict().label}
    </span>
    else => <button
      class="ghost icon small"
      aria-label="Edit {standing.name}"
      on.click={editors.edit_place(standing.name)}
    >
      <Icon name={icons.pencil}/>
    </button>
  }
}

fn show_in_picture(name: Str) {
  pointing.choose(name)
  Window.scroll_into_view("stage")
}
