// The form for pasting or typing a whole table, or opening a file that has one.
import uploads
import widgets/dialog
import ./column_choices { ColumnChoices, about_ignored }
import ./form_dialog { FormDialog, may_discard }
import ../rules/blame { about_swap }
import ../rules/guess { Choices, layout_of }
import ../rules/layout { BadColumns }
import ../rules/ledger { Ledger, max_years }
import ../rules/reading { Reading }
import ../rules/sheet { BadLine, Row, split_rows, width_of }
import ../rules/table_text { reading_from, write_table }
import ../shelf { Source }
import ../state/tables
import ../state/tour
import ../wording

const sample = "Village, Tickets bought, Prizes won\nLittle Wickle, 10, 3\nGreat Aldbury, 4300, 416"

// A full table is a small part of this, so a larger file was chosen by mistake.
const largest_file = 1_000_000 * max_years

type Split = rows(List<Row>) | bad(Text)
type Outcome = no_places(Reading) | good(Reading) | undecided(Text) | bad(Text)

fn split_of(text: Str) -> Split {
  :rows(split_rows(text) catch bad_line { return :bad(bad_line.message()) })
}

fn outcome_of(rows: [Row], choices: Choices) -> Outcome {
  reading = reading_from(rows, choices) catch problem {
    match problem {
      BadLine(bad_line) => return :bad(bad_line.message())
      BadColumns(bad_columns) => return :undecided(bad_columns.message())
    }
  }

  if reading.ledger.is_empty() { :no_places(reading) } else { :good(reading) }
}

fn summary(ledger: Ledger) -> Text {
  league = ledger.all_years()
  tries = league.places.sum(it => Int(it.score.tries)).with_commas()
  successes = league.places.sum(it => Int(it.score.successes)).with_commas()
  years = if ledger.years().is_empty() { "" } else { " in {ledger.years().size.with_noun("year")}" }
  "{league.places.size.with_noun("place")}{years}. {league.headings.tries}: {tries}. {league.headings.successes}: {successes}."
}

const about_percentages = "The successes are worked out from percentages."

fn guesses_in(reading: Reading) -> List<Text> {
  claim if reading.has_percentages { result.first() == about_percentages }

  var guesses = List<Text>()
  if reading.has_percentages { guesses.push(about_percentages) }
  if reading.guessed_heading is some(name) {
    which = if name.is_empty() { "first" } else { "“{name}”" }
    guesses.push("The {which} line is read as the headings, and not as a place.")
  }

  for name, years in years_by_total(reading) {
    guesses.push(
      if years.is_empty() {
        "The “{name}” line is left out, since it's the total of the places above it."
      } else {
        "The “{name}” line is left out of {wording.listed_in_full(years)}, since it's the year's total."
      }
    )
  }

  if reading.is_swapped { guesses.push(about_swap) }
  guesses
}

// Twenty totals of the same name share one sentence.
fn years_by_total(reading: Reading) -> Map<Text, List<Text>> {
  var found = Map<Text, List<Text>>()
  for year, name in reading.guessed_totals {
    edit years = found.get_or_insert(name, [])
    if year is some(label) { years.push(label) }
  }

  found
}

fn text_of(ledger: Ledger) -> Text {
  if ledger.is_empty() { "" } else { write_table(ledger) }
}

fn ask_to_overwrite() -> Bool {
  await dialog.confirm(
    "Replace the newer table?",
    detail: "This table has been changed since you opened this form, by another tab or a link.",
    accept: "Replace it",
    decline: "Keep editing",
    is_destructive: true,
  )
}

pub view TextForm(source: Source, on.close) {
  var seen = tables.ledger_at(source)
  var text = text_of(@seen)
  var file_problem: Text? = none

  // Choices are kept by the table's width. They outlast any typing, but aren't applied to a table
  // whose columns are plainly different.
  var choices_by_width = Map<Size, Choices>()

  live seen_text = text_of(@seen)
  live has_typing = @text != @seen_text or not @choices_by_width.is_empty()
  live split = @file_problem.map(problem => Split.bad(problem)) else split_of(@text)
  live rows: List<Row> = if @split is :rows(found) { found } else { [] }
  live choices = Choices {
    ..(@choices_by_width.get(width_of(@rows)) else Choices {}),
    saved_headings: if @seen.is_empty() { none } else { @seen.headings() },
  }

  live layout = layout_of(@rows, @choices)
  live outcome: Outcome = if @split is :bad(problem) {
    :bad(problem)
  } else {
    outcome_of(@rows, @choices)
  }

  action open_file(files: List<File>) {
    restart if running

    file = files.first() else return
    if Files.size(file) > largest_file {
      @file_problem = "That file is too large to be a table of places."
    } else if await Files.read_text(file) is some(contents) {
      @file_problem = none
      if await may_discard(@has_typing) { @text = contents }
    } else {
      @file_problem = "That file can't be read. Save it as CSV in UTF-8, or paste its cells here."
    }
  }

  action save() {
    skip if running

    :good(reading) = copy @outcome else return

    // The table may change again while the question is up.
    var known = copy @seen
    while tables.ledger_at(source) != known {
      known = tables.ledger_at(source)
      if not await ask_to_overwrite() { return }
    }

    if source != tables.source { tour.go_to(:ranking) }
    tables.replace_ledger(source, reading.ledger)
    tables.choose_year(none)
    await on.close()
  }

  <FormDialog title={source.title} has_typing={@has_typing} on.close={on.close()}>
    <form class="text-form" on.submit={save()}>
      <h2>{source.title}</h2>
      <p class="muted">
        "Give each place a line, with its name, its tries and its successes. "
        "A first line of headings says what they're called. "
        "For several years, add a Year column. "
        "Cells from a spreadsheet paste straight in, and nothing leaves your browser."
      </p>
      <uploads.DropZone on.files={open_file(value)}>
        // A spreadsheet may copy a picture of its cells too, which mustn't be taken for a file.
        <textarea
          aria-label="The table as text"
          autofocus
          spellcheck="false"
          placeholder={sample}
          value={edit @text}
          on.paste={event.stop_propagation()}
          on.input={@file_problem = none}
        ></textarea>
      </uploads.DropZone>
      <ColumnChoices
        first={@rows.first()}
        layout={@layout}
        choices={@choices}
        on.choose={@choices_by_width[width_of(@rows)] = value}
      />
      match @outcome {
        :no_places(reading) => for guess in guesses_in(reading) {
          <p class="alert" role="status">{guess}</p>
        }
        :good(reading) => <p
          class={if reading.is_swapped { "alert warning" } else { "alert success" }}
          role="status"
        >
          {summary(reading.ledger)}
          for guess in guesses_in(reading) { " {guess}" }
          if about_ignored(@rows, @layout) is some(ignored) { " {ignored}" }
        </p>
        :undecided(request) => <p class="alert" role="status">{request}</p>
        :bad(problem) => <p class="alert danger" role="alert">{problem}</p>
      }
      <footer>
        <uploads.FileButton
          class="aside"
          accept=".csv,.tsv,.txt"
          multiple={false}
          on.files={open_file(value)}
        >
          "Open a file"
        </uploads.FileButton>
        <button type="button" on.click={on.close()}>"Cancel"</button>
        <button class="primary" disabled={@outcome is not :good(_)}>"Use this table"</button>
      </footer>
    </form>
  </FormDialog>
}
