// Which line a refusal names, and what advice goes with it.
import ./column { Column }
import ./entry { Mistake, has_letters }
import ./guess { Choices }
import ./heading { worded }
import ./layout { Layout, Role, percentages_label }
import ./sheet { BadLine, Row, place_heading, width_of }

pub const about_swap =
  "The columns are read the other way round, with the successes first and the tries second."

// `first_bad` is where the reading stopped, which isn't always the line to mend.
pub fn line_to_blame(first_bad: BadLine, rows: [Row], choices: Choices, layout: Layout) -> BadLine {
  may_be_headings =
    first_bad.line == rows[0].number and has_letters(first_cell(:tries, rows, layout))
  blamed = if may_be_headings {
    with_advice_on_headings(first_bad, rows, choices, layout)
  } else {
    stray_percentage(rows, layout) else first_bad
  }

  if layout.is_swapped { blamed.followed_by(about_swap) } else { blamed }
}

fn with_advice_on_headings(
  bad_line: BadLine,
  rows: [Row],
  choices: Choices,
  layout: Layout,
) -> BadLine {
  if not has_letters(first_cell(:successes, rows, layout)) { return bad_line }
  is_guessed = choices.has_headings is none and width_of(rows) == 3
  remedy = if is_guessed { "begin it with “{place_heading}”" } else { "tick the box that says so" }
  bad_line.followed_by("If this line is the headings, {remedy}.")
}

// A % among counts is blamed before the lines above it, which may only be bad because they're read
// as counts.
fn stray_percentage(rows: [Row], layout: Layout) -> BadLine? {
  if layout.has_percentages { return none }
  stray = try Column(rows, layout.columns[:successes], layout.has_headings).percent_among_counts()
  written = if layout.has_headings { first_cell(:successes, rows, layout) } else { "" }
  message = "“{worded(written, :successes)}” has a % here, but a count on another line. "
    + "Ticking “{percentages_label}” reads every line as a percentage."
  BadLine { line: stray.number, mistake: Mistake { message } }
}

fn first_cell(role: Role, rows: [Row], layout: Layout) -> Str {
  rows[0].cells[layout.columns[role]]
}
