// The controls that say what a pasted table's columns mean.
import ../rules/guess { Choices }
import ../rules/layout { Layout, Role, percentages_label }
import ../rules/sheet { Row, width_of }
import ../wording

// A column goes by its heading, or else by its number.
fn column_name(first: Row, column: Size, layout: Layout) -> Text {
  cell = first.cells[column]
  if layout.has_headings and not cell.is_empty() { cell } else { "Column {column + 1}" }
}

// Two columns may have the same heading, so each choice has its number too.
fn choice_label(column: Size, cell: Str) -> Text {
  if cell.is_empty() { "{column + 1}" } else { "{column + 1}: {cell}" }
}

pub fn about_ignored(rows: [Row], layout: Layout) -> Text? {
  used = layout.columns.values()
  ignored = List.filled_by(width_of(rows), i => i).filter(i => not used.has(i))
  if ignored.is_empty() { return none }
  names = wording.listed_in_full(ignored.map(i => column_name(rows[0], i, layout)))
  "{names} {if ignored.size == 1 { "is" } else { "are" }} ignored."
}

// `layout` is what's in force, guesses and all. Choosing one column settles the others as they're
// shown, so that a guess can't move them afterwards.
pub view ColumnChoices(first: Row?, layout: Layout, choices: Choices, on.choose: Choices) {
  fn choose(role: Role, column: Int) {
    var columns = layout.columns
    if column < 0 { columns.swap_remove(role) } else { columns[role] = column }
    on.choose(Choices { ..choices, columns })
  }

  <fieldset class="column-choices" aria-label="Columns" disabled={first is none}>
    for role in Role.all {
      <label>
        {role.label}
        <select
          id="column-{role.name}"
          value={layout.columns.get(role).map(it => Int(it)) else -1}
          on.change={choose(role, value)}
        >
          <option value="-1">
            if role == :year { "None" } else { "Not chosen" }
          </option>
          for column, cell in first?.cells else [] key column {
            <option value="{column}">{choice_label(column, cell)}</option>
          }
        </select>
      </label>
    }
    <label class="tick-box">
      <input
        type="checkbox"
        checked={layout.has_headings}
        on.change={on.choose(Choices { ..choices, has_headings: checked })}
      />
      "The first line is the headings"
    </label>
    <label class="tick-box">
      <input
        type="checkbox"
        checked={layout.has_percentages}
        on.change={on.choose(Choices { ..choices, has_percentages: checked })}
      />
      {percentages_label}
    </label>
  </fieldset>
}
