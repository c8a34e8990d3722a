// What the tests of reading a table's text share.
import ./guess { Choices }
import ./layout { Role }
import ./ledger { Ledger }
import ./reading { Reading }
import ./sheet { BadLine, split_rows }
import ./table_text { reading_from, write_table }

pub fn reading_of(text: Str) -> Reading { reading_from(split_rows(text), Choices {}) }

pub fn complaint(text: Str) -> Text {
  _ = reading_of(text) catch BadLine(bad_line) { return bad_line.message() }
  ""
}

// This gives the table as the page would write it, or else what's wrong with it.
pub fn read_with(choices: Choices, text: Str) -> Text {
  write_table(reading_from(split_rows(text), choices).ledger) catch BadLine(it) { it.message() }
}

pub fn names_in(ledger: Ledger) -> List<Text> { ledger.all_years().places.map(it => it.name) }

pub fn chosen(place: Size, tries: Size, successes: Size, has_headings: Bool? = true) -> Choices {
  Choices {
    columns: Map.of_pairs([(Role.place, place), (Role.tries, tries), (Role.successes, successes)]),
    has_headings,
  }
}

pub const ticked = Choices { has_percentages: true }
pub const unticked = Choices { has_percentages: false }
pub const school_counts = "Place,Pupils,Passed (count)\nEly,12,9\nRye,200,123\nHay,90,53\n"

pub const not_a_percentage =
  "must be a percentage from 0 to 100, with up to 6 decimals after a point."

pub const other_way_round =
  "The columns are read the other way round, with the successes first and the tries second."

// Counts of up to 100 are the ones that could pass for percentages.
pub type SmallCount = Int where 1 <= it <= 100
