// Reads a place from what someone typed, or says what's wrong with it.
import unicode
import ./league { Name, Place, max_places }
import ./ledger { Year, max_years }
import ./percentage { Percentage, max_decimals, nearest_count, percentage_in }
import ./refusal { Refusal }
import ./score { Score, Successes, Tries, max_tries }

pub data Mistake { message: Text }

pub spec fn spells(text: Str, count: Int) -> Bool {
  digits_of(text) is some(digits) and digits.to_int() == count
}

// What was typed for a count, and the heading that a mistake in it is known by.
pub data Field { heading: Str, text: Str }

pub fn Field.new(heading: Str, text: Str) -> Field { Field { heading, text } }

pub fn read_place(name: Str, tries: Field, successes: Field, is_percentage: Bool = false) -> Place {
  tidy_name = Name.of(tidied(name)) else fail Mistake { message: "The place needs a name." }
  Place { name: tidy_name, score: read_score(tries, successes, is_percentage) }
}

pub fn read_score(tries: Field, successes: Field, is_percentage: Bool) -> Score {
  tried = Tries.of(read_count(tries))
    else fail Mistake { message: "“{tries.heading}” must be at least 1, or there's no rate." }
  won = if is_percentage {
    nearest_count(tried, read_percentage(successes))
  } else {
    read_count(successes)
  }

  if won > tried {
    fail Mistake { message: "“{successes.heading}” can't be more than “{tries.heading}”." }
  }

  Score(won, tried)
}

pub fn read_year(label: Str) -> Year {
  Year.of(label) else fail Mistake { message: "The year is blank." }
}

// Unlike a place's count, this may be over the limit.
pub fn number_in(text: Str) -> Int? { (try digits_of(text)).to_int() }

pub fn tidied(text: Str) -> Text { unicode.trim(text).words().list().join(" ") }

pub fn has_letters(cell: Str) -> Bool { cell.chars.any(letter => unicode.is_letter(letter)) }

pub fn mistake_for(refusal: Refusal, name: Str, year: Text? = none) -> Mistake {
  in_year = year.map(label => " in {label}") else ""
  match refusal {
    :name_taken => Mistake { message: "There's already a place called {name}{in_year}." }
    :full => Mistake { message: "A table can have at most {max_places.with_commas()} places." }
    :too_many_years => Mistake { message: "A table can have at most {max_years} years." }
    :too_many_tries => Mistake {
      message: "{name} can have at most {max_tries.with_commas()} tries in all its years together.",
    }
    :mixed_years => Mistake {
      message: "This table has gained or lost its years since you opened this form. Cancel to see it as it is now.",
    }
    :out_of_date => Mistake {
      message: "This place has been changed or removed since you opened this form. Cancel to see the table as it is now.",
    }
  }
}

fn read_count(field: Field) -> Successes {
  claim never panics

  digits = digits_of(field.text)
    else fail Mistake { message: "“{field.heading}” must be a whole number." }
  if digits.to_int() is some(count) and count <= max_tries { return count }
  fail Mistake { message: "“{field.heading}” can be at most {max_tries.with_commas()}." }
}

fn read_percentage(field: Field) -> Percentage {
  percentage_in(field.text) else fail Mistake {
    message: "“{field.heading}” must be a percentage from 0 to 100, with up to {max_decimals} decimals after a point.",
  }
}

// Commas or spaces may mark the thousands. Anywhere else they're refused, since 1,5 may mean 1.5.
fn digits_of(text: Str) -> Text? {
  var marked: Text = unicode.trim(text)
  for space in [" ", "\u{a0}", "\u{202f}"] { marked = marked.replace(space, ",") }
  groups = marked.split(',').list()
  are_digits = groups.all(group => not group.is_empty() and group.bytes.all(it => it.is_digit()))
  if not are_digits { return none }
  are_thousands = groups.size == 1
    or (groups[0].size <= 3 and groups[0][0] != '0' and groups[1..].all(group => group.size == 3))
  if are_thousands { groups.join("") } else { none }
}
