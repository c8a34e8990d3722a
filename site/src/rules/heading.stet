// What the page calls its two columns of counts, and how it gets there from what was written. Over
// percentages, `Passed (%)` becomes `Passed (count)`, and over counts or in an old save, `Passed`.
import json { Json }
import unicode
import ./entry { has_letters, tidied }
import ./layout { Role }

// A % in a heading says that its column has percentages, so the page's own never have one.
pub type Heading = Text where not it.has('%')

// These may be "Tickets bought" and "Prizes won".
pub data Headings { tries: Heading = Role.tries.label, successes: Heading = Role.successes.label }

// `tries` and `successes` are as they were written, and are blank if the table had no headings.
pub fn Headings.from(tries: Str, successes: Str, has_percentages: Bool) -> Headings {
  plain = without_percent_signs(worded(successes, :successes))
  Headings {
    tries: without_percent_signs(worded(tries, :tries)),
    successes: if has_percentages { marked_as_count(plain) } else { plain },
  }
}

// Each heading gets a word, so that the page can tell it from a count when it reads its own text.
// A refusal quotes it like this, with any % still in it.
pub fn worded(written: Str, role: Role) -> Text {
  if has_letters(written) { written } else { "{role.label} {written}".trim() }
}

// Any brackets that this leaves empty go too.
fn without_percent_signs(written: Str) -> Heading {
  if not written.has('%') { return written }
  var kept = List<Char>()

  // The gap is where a % was. It takes in the spaces after that, and any brackets that go with it.
  var is_in_gap = false
  for next in written.chars {
    if next == '%' {
      is_in_gap = true
    } else if is_in_gap and is_space(next) {
      if not ends_in(kept, :open_punctuation) { kept.push(next) }
    } else if is_in_gap and unicode.category(next) == :close_punctuation {
      while ends_in(kept, :space_separator) { _ = kept.pop() }
      is_in_gap = ends_in(kept, :open_punctuation)
      if is_in_gap { _ = kept.pop() } else { kept.push(next) }
    } else {
      kept.push(next)
      is_in_gap = false
    }
  }

  tidied(kept.map(it => "{it}").join(""))
}

fn is_space(next: Char) -> Bool { unicode.category(next) == :space_separator }

fn ends_in(kept: [Char], category: unicode.Category) -> Bool {
  kept.last() is some(last) and unicode.category(last) == category
}

const count_mark = "(count)"

// This is for counts that came from percentages, under a heading that may have the mark already.
fn marked_as_count(heading: Heading) -> Heading {
  spaced = heading.replace(count_mark, " {count_mark} ")
  words = spaced.words().list().filter(word => not word.equals_no_case_ascii(count_mark))
  "{words.join(" ")} {count_mark}".trim()
}

// This is only for reading saves, since an older page may have left a % in one.
pub data SavedHeadings { tries: Text = Role.tries.label, successes: Text = Role.successes.label }

pub SavedHeadings is Json

pub Headings is StandIn {
  fn stand_in(self) -> SavedHeadings { SavedHeadings { tries: @tries, successes: @successes } }

  fn from_stand_in(take saved: SavedHeadings) -> Headings? {
    Headings {
      tries: without_percent_signs(saved.tries),
      successes: without_percent_signs(saved.successes),
    }
  }
}
