// What the page calls a column of counts. A % in a heading says that its column has percentages, so
// the page's own never have one.
import unicode
import ./entry { tidied }

pub type Heading = Text where not it.has('%')

const count_mark = "(count)"

// Any brackets that this leaves empty go too.
pub fn without_percent_signs(written: Str) -> Heading {
  if not written.has('%') { return written }
  var kept = List<Char>(), is_in_gap = false
  for next in written.chars {
    if next == '%' {
      is_in_gap = true
    } else if is_in_gap and is_space(next) {
      if not ends_in(kept, :open_punctuation) { kept.push(next) }
    } else if is_in_gap and unicode.category(next) == :close_punctuation {
      while ends_in(kept, :space_separator) { _ = kept.pop() }
      is_in_gap = ends_in(kept, :open_punctuation)
      if is_in_gap { _ = kept.pop() } else { kept.push(next) }
    } else {
      kept.push(next)
      is_in_gap = false
    }
  }

  tidied(kept.map(it => "{it}").join(""))
}

fn is_space(next: Char) -> Bool { unicode.category(next) == :space_separator }

fn ends_in(kept: [Char], category: unicode.Category) -> Bool {
  kept.last() is some(last) and unicode.category(last) == category
}

// This is for counts that came from percentages, under a heading that may have the mark already.
pub fn marked_as_count(heading: Heading) -> Heading {
  spaced = heading.replace(count_mark, " {count_mark} ")
  words = spaced.words().list().filter(word => not word.equals_no_case_ascii(count_mark))
  "{words.join(" ")} {count_mark}".trim()
}
