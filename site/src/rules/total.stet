// A spreadsheet's totals, which would be counted twice if they were read as places or years.
import ./entry { Mistake, number_in }
import ./layout { Line }
import ./league { League }
import ./percentage { percentage_in }

pub fn is_a_total_name(name: Str) -> Bool {
  name.lower_ascii() is "total" | "totals" | "grand total"
}

// A total's percentage has been rounded, so any will do.
pub fn adds_up(line: Line, league: League, has_percentages: Bool) -> Bool {
  number_in(line.tries) == league.places.sum(it => Int(it.score.tries))
    and if has_percentages {
      percentage_in(line.successes) is not none
    } else {
      number_in(line.successes) == league.places.sum(it => Int(it.score.successes))
    }
}

pub fn total_as_year(label: Str) -> Mistake {
  Mistake {
    message: "“{label}” isn't a year, and its counts would be added twice. Delete this line.",
  }
}
