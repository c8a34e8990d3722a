import ./heading { Headings }
import ./league { League }
import ./score { Score }
import ./standings { standings_of }
import ./table_text { read_table }
import ./finish
import ../samples { three_years }

fn record_of(text: Str) -> TrackRecord { TrackRecord(read_table(text)) }

fn in_brief(found: Outing?) -> Text {
  outing = found else return "absent"
  first = if outing.finish.is_first { "first " } else { "" }
  last = if outing.finish.is_last { "last " } else { "" }
  "{first}{last}{outing.verdict.name}"
}

fn lines_of(record: TrackRecord, level: Level) -> List<Text> {
  record.careers.map(it => {
    "{it.name} {it.firsts}: {record.outings_of(it.name, level).map(in_brief).join(", ")}"
  })
}

test "the three-year table's record, at each level" {
  expect lines_of(record_of(three_years), :usual) == [
    "Ely 2: first within, last within, first above",
    "Hay 1: last below, first within, absent",
    "Rye 1: within, first within, last within",
  ]
  expect lines_of(record_of(three_years), :strict) == [
    "Ely 2: first within, last within, first above",
    "Hay 1: last within, first within, absent",
    "Rye 1: within, first within, last within",
  ]
}

test "places go by most firsts, then fewest tries altogether, then name" {
  changed = record_of(three_years.replace("Ely,2025,20,9", "Ely,2025,20,1"))
  expect changed.careers.map(it => it.name) == ["Rye", "Ely", "Hay"]
  level =
    record_of("Place,Year,A,B\nWye,1,4,0\nUsk,1,2,0\nAyr,1,5,0\nUsk,2,2,0\nWye,3,1,0\nAyr,4,4,0")
  expect level.careers.map(it => it.name) == ["Usk", "Wye", "Ayr"]
  equal = record_of("Place,Year,A,B\nWye,1,4,0\nUsk,1,4,0")
  expect equal.careers.map(it => it.name) == ["Usk", "Wye"]
}

test "each year in the record agrees with that year's own standings" (
  lines: List<(u8, u8, u8, u8)>,
  level: Level,
) {
  var ledger = Ledger(League(Headings {}))
  for (ward, year, size, count) in lines {
    tries = Int(size) % 30 + 1
    place = Place { name: "Ward {ward % 4}", score: Score(Int(count) % (tries + 1), tries) }
    _ = ledger.save("{year % 3}", none, place) catch _ { continue }
  }

  record = TrackRecord(ledger)
  years = ledger.years().map(year => standings_of(ledger.league_of(year), level))
  expect Set.of(record.careers.map(it => it.name)) == Set.of(years.flatten().map(it => it.name))
  for career in record.careers {
    own = years.flatten().filter(it => it.name == career.name)
    expect career.firsts == own.count(it => it.rank == 1)
    expect career.tries == own.sum(it => Int(it.score.tries))
    for i, outing in record.outings_of(career.name, level) {
      expect outing == years[i].first_where(it => it.name == career.name).map(standing => Outing {
        score: standing.score,
        finish: finish.Finish {
          is_first: standing.rank == 1,
          is_last: years[i].all(other => other.rank <= standing.rank),
        },
        verdict: standing.verdict(),
      })
    }
  }
}
