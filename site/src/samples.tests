// The tables, leagues and histories that tests share.
import random
import ./rules/heading { Headings }
import ./rules/history { History }
import ./rules/league { League, Name, Place }
import ./rules/score { Score }

pub const rare_table =
  "Hamlet,5,0\nAsh,200000,12\nBirch,400000,20\nCedar,800000,72\nDale,1600000,48"

pub const hospitals =
  "Rank,Hospital,Rate,30-day deaths,Operations\n1,Ely,30%,3,10\n2,Rye,10%,20,200"

pub const schools = "School,Pupils,Passed\nEly,12,75%\nRye,200,61.5 %\nHay,90,58.9"

pub const three_years = """
  Village,Year,Tickets,Prizes
  Ely,2025,20,9
  Rye,2025,200,20
  Ely,2023,10,3
  Rye,2023,200,20
  Hay,2023,90,1
  Ely,2024,10,0
  Rye,2024,200,60
  Hay,2024,100,30
  """

// A wins narrowly, with the same counts every year.
pub fn steady_years(count: Int) -> Text {
  years = List.filled_by(count, i => "A,{i},100,13\nB,{i},100,10\nC,{i},100,9\nD,{i},100,8\n")
  "Place,Year,Tries,Successes\n{years.join("")}"
}

// The places that `names` doesn't reach are called Ward 0, Ward 1 and so on, by their positions.
pub fn league_from(scores: [Score], names: [Name] = []) -> League {
  var league = League(Headings {})
  for i, score in scores {
    league.add(Place { name: names.get(i) else "Ward {i}", score })
  }

  league
}

pub fn history_after(years: Int, real: [Score]) -> History {
  var history = History(real), rng = random.new(5)
  for _ in 0..years { history.play_year(edit rng) }
  history
}
