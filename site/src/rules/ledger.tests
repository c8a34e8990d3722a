import ./heading { SavedHeadings }
import ./league { Name, max_places }
import ./score { Score, max_tries }

fn place(name: Name, successes: Int, tries: Int) -> Place {
  Place { name, score: Score(successes, tries) }
}

fn empty() -> Ledger { Ledger(League(Headings {})) }

test "years sort as text, and All years sums each place's counts" {
  var ledger = empty()
  ledger.save("9", none, place("Ely", 9, 20))
  ledger.save("10", none, place("Rye", 1, 8))
  ledger.save("10", none, place("Ely", 3, 10))
  expect ledger.years() == ["10", "9"]
  expect ledger.all_years().places == [place("Rye", 1, 8), place("Ely", 12, 30)]
}

test "the limits on places and tries are for all the years together" {
  var ledger = empty(), wards = League(Headings {})
  for i in 0..max_places { wards.add(place("Ward {i}", 1, 600)) }
  ledger.put("2023", wards)
  expect ledger.save("2024", none, place("One more", 0, 1)) fails Refusal.full
  expect ledger.save("2024", none, place("Ward 7", 0, max_tries - 599)) fails Refusal.too_many_tries
  expect ledger.years() == ["2023"]
  ledger.save("2024", none, place("Ward 7", 0, max_tries - 600))
  expect ledger.all_years().places[7] == place("Ward 7", 1, max_tries)
}

test "a 21st year is refused" {
  var ledger = empty()
  for year in 1..=20 { ledger.save("{year}", none, place("Ely", 1, 2)) }
  expect ledger.save("21", none, place("Ely", 1, 2)) fails Refusal.too_many_years
  expect ledger.save("20", none, place("Rye", 1, 2)) succeeds
}

test "places with years and places without are never mixed" {
  var dated = empty(), undated = empty()
  dated.save("2023", none, place("Ely", 1, 2))
  undated.save(none, none, place("Ely", 1, 2))
  expect dated.save(none, none, place("Rye", 1, 2)) fails Refusal.mixed_years
  expect undated.save("2023", none, place("Rye", 1, 2)) fails Refusal.mixed_years
}

test "saved years that break a limit aren't read" {
  var ledger = empty()
  for year in ["2023", "2024"] { ledger.save("{year}", none, place("Ely", 1, 1_000_000_000)) }
  saved = json.encode(ledger)
  expect json.try_decode<Ledger>(saved) == ledger
  expect json.try_decode<Ledger>(saved.replace("1000000000", "1000000001")) is none
}

type Town = ely | rye | hay
type Season = spring | summer | autumn
type Step = set(Season, Town, u8) | rename(Season, Town, Town) | drop(Season, Town)
data Entry { season: Season, place: Place }

test "a ledger agrees with a plain list of lines" (steps: List<Step>) {
  var ledger = empty(), model = List<Entry>()
  for step in steps {
    (season, town) = match step {
      :set(when, who, _) | :rename(when, who, _) | :drop(when, who) => (when, who)
    }

    at = model.find_where(it => it.season == season and it.place.name == town.name)
    seen = at.map(i => model[i].place)
    match step {
      :set(_, _, count) => {
        entry = Entry { season, place: place(town.name, count / 3, Int(count) + 1) }
        ledger.save(season.name, seen, entry.place)
        if at is some(i) { model[i] = entry } else { model.push(entry) }
      }
      :rename(_, _, next) => if at is some(i) {
        renamed = Place { ..model[i].place, name: next.name }
        if next != town and model.any(it => it.season == season and it.place.name == next.name) {
          expect ledger.save(season.name, seen, renamed) fails Refusal.name_taken
        } else {
          ledger.save(season.name, seen, renamed)
          model[i].place = renamed
        }
      }
      :drop(_, _) => if at is some(i) { ledger.remove(season.name, model.remove(i).place) }
    }

    expect ledger.years() == Set.of(model.map(it => Text(it.season.name))).keys().sorted()
    for other in Season.all {
      expect ledger.league_of(other.name).places
        == model.filter(it => it.season == other).map(it => it.place)
    }

    for other in Town.all {
      own = model.filter(it => it.place.name == other.name).map(it => it.place.score)
      sums = ledger.all_years().places.filter(it => it.name == other.name).map(it => it.score)
      expect sums.size == min(own.size, 1)
      expect sums.sum(it => Int(it.tries)) == own.sum(it => Int(it.tries))
      expect sums.sum(it => Int(it.successes)) == own.sum(it => Int(it.successes))
    }
  }
}

test "a table without years is saved so that the page's last version can still read it" {
  var league = League(Headings {})
  league.add(place("Ely", 3, 9))
  expect json.try_decode<Ledger>(json.encode(league)) == Ledger(league)
  expect json.try_decode<League>(json.encode(Ledger(league))) == league
}

test "a save opens with its counts, whatever its headings were" (tries: Text, successes: Text) {
  var ledger = empty()
  ledger.save(each(none, some(Year("2024"))), none, place("Ely", 90, 120))
  written = SavedHeadings { tries: "{tries}%", successes: "({successes} %)" }
  saved = json.encode(ledger).replace(json.encode(Headings {}), json.encode(written))
  opened = json.decode<Ledger>(saved)
  expect saved.has('%') and not json.encode(opened).has('%')
  expect opened.all_years().places == ledger.all_years().places
}
