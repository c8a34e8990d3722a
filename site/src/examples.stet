// The tables that come with the page. Every name and number in them is made up.
import ./rules/heading { Heading, Headings }
import ./rules/league { League, Name, Place }
import ./rules/ledger { Ledger }
import ./rules/score { Score }

pub fn raffle() -> League { league_of("Tickets bought", "Prizes won", villages) }

pub fn operations() -> League { league_of("Operations", "Full recoveries", hospitals) }

pub fn exams() -> League { league_of("Pupils entered", "Passes", schools) }

// The last of its five years is the raffle above.
pub fn raffle_years() -> Ledger {
  latest = raffle()
  var ledger = Ledger(League(latest.headings))
  {
    for i in 0..4 {
      rows = earlier_raffles.filter_map(((name, scores)) => scores[i].map(score => (name, score)))
      ledger.put("{2022 + i}", league_of(latest.headings.tries, latest.headings.successes, rows))
    }

    ledger.put("2026", latest)
  } catch _ {
    panic("an example is over a limit")
  }

  ledger
}

fn league_of(tries: Heading, successes: Heading, rows: [(Name, Score)]) -> League {
  var league = League(Headings { tries, successes })
  for (name, score) in rows {
    league.add(Place { name, score }) catch _ { panic("an example repeats a name") }
  }

  league
}

const villages: List<(Name, Score)> = [
  ("Little Wickle", Score(3, 10)),
  ("Nether Mumble", Score(0, 14)),
  ("Tuppence End", Score(4, 20)),
  ("Crow's Foot", Score(1, 24)),
  ("Owl Bottom", Score(7, 35)),
  ("Dimple", Score(2, 40)),
  ("Frogmarsh", Score(8, 55)),
  ("Upper Mumble", Score(3, 60)),
  ("Hobb's Hollow", Score(6, 85)),
  ("Saint Agatha", Score(14, 110)),
  ("Thistledown", Score(12, 150)),
  ("Pudding Green", Score(25, 210)),
  ("Larkrise", Score(24, 280)),
  ("Otterbridge", Score(43, 390)),
  ("Long Barrow", Score(47, 520)),
  ("Market Harrow", Score(126, 900)),
  ("Fenwater", Score(120, 1250)),
  ("Kingsferry", Score(187, 1800)),
  ("Castle Ember", Score(252, 2747)),
  ("Great Aldbury", Score(416, 4300)),
]

// These are for 2022 to 2025. Some villages joined late.
const earlier_raffles: List<(Name, List<Score?>)> = [
  ("Little Wickle", [Score(0, 4), Score(1, 3), Score(1, 4), Score(1, 5)]),
  ("Nether Mumble", [none, none, none, Score(1, 14)]),
  ("Tuppence End", [none, Score(1, 21), Score(2, 17), Score(5, 18)]),
  ("Crow's Foot", [none, none, Score(3, 24), Score(2, 24)]),
  ("Owl Bottom", [Score(1, 37), Score(3, 32), Score(0, 32), Score(2, 32)]),
  ("Dimple", [Score(5, 45), Score(6, 45), Score(7, 38), Score(3, 34)]),
  ("Frogmarsh", [Score(6, 59), Score(7, 63), Score(5, 49), Score(5, 63)]),
  ("Upper Mumble", [Score(10, 66), Score(3, 57), Score(4, 52), Score(7, 67)]),
  ("Hobb's Hollow", [Score(8, 76), Score(9, 73), Score(10, 75), Score(9, 91)]),
  ("Saint Agatha", [Score(9, 97), Score(10, 115), Score(19, 115), Score(7, 97)]),
  ("Thistledown", [Score(19, 167), Score(13, 147), Score(26, 164), Score(8, 147)]),
  ("Pudding Green", [Score(32, 208), Score(26, 182), Score(28, 208), Score(27, 226)]),
  ("Larkrise", [Score(36, 308), Score(23, 277), Score(25, 248), Score(27, 248)]),
  ("Otterbridge", [Score(43, 439), Score(30, 362), Score(33, 364), Score(43, 339)]),
  ("Long Barrow", [Score(57, 573), Score(58, 587), Score(62, 463), Score(56, 571)]),
  ("Market Harrow", [Score(98, 1004), Score(71, 976), Score(112, 896), Score(108, 957)]),
  ("Fenwater", [Score(144, 1287), Score(111, 1264), Score(144, 1210), Score(128, 1230)]),
  ("Kingsferry", [Score(200, 1883), Score(151, 1698), Score(214, 1622), Score(153, 1695)]),
  ("Castle Ember", [Score(262, 2473), Score(235, 2751), Score(381, 3056), Score(272, 2708)]),
  ("Great Aldbury", [Score(419, 3742), Score(360, 4019), Score(468, 3917), Score(417, 4341)]),
]

const hospitals: List<(Name, Score)> = [
  ("Heather Cottage", Score(16, 16)),
  ("Puffin Isle", Score(17, 22)),
  ("Moor End", Score(29, 30)),
  ("Saltmarsh", Score(37, 44)),
  ("Glenside", Score(58, 61)),
  ("St Brannock's", Score(73, 84)),
  ("Weaver's Cross", Score(113, 120)),
  ("Lakeview", Score(150, 170)),
  ("Quarry Bank", Score(222, 240)),
  ("St Odile's", Score(295, 330)),
  ("Northgate", Score(429, 470)),
  ("Canal Street", Score(541, 640)),
  ("Riverside", Score(810, 900)),
  ("Queen Maud's", Score(1226, 1300)),
  ("County General", Score(1718, 1900)),
  ("University", Score(2534, 2800)),
]

const schools: List<(Name, Score)> = [
  ("Skerry Island", Score(7, 8)),
  ("High Fell", Score(4, 11)),
  ("Beck Foot", Score(12, 15)),
  ("Lantern Lane", Score(9, 20)),
  ("Two Bridges", Score(18, 24)),
  ("Orchard Road", Score(16, 32)),
  ("Windmill Hill", Score(30, 40)),
  ("St Kenelm's", Score(28, 52)),
  ("Ropewalk", Score(45, 66)),
  ("Foxglove Park", Score(46, 81)),
  ("Harbour View", Score(66, 100)),
  ("Abbey Fields", Score(73, 125)),
  ("Kiln Street", Score(102, 158)),
  ("Westmoor", Score(114, 190)),
  ("Linden Grove", Score(153, 240)),
  ("Tanners' Row", Score(184, 305)),
  ("Eastgate", Score(241, 380)),
  ("Central", Score(296, 480)),
]
