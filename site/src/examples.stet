// The tables that come with the page. Every name and number in them is made up.
import ./rules/league { Headings, League, Name, Place }
import ./rules/score { Score }

pub fn raffle() -> League { league_of("Tickets bought", "Prizes won", villages) }

pub fn operations() -> League { league_of("Operations", "Full recoveries", hospitals) }

pub fn exams() -> League { league_of("Pupils entered", "Passes", schools) }

fn league_of(tries: Str, successes: Str, rows: [(Name, Score)]) -> League {
  var league = League(Headings { tries, successes })
  for (name, score) in rows {
    league.add(Place { name, score }) catch _ { panic("an example repeats a name") }
  }

  league
}

const villages: List<(Name, Score)> = [
  ("Little Wickle", Score(3, 10)),
  ("Nether Mumble", Score(0, 14)),
  ("Tuppence End", Score(4, 20)),
  ("Crow's Foot", Score(1, 24)),
  ("Owl Bottom", Score(7, 35)),
  ("Dimple", Score(2, 40)),
  ("Frogmarsh", Score(8, 55)),
  ("Upper Mumble", Score(3, 60)),
  ("Hobb's Hollow", Score(6, 85)),
  ("Saint Agatha", Score(14, 110)),
  ("Thistledown", Score(12, 150)),
  ("Pudding Green", Score(25, 210)),
  ("Larkrise", Score(24, 280)),
  ("Otterbridge", Score(43, 390)),
  ("Long Barrow", Score(47, 520)),
  ("Market Harrow", Score(126, 900)),
  ("Fenwater", Score(120, 1250)),
  ("Kingsferry", Score(187, 1800)),
  ("Castle Ember", Score(252, 2747)),
  ("Great Aldbury", Score(416, 4300)),
]

const hospitals: List<(Name, Score)> = [
  ("Heather Cottage", Score(16, 16)),
  ("Puffin Isle", Score(17, 22)),
  ("Moor End", Score(29, 30)),
  ("Saltmarsh", Score(37, 44)),
  ("Glenside", Score(58, 61)),
  ("St Brannock's", Score(73, 84)),
  ("Weaver's Cross", Score(113, 120)),
  ("Lakeview", Score(150, 170)),
  ("Quarry Bank", Score(222, 240)),
  ("St Odile's", Score(295, 330)),
  ("Northgate", Score(429, 470)),
  ("Canal Street", Score(541, 640)),
  ("Riverside", Score(810, 900)),
  ("Queen Maud's", Score(1226, 1300)),
  ("County General", Score(1718, 1900)),
  ("University", Score(2534, 2800)),
]

const schools: List<(Name, Score)> = [
  ("Skerry Island", Score(7, 8)),
  ("High Fell", Score(4, 11)),
  ("Beck Foot", Score(12, 15)),
  ("Lantern Lane", Score(9, 20)),
  ("Two Bridges", Score(18, 24)),
  ("Orchard Road", Score(16, 32)),
  ("Windmill Hill", Score(30, 40)),
  ("St Kenelm's", Score(28, 52)),
  ("Ropewalk", Score(45, 66)),
  ("Foxglove Park", Score(46, 81)),
  ("Harbour View", Score(66, 100)),
  ("Abbey Fields", Score(73, 125)),
  ("Kiln Street", Score(102, 158)),
  ("Westmoor", Score(114, 190)),
  ("Linden Grove", Score(153, 240)),
  ("Tanners' Row", Score(184, 305)),
  ("Eastgate", Score(241, 380)),
  ("Central", Score(296, 480)),
]
