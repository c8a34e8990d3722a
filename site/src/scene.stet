// The steps of the story, in order. `invitation` is on the button that leads to each.
pub table Scene | label: Str     | invitation: Str          | description: Str {
  ranking       | "Ranking"      | "Back to the ranking"    | "The places, ranked by rate"
  funnel        | "Funnel"       | "Melt the table"         | "A plot of rate against size"
  replay        | "Replay"       | "Replay imaginary years" | "The same plot, for an imaginary year"
  trophies      | "Trophies"     | "Count the trophies"     | "How often each came first and last"
  record        | "Track record" | "See who keeps winning"  | "Every place against every real year"
}

// A track record takes two years or more.
pub fn scenes_for(years: Int) -> List<Scene> { Scene.all.filter(it => it != :record or years >= 2) }

pub fn Scene.has_funnel(self) -> Bool { self is :funnel | :replay }
