// The steps of the story, in order. `invitation` is on the button that leads to each.
pub table Scene | label: Str | invitation: Str          | description: Str {
  ranking       | "Ranking"  | "Back to the ranking"    | "The places, ranked by rate"
  funnel        | "Funnel"   | "Melt the table"         | "A plot of rate against size"
  replay        | "Replay"   | "Replay imaginary years" | "The same plot, for an imaginary year"
  trophies      | "Trophies" | "Count the trophies"     | "How often each came first and last"
}

pub fn Scene.next(self) -> Scene { Scene.all[(Int(self) + 1) % Scene.all.size] }

pub fn Scene.has_funnel(self) -> Bool { self is :funnel | :replay }
