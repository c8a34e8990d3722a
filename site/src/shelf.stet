// The tables that the reader can choose from, and the changes that they've made to each.
import json { Json }
import ./examples
import ./rules/heading { Headings }
import ./rules/league { League }
import ./rules/ledger { Ledger }

pub table Source | title: Str                 | blurb: Str {
  raffle         | "The county raffle"        | "Is Little Wickle cheating?"
  operations     | "Hospital recoveries"      | "Where would you have your operation?"
  exams          | "School passes"            | "Are the best schools really the small ones?"
  raffle_years   | "Five years of the raffle" | "Why does Little Wickle keep winning?"
  own            | "Your own table"           | "Type or paste any tries and successes."
  shared         | "Shared with you"          | "From the last link that you opened."
}

pub fn Source.premise(self) -> Text? {
  match self {
    :raffle => "The county raffle has been drawn, and tongues are wagging."
    :operations => "The local paper has ranked the hospitals, from best to worst."
    :exams => "The exam results are in, and everyone wants the top school's secret."
    :raffle_years => "The parish has dug out five years of raffle results."
    :own | :shared => none
  }
}

// `received` is the table in the last link that was opened, as it came.
pub type Shelf { changed: Map<Source, Ledger> = Map(), received: Ledger? = none }

pub Source is Json
pub Shelf is Json

pub fn Shelf.new() -> Shelf { Shelf {} }

pub fn Shelf.original(self, source: Source) -> Ledger {
  match source {
    :raffle => Ledger(examples.raffle())
    :operations => Ledger(examples.operations())
    :exams => Ledger(examples.exams())
    :raffle_years => examples.raffle_years()
    :own => Ledger(League(Headings {}))
    :shared => @received else Ledger(League(Headings {}))
  }
}

pub fn Shelf.ledger(self, source: Source) -> Ledger { @changed.get(source) else @original(source) }

pub fn Shelf.is_changed(self, source: Source) -> Bool { @ledger(source) != @original(source) }

pub fn Shelf.put(edit self, source: Source, ledger: Ledger) { @changed[source] = ledger }

pub fn Shelf.receive(edit self, ledger: Ledger) {
  @received = ledger
  @put(:shared, ledger)
}
