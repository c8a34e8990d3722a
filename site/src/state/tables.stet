// The table that's open, what the rules make of it, and the ways to change it.
import storage
import extra/undo
import ../rules/chance { Level }
import ../rules/league { Place }
import ../rules/ledger { Ledger, Year }
import ../rules/survey { Survey }
import ../rules/track_record { TrackRecord }
import ../shelf { Shelf, Source }

// Undo would erase what another tab has saved, so it's forgotten when that happens.
live saved = storage.slot("villages.tables", Shelf(), on.outside_change: @versions.clear())
live last_opened = storage.slot("villages.opened", Source.raffle)

pub var source = @last_opened.value
pub var level = Level.usual
var chosen_year: Year? = none
var versions = undo.History<Shelf>.new(max_steps: 100)

pub live ledger = ledger_at(@source)
pub live years = @ledger.years()

// This is none for All years, which is also what's shown while the chosen year has no places.
pub live year = @years.first_where(it => @chosen_year == it)
pub live league = if @year is none { @ledger.all_years() } else { @ledger.league_of(@year) }
pub live scores = @league.scores()
pub live survey = Survey(@league, @level)
pub live standings = @survey.standings
pub live funnel = @survey.funnel
pub live record = TrackRecord(@ledger)
pub live is_unreadable = @saved.is_unreadable
pub live can_undo = @versions.can_undo()
pub live can_redo = @versions.can_redo()

pub fn ledger_at(wanted: Source) -> Ledger { @saved.value.ledger(wanted) }

pub fn is_changed(wanted: Source) -> Bool { @saved.value.is_changed(wanted) }

pub fn set_level(chosen: Level) { @level = chosen }

pub fn choose_year(chosen: Year?) { @chosen_year = chosen }

pub fn open(chosen: Source) {
  if chosen != @source { @chosen_year = none }
  @source = chosen
  @last_opened.set(chosen)
}

pub fn save_place(target: Source, in_year: Year?, seen: Place?, place: Place) {
  var next = ledger_at(target)
  next.save(in_year, seen, place)
  replace_ledger(target, next)
}

pub fn remove_place(target: Source, in_year: Year?, seen: Place) {
  var next = ledger_at(target)
  next.remove(in_year, seen)
  replace_ledger(target, next)
}

// A form names its table, since a link may have opened another one behind it.
pub fn replace_ledger(target: Source, next: Ledger) {
  open(target)
  if next == @ledger { return }
  @versions.record(@saved.value)
  @saved.change(it => it.put(target, next))
}

pub fn reset(target: Source) { replace_ledger(target, @saved.value.original(target)) }

pub fn receive(shared: Ledger) {
  open(:shared)
  @chosen_year = none
  if shared != @ledger { @versions.record(@saved.value) }
  @saved.change(it => it.receive(shared))
}

pub fn undo_change() {
  var version = copy @saved.value
  if @versions.undo(edit version) { restore(version) }
}

pub fn redo_change() {
  var version = copy @saved.value
  if @versions.redo(edit version) { restore(version) }
}

// This opens the table that it changes, and leaves a year that it doesn't, so that nothing is
// undone out of sight.
fn restore(version: Shelf) {
  for target in Source.all {
    if version.ledger(target) != ledger_at(target) { open(target) }
  }

  if @year is some(shown) and version.ledger(@source).league_of(shown) == @league {
    @chosen_year = none
  }

  @saved.set(version)
}
