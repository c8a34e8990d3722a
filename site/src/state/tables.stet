// The table that's open, what the rules make of it, and the ways to change it.
import storage
import extra/undo
import ../rules/chance { Level }
import ../rules/league { League, Place }
import ../rules/survey { Survey }
import ../shelf { Shelf, Source }

// Undo would erase what another tab has saved, so it's forgotten when that happens.
live saved = storage.slot("villages.tables", Shelf(), on.outside_change: @versions.clear())
live last_opened = storage.slot("villages.opened", Source.raffle)

pub var source = @last_opened.value
pub var level = Level.usual
var versions = undo.History<Shelf>.new(max_steps: 100)

pub live league = league_at(@source)
pub live scores = @league.scores()
pub live survey = Survey(@league, @level)
pub live standings = @survey.standings
pub live funnel = @survey.funnel
pub live is_unreadable = @saved.is_unreadable
pub live can_undo = @versions.can_undo()
pub live can_redo = @versions.can_redo()

pub fn league_at(wanted: Source) -> League { @saved.value.league(wanted) }

pub fn is_changed(wanted: Source) -> Bool { @saved.value.is_changed(wanted) }

pub fn set_level(chosen: Level) { @level = chosen }

pub fn open(chosen: Source) {
  @source = chosen
  @last_opened.set(chosen)
}

pub fn save_place(target: Source, seen: Place?, place: Place) {
  var next = league_at(target)
  match seen {
    some(original) => next.change(original, place)
    none => next.add(place)
  }

  replace_league(target, next)
}

pub fn remove_place(target: Source, seen: Place) {
  var next = league_at(target)
  next.remove(seen)
  replace_league(target, next)
}

// A form names its table, since a link may have opened another one behind it.
pub fn replace_league(target: Source, next: League) {
  open(target)
  if next == @league { return }
  @versions.record(@saved.value)
  @saved.change(it => it.put(target, next))
}

pub fn reset(target: Source) { replace_league(target, @saved.value.original(target)) }

pub fn receive(shared: League) {
  open(:shared)
  if shared != @league { @versions.record(@saved.value) }
  @saved.change(it => it.receive(shared))
}

pub fn undo_change() {
  var version = copy @saved.value
  if @versions.undo(edit version) { restore(version) }
}

pub fn redo_change() {
  var version = copy @saved.value
  if @versions.redo(edit version) { restore(version) }
}

// This opens the table that it changes, so that nothing is undone out of sight.
fn restore(version: Shelf) {
  for target in Source.all {
    if version.league(target) != league_at(target) { open(target) }
  }

  @saved.set(version)
}
