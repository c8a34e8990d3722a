// Where the reader has got to in the story, and how fast its years go by.
import ./replays
import ./tables
import ../rules/ledger { Year }
import ../scene { Scene, scenes_for }

const years_in_a_count = 1000
const runs_in_a_count = 1000

var wanted = Scene.ranking
pub var is_playing = false
pub var is_fast = false

// The last scene that had the plot, whose axes stay while it fades away.
pub var plotted = Scene.funnel

pub live scenes = scenes_for(tables.years.size)
pub live scene = if @scenes.has(@wanted) { @wanted } else { Scene.ranking }
pub live next_scene = @scenes[(Int(@scene) + 1) % @scenes.size]

// A long table gets fewer years or runs in each frame, so that the page keeps answering.
fn in_a_frame(draws_in_each: Int) -> Int { (4000 / max(draws_in_each, 1)).clamp(1, 20) }

live years_in_a_frame = in_a_frame(tables.scores.size)
live runs_in_a_frame = in_a_frame(tables.record.seasons.sum(it => it.league.places.size))

pub live is_playing_runs = @scene == :record and replays.runs.count < runs_in_a_count

// The trophies are counted at a round number of years, so the rest of those are rushed through.
pub live is_counting = @scene == :trophies
  and not tables.scores.is_empty()
  and (replays.history.years == 0 or replays.history.years % years_in_a_count != 0)

pub fn go_to(next: Scene) {
  if next == @wanted { return }
  @wanted = next
  if next.has_funnel() { @plotted = next }
  @is_playing = next == :replay and not prefers_stillness()
  if next == :replay { replays.play(1) }
}

// Two real years may have the same counts, and still don't share their imaginary ones.
pub fn choose_year(year: Year?) {
  tables.choose_year(year)
  replays.start_afresh()
}

pub fn play_or_pause() { @is_playing = not @is_playing }

pub fn play_one_year() {
  @is_playing = false
  replays.play(1)
}

pub fn switch_speed() {
  @is_fast = not @is_fast
  if @is_fast { @is_playing = true }
}

task let_years_pass {
  run while @is_playing and not tables.scores.is_empty()
  restart on @is_fast

  loop {
    await sleep(if @is_fast { 125ms } else { 800ms })
    replays.play(1)
  }
}

task rush_through_years {
  loop {
    await until @is_counting
    years_left = years_in_a_count - replays.history.years % years_in_a_count
    replays.play(min(@years_in_a_frame, years_left))
    _ = await Window.next_frame()
  }
}

task rush_through_runs {
  loop {
    await until @is_playing_runs
    replays.play_runs(min(@runs_in_a_frame, runs_in_a_count - replays.runs.count))
    _ = await Window.next_frame()
  }
}

pub fn count_further() {
  if not @is_counting { replays.play(@years_in_a_frame) }
}

pub fn prefers_stillness() -> Bool { Window.matches_media("(prefers-reduced-motion: reduce)") }
