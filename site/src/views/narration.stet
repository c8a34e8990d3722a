// The words beside the picture.
import ./replay_panel { ReplayPanel }
import ./steps { NextStep }
import ../state/replays
import ../state/tables
import ../state/tour
import ../story { Passage }

// This is slow for a large place, so it's kept while the runs change the passage at every frame.
live years_above = tables.record.top_years_above(tables.level)
live passage = current_passage()

fn current_passage() -> Passage {
  if tables.standings.is_empty() { return story.no_places }
  match tour.scene {
    :ranking => story.of_ranking(tables.standings)
    :funnel => story.of_funnel(tables.standings, tables.level)
    :replay => story.of_replay(tables.scores)
    :trophies => story.of_trophies(replays.history, tour.is_counting)
    :record => story.of_record(replays.runs, @years_above, tour.is_playing_runs)
  }
}

pub view Narration() {
  <div class="story">
    if tour.scene == :ranking and tables.source.premise() is some(premise) {
      <p class="premise">{premise}</p>
    }
    <h2 aria-live="polite">{@passage.headline}</h2>
    for i, paragraph in @passage.paragraphs key i { <p>{paragraph}</p> }
    if not tables.standings.is_empty() {
      if tour.scene == :replay { <ReplayPanel/> }
      if tour.scene == :trophies {
        <button aria-disabled={tour.is_counting} on.click={tour.count_further()}>
          "Play 1,000 more years"
        </button>
      }
      <NextStep/>
    }
  </div>
}
