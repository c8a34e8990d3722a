// The words beside the picture.
import ./replay_panel { ReplayPanel }
import ./steps { NextStep }
import ../state/tables
import ../state/tour
import ../story { Passage }

live passage = current_passage()

fn current_passage() -> Passage {
  if tables.standings.is_empty() { return story.no_places }
  match tour.scene {
    :ranking => story.of_ranking(tables.standings)
    :funnel => story.of_funnel(tables.standings, tables.level)
    :replay => story.of_replay(tables.funnel.chance)
  }
}

pub view Narration() {
  <div class="story">
    <h2 aria-live="polite">{@passage.headline}</h2>
    for paragraph in @passage.paragraphs { <p>{paragraph}</p> }
    if not tables.standings.is_empty() {
      if tour.scene == :replay { <ReplayPanel/> }
      <NextStep/>
    }
  </div>
}
