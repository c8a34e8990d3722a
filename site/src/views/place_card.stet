// The facts about the place that the reader is looking at.
import icons { Icon }
import ../rules/standings { Standing }
import ../state/pointing
import ../state/tables
import ../story
import ../wording

pub view PlaceCard() {
  <section class="place" aria-label="One place" aria-live="polite">
    if pointing.index is some(index) {
      <Facts standing={tables.standings[index]}/>
    } else if not tables.standings.is_empty() {
      <p class="hint"><Icon name={icons.pointer}/>"Pick any dot to see its odds."</p>
    }
  </section>
}

view Facts(standing: Standing) {
  live rank = wording.ordinal(standing.rank)

  <div class="facts">
    <header>
      <h3>{standing.name}</h3>
      <span class="key verdict {standing.verdict().name}">{standing.verdict().label}</span>
    </header>
    <dl>
      <dt>"Real result"</dt>
      <dd>"{wording.out_of(standing.score)} ({wording.percent(standing.score.rate())})"</dd>
      <dt>"Rank"</dt>
      <dd>
        if standing.is_tied(tables.standings) { "Equal {@rank}" } else { {@rank} }
      </dd>
      <dt>"Luck's range"</dt>
      <dd>{wording.from_to(standing.range)}</dd>
    </dl>
    <p>{story.of_odds(standing.score, tables.funnel.chance)}</p>
  </div>
}
