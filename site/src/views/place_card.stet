// The facts about the place that the reader is looking at.
import icons { Icon }
import ./editors
import ./record_card { RecordCard, RecordFinder }
import ../rules/score { Score }
import ../rules/standings { Standing }
import ../state/pointing
import ../state/replays
import ../state/tables
import ../state/tour
import ../story
import ../wording

pub view PlaceCard() {
  <section class="place" aria-label="One place" aria-live="polite">
    if tour.scene == :record {
      // The suggestions change too often for a screen reader to announce.
      <div aria-live="off"><RecordFinder/></div>
      if pointing.name is some(name) { <RecordCard name={name}/> }
    } else if pointing.index is some(index) {
      <Facts standing={tables.standings[index]}/>
      if tour.scene == :replay {
        <ThisYear standing={tables.standings[index]} score={replays.history.latest()[index]}/>
      } else if tour.scene == :trophies and not tour.is_counting {
        won = replays.history.trophies[index]
        <p class="this-year">
          "First in {won.firsts.with_noun("imaginary year")}, and last in {won.lasts.with_commas()}."
        </p>
      }
    } else if not tables.standings.is_empty() {
      <p class="hint"><Icon name={icons.pointer}/>"Pick any dot to see its odds."</p>
    }
  </section>
}

view Facts(standing: Standing) {
  live rank = wording.ordinal(standing.rank)

  <div class="facts">
    <header>
      <h3>{standing.name}</h3>
      <span class="key verdict {standing.verdict().name}">{standing.verdict().label}</span>
      <button
        class="ghost icon small"
        aria-label="Change these numbers"
        on.click={editors.edit_place(standing.name)}
      >
        <Icon name={icons.pencil}/>
      </button>
    </header>
    <dl>
      <dt>"Real result"</dt>
      <dd>"{wording.out_of(standing.score)} ({wording.percent(standing.score.rate())})"</dd>
      <dt>"Rank"</dt>
      <dd>
        if standing.is_tied { "Equal {@rank}" } else { {@rank} }
      </dd>
      <dt>"Luck's range"</dt>
      <dd>{wording.from_to(standing.range)}</dd>
    </dl>
    <p>{story.of_odds(standing.score, tables.funnel.chance)}</p>
  </div>
}

// This changes too often for a screen reader to announce.
view ThisYear(standing: Standing, score: Score) {
  <p class="this-year" aria-live="off">
    <span class="muted">{wording.year_label(replays.history.years)}</span>
    <span class="key {standing.range.verdict(score).name}">{wording.out_of(score)}</span>
  </p>
}
