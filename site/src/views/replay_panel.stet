// The controls for the imaginary years, and how the latest one turned out.
import icons { Icon }
import ../state/replays
import ../state/tables
import ../state/tour
import ../story
import ../wording

pub view ReplayPanel() {
  live year = replays.history.latest()

  <div class="transport">
    <button on.click={tour.play_or_pause()}>
      if tour.is_playing {
        <Icon name={icons.pause}/>"Pause"
      } else {
        <Icon name={icons.play}/>"Play"
      }
    </button>
    <button on.click={tour.play_one_year()}><Icon name={icons.step_forward}/>"One year"</button>
    <button aria-pressed={tour.is_fast} on.click={tour.switch_speed()}>
      <Icon name={icons.fast_forward}/>"Fast"
    </button>
  </div>
  <dl class="finishers">
    <dt>"First"</dt>
    <dd>{story.of_finishers(tables.standings, @year, it => it.is_first)}</dd>
    <dt>"Last"</dt>
    <dd>{story.of_finishers(tables.standings, @year, it => it.is_last)}</dd>
  </dl>
}

pub view YearBadge() {
  <p class="year">{wording.year_label(replays.history.years)}</p>
}
