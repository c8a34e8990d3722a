import site
import widgets/dialog
import widgets/tabs
import widgets/toasts
import ./state/tables
import ./state/tour
import ./views/editors { FirstEntry, OpenEditor }
import ./views/masthead { Masthead }
import ./views/narration { Narration }
import ./views/place_card { PlaceCard }
import ./views/replay_panel { YearBadge }
import ./views/results { Results }
import ./views/small_print { SmallPrint }
import ./views/stage { Stage }
import ./views/steps { Legend, Steps }

const config = site.Config { base: "./" }

// Your own table has no original to go back to, so nothing on the page resets it without a yes.
claim before tables.reset(target) { target != :own or dialog.confirm returned true }

view Page() {
  <div class="page dark">
    <Masthead/>
    <main>
      if tables.is_unreadable {
        <p class="alert warning" role="alert">
          "The tables that were saved in this browser can't be read, so the page has started afresh."
        </p>
      }
      <Steps/>
      <tabs.Panel id="steps" class="theater">
        <Narration/>
        <figure id="stage" class="stage">
          <Stage/>
          if tables.scores.is_empty() {
            <FirstEntry/>
          } else if tour.scene == :replay {
            <YearBadge/>
          }
          <Legend/>
        </figure>
        <PlaceCard/>
      </tabs.Panel>
      <Results key={tables.source}/>
    </main>
    <SmallPrint/>
    <OpenEditor/>
    <dialog.ConfirmDialog/>
    <toasts.ToastList/>
  </div>
}
