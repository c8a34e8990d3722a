import site
import widgets/tabs
import ./state/tour
import ./views/narration { Narration }
import ./views/place_card { PlaceCard }
import ./views/replay_panel { YearBadge }
import ./views/stage { Stage }
import ./views/steps { Legend, Steps }

const config = site.Config { base: "./" }

view Page() {
  <div class="page dark">
    <header class="masthead">
      <h1>"Small villages " <em>"win everything"</em></h1>
    </header>
    <main>
      <Steps/>
      <tabs.Panel id="steps" class="theater">
        <Narration/>
        <figure class="stage">
          <Stage/>
          if tour.scene == :replay { <YearBadge/> }
          <Legend/>
        </figure>
        <PlaceCard/>
      </tabs.Panel>
    </main>
  </div>
}
