// The controls that move through the story, and the key to the plot.
import icons { Icon }
import widgets/tabs
import ../rules/chance { Level }
import ../state/tables
import ../state/tour

pub view Steps() {
  <tabs.Tabs
    id="steps"
    class="steps"
    aria-label="Steps"
    items={tour.scenes}
    selected={tour.scene}
    on.select={tour.go_to(value)}
  >
    view label(scene) {
      <span class="step-number" aria-hidden="true">"{Int(scene) + 1}"</span> {scene.label}
    }
  </tabs.Tabs>
}

pub view NextStep() {
  <button class="primary next-step" on.click={tour.go_to(tour.next_scene)}>
    {tour.next_scene.invitation}
    <Icon name={icons.arrow_right}/>
  </button>
}

pub view Legend() {
  <figcaption>
    if tour.scene == :ranking {
      <span>"Equal fractions share a rank, marked with ="</span>
    } else if tour.scene == :trophies {
      <span>
        "Years spent first or last. A tie counts for all who share it, and each side has its own scale."
      </span>
    } else {
      if tour.scene == :record {
        <span class="key first">"First"</span>
        <span class="key last">"Last"</span>
        <span class="key absent">"Absent"</span>
      } else {
        <span class="key within">"Within luck"</span>
      }
      <span class="key above">"Above the range"</span>
      <span class="key below">"Below the range"</span>
      <LevelChoice/>
    }
  </figcaption>
}

view LevelChoice() {
  <div class="level">
    <span class="key luck">"Luck's range"</span>
    <div class="segmented" role="group" aria-label="How much of luck the range holds">
      for level in Level.all {
        <button
          class="small"
          aria-pressed={tables.level == level}
          on.click={tables.set_level(level)}
        >
          {level.label}
        </button>
      }
    </div>
  </div>
}
