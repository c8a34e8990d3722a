// The canvas, and the loop that paints it.
import browser
import ../picture/chart { Chart, places_on_grid }
import ../picture/geometry { Area, Point }
import ../picture/ink { Pen }
import ../picture/marks { marks_for, name_near }
import ../picture/motion { Motion }
import ../picture/paint { Subject, paint }
import ../picture/paint_focus { Focus }
import ../rules/judged_record { JudgedRecord }
import ../rules/odds { Odds }
import ../state/pointing
import ../state/replays
import ../state/tables
import ../state/tour

var bounds = Area { right: 800.0, bottom: 560.0 }
var needs_paint = true

// Judging is slow, so it waits for Track record, and is done again only if the places shown change.
live places_shown = places_on_grid(tables.record, @bounds)
live judged = JudgedRecord(tables.record, @places_shown, tables.level)
live record = if tour.scene == :record { @judged } else { JudgedRecord.empty() }

live chart = Chart(tables.league.headings, tables.survey, @record, tour.plotted, @bounds)
live marks = marks_for(@chart, tour.scene, replays.history)

live focus = pointing.name.map(name => Focus {
  name,
  odds: pointing.index.map(index => Odds(tables.scores[index].tries, tables.funnel.chance)),
})

live subject = Subject { chart: @chart, marks: @marks, focus: @focus, history: replays.history }

task notice_changes {
  restart on @subject, tour.scene

  @needs_paint = true
}

fn measure(canvas: HTMLCanvasElement) {
  @bounds = Area { right: F64(canvas.client_width), bottom: F64(canvas.client_height) }
}

// The loop sleeps while the picture is still.
fn keep_painted(canvas: HTMLCanvasElement) {
  pen = canvas.get_context("2d") else return
  measure(canvas)
  ResizeObserver(_ => measure(canvas)).observe(canvas)
  var motion = Motion {}, last_frame = 0.0
  loop {
    await until @needs_paint
    now = await Window.next_frame()
    @needs_paint = motion.advance(seconds_to_move(now - last_frame), tour.scene, @marks)
    last_frame = now
    wipe(pen)
    paint(pen, @subject, motion)
  }
}

// A long gap means that the loop was asleep, so it counts as a short one. For someone who asks for
// less motion, a single step is long enough for everything to arrive.
fn seconds_to_move(gap_ms: F64) -> F64 {
  if tour.prefers_stillness() { 60.0 } else { min(gap_ms, 50.0) / 1000.0 }
}

// The canvas gets a pixel for each of the screen's, and the pen goes on counting in CSS pixels.
fn wipe(pen: Pen) {
  (canvas, density) = (pen.canvas, window.device_pixel_ratio)
  width = (@bounds.right * density).round().to_int_clamped(1, 16_384)
  height = (@bounds.bottom * density).round().to_int_clamped(1, 16_384)
  if canvas.width != width { canvas.width = width }
  if canvas.height != height { canvas.height = height }
  pen.set_transform(density, 0, 0, density, 0, 0)
  pen.clear_rect(0, 0, @bounds.right, @bounds.bottom)
}

fn name_under(event: PointerEvent) -> Text? {
  name_near(Point(event.x, event.y), @marks, tour.scene)
}

fn press_key(event: KeyEvent) {
  match event.key {
    "ArrowDown" | "ArrowRight" | "Enter" | " " => pointing.step(1)
    "ArrowUp" | "ArrowLeft" => pointing.step(-1)
    "Escape" => pointing.choose(none)
    else => return
  }

  event.prevent_default()
}

pub view Stage() {
  <canvas
    role="button"
    aria-roledescription="chart"
    aria-label="{tour.scene.description}. The arrow keys pick a place."
    tabindex="0"
    class.is-on-a-place={pointing.is_on_a_place}
    on.pointermove={if not event.touch { pointing.point_at(name_under(event)) }}
    on.pointerleave={pointing.point_at(none)}
    on.click={pointing.choose(name_under(event))}
    on.keydown={press_key(event)}
    on.mount={await keep_painted(element)}
  ></canvas>
}
