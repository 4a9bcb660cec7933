// The sand on the plate, and the trembling that moves it.
import ../rules/dice { Dice }
import ../rules/grid { Point }
import ../rules/sand { Grain, Pigment, Sand }
import ../rules/shaking { Tremor }
import ./bench
import ./tuner

const handful = 16_000

// After each disturbance the plate rings for this long, and dies away toward the end.
const ring_seconds = 8.0
const fade_seconds = 2.0
const rattle_seconds = 0.45
const fall_seconds = 0.5

// Grains that were spilled together, and are still in sight. They've already been counted.
pub data Fall { grains: List<Grain>, progress: F64 = 0.0 }

pub var pile = Sand()
pub var pigment = Pigment.sky
pub var falls: List<Fall> = []

// This counts up whenever the sand may look different.
pub var frame = 0

var rolls = Dice(u32(Random.below(1_000_000)))
var seconds_left = 0.0
var rattle_left = 0.0

pub live strength = min(@seconds_left / fade_seconds, 1.0)
live is_moving = @seconds_left > 0.0 or not @falls.is_empty()
pub live is_full = @pile.grains.size == sand.capacity

pub fn choose_pigment(choice: Pigment) { @pigment = choice }

pub fn sprinkle() {
  land(sand.sprinkling(bench.surface, handful, @pigment, edit @rolls))
}

pub fn pour(from: Point, to: Point, count: Size) {
  land(sand.stream(from, to, count, @pigment, edit @rolls))
}

fn land(grains: [Grain]) {
  drop(@pile.pour(grains, bench.surface))
  disturb()
}

pub fn tip_off() {
  drop(@pile.tip_off())
  disturb()
}

pub fn knock() {
  @rattle_left = rattle_seconds
  disturb()
}

// Sets the plate ringing again.
pub fn disturb() { @seconds_left = ring_seconds }

fn drop(take grains: List<Grain>) {
  if not grains.is_empty() { @falls.push(Fall { grains }) }
}

pub fn start_afresh(colors: [Pigment]) {
  @pile = Sand()
  @falls = []
  land(sand.opening(bench.surface, colors, edit @rolls))
}

// The page opens with sand already falling into place, unless a link has brought its own.
task greet {
  if @pile.poured == 0 { start_afresh([]) }
}

task follow_pattern {
  restart on tuner.heights, bench.plate

  drop(@pile.spill(bench.surface))
  disturb()
}

task tremble {
  run while @is_moving

  var last_frame = await Window.next_frame()
  loop {
    now = await Window.next_frame()

    // A hidden tab gets no frames, so a long gap counts as a short one.
    advance((now - last_frame).clamp(0.0, 50.0) / 1000.0)
    last_frame = now
  }
}

fn advance(seconds: F64) {
  for edit fall in @falls { fall.progress += seconds / fall_seconds }
  @falls.retain(fall => fall.progress < 1.0)
  @frame += 1

  if @rattle_left > 0.0 {
    shaking.rattle(edit @pile, seconds, bench.surface, edit @rolls)
    @rattle_left -= seconds
  } else {
    shake(seconds)
  }
}

fn shake(seconds: F64) {
  // The sand waits for a changed plate's own patterns.
  tuning = tuner.latest else return
  shake_by(Tremor.of(bench.plate, tuning, @strength, seconds) else return)
  @seconds_left = max(@seconds_left - seconds, 0.0)
}

fn shake_by(tremor: Tremor) {
  // It spares every pin that's in the plate now, and not just those of an earlier plate.
  proved require tremor.pins == bench.plate.pins

  drop(shaking.shake(edit @pile, tremor, bench.surface, edit @rolls))
}
