// How sand moves on a plate that trembles. The more the plate swings under a grain, the farther the
// grain hops, and its hops lean toward stiller ground.
import ./dice { Dice }
import ./grid { Field, Node, Point }
import ./plate { Plate }
import ./sand { Grain, Sand, are_same_grains }
import ./tuning { Tuning }

// How far a grain leans and scatters in a second, where the plate swings the most.
const lean = 16.0
const scatter = 8.0
const knock_scatter = 45.0

// How many grains it takes to widen the ridges by a cell on each side.
const grains_per_cell = 28_000.0

// A moment of trembling. Its strength runs from 0 to 1.
pub type Tremor { pub readonly pins: List<Node> = [], heights: Field, strength: F64, seconds: F64 }
  claim every pin in @pins { @heights.at_node(pin) == 0.0 }

// For a moment after a change, the tuning is still the old plate's. That gives no tremor, since its
// patterns would shake a new pin.
pub fn Tremor.of(plate: Plate, tuning: Tuning, strength: F64, seconds: F64) -> Tremor? {
  claim (result is none) == (tuning.spectrum.plate != plate)
  claim if result is some(tremor) {
    tremor.pins == plate.pins and identical(tremor.heights, tuning.heights())
  }

  if tuning.spectrum.plate != plate { return none }
  Tremor { pins: plate.pins, heights: tuning.heights(), strength, seconds }
}

spec fn Tremor.has_pin_at(self, point: Point) -> Bool {
  any pin in @pins { identical(point, pin.point()) }
}

// Gives every grain one hop, and returns those that fell off.
pub fn shake(edit sand: Sand, tremor: Tremor, surface: Field, edit dice: Dice) -> List<Grain> {
  claim sand.poured == old sand.poured and sand.spilled == old sand.spilled + result.size
  claim every grain in sand.grains { grain.is_on(surface) }

  // Each grain keeps its color and its turn, and falls only if it came down off the plate. One that
  // lies on a pin doesn't move.
  claim any landed: List<Grain> {
    are_same_grains(landed, old sand.grains)
      and every i, grain in old sand.grains {
        if tremor.has_pin_at(grain.at()) { landed[i] == grain }
      }
      and sand.grains == landed.filter(grain => grain.is_on(surface))
      and result == landed.filter(grain => not grain.is_on(surface))
  }

  hop_each(edit sand, tremor, edit dice)
  sand.spill(surface)
}

fn hop_each(edit sand: Sand, tremor: Tremor, edit dice: Dice) {
  claim are_same_grains(sand.grains, old sand.grains)
  claim every i, grain in old sand.grains {
    if tremor.has_pin_at(grain.at()) { sand.grains[i] == grain }
  }

  sand.move_each((earlier, grain) => tremor.hop(grain.at(), berth(grain, earlier), edit dice))
}

// How near a grain has to come to a still line before it rests. The grains that were poured earlier
// are in its way, so more sand makes a wider ridge, with each new color along the outside. A few
// heavy grains stop well short, and give the ridge a dusty fringe.
fn berth(grain: Grain, earlier: Int) -> F64 {
  claim if earlier >= 0 { result >= 0.0 }

  weight = F64(grain.weight)
  F64(earlier) / grains_per_cell + 0.1 * weight / (263.0 - weight)
}

// Where the grain lands, or none if it's at rest.
fn Tremor.hop(self, from: Point, near_enough: F64, edit dice: Dice) -> Point? {
  claim if @has_pin_at(from) and near_enough >= 0.0 { result is none }

  prove every pin in @pins { grid.is_nothing(@heights.at(pin.point())) } by {
    grid.still_when_sampled(@heights, pin)
  }

  ground = @heights.sample(from)
  steepness = ground.slope.length() + 0.002
  swing = ground.value.abs()

  // The swing over the steepness is about the distance to the nearest still line. The test is this
  // way round so that a swing that isn't a number moves nothing.
  is_shifted = swing > near_enough * steepness
  if not is_shifted { return none }
  vigor = @strength * swing.sqrt()
  pull = lean * vigor * @seconds * ground.value.sign() / steepness
  from - ground.slope * pull + random_step(scatter * vigor, @seconds, edit dice)
}

// A moment of the rattle after a knock, which spreads the sand out again and spills none of it.
// Without it, a new pattern's lines would be bare wherever the old one had left no sand.
pub fn rattle(edit sand: Sand, seconds: F64, surface: Field, edit dice: Dice) {
  claim sand.poured == old sand.poured and sand.spilled == old sand.spilled
  claim are_same_grains(sand.grains, old sand.grains)
  claim every i, grain in old sand.grains {
    if grain.is_on(surface) { sand.grains[i].is_on(surface) }
  }

  sand.move_each((_, grain) => {
    to = grain.at() + random_step(knock_scatter, seconds, edit dice)
    if grain.moved_to(to).is_on(surface) { to } else { none }
  })
}

// Random steps add up as the root of their number, so sand scatters alike at any frame rate.
fn random_step(reach: F64, seconds: F64, edit dice: Dice) -> Point {
  Point { x: dice.wobble(), y: dice.wobble() } * (reach * seconds.sqrt())
}
