// How sand moves on a plate that trembles. The more the plate swings under a grain, the farther the
// grain hops, and its hops lean toward stiller ground.
import ./dice { Dice }
import ./grid { Field, Point }
import ./sand { Grain, Sand, are_same_grains }

// How far a grain leans and scatters in a second, where the plate swings the most.
const lean = 16.0
const scatter = 8.0
const knock_scatter = 45.0

// How many grains it takes to widen the ridges by a cell on each side.
const grains_per_cell = 28_000.0

// A moment of trembling. Its strength runs from 0 to 1.
pub data Tremor { heights: read Field, strength: F64, seconds: F64 }

// Gives every grain one hop, and returns those that fell off.
pub fn shake(edit sand: Sand, tremor: Tremor, surface: Field, edit dice: Dice) -> List<Grain> {
  claim sand.poured == old sand.poured and sand.spilled == old sand.spilled + result.size
  claim every grain in sand.grains { grain.is_on(surface) }

  // Each grain keeps its color and its turn, and falls only if it came down off the plate.
  claim any landed: List<Grain> {
    are_same_grains(landed, old sand.grains)
      and sand.grains == landed.filter(grain => grain.is_on(surface))
      and result == landed.filter(grain => not grain.is_on(surface))
  }

  sand.move_each((earlier, grain) => tremor.hop(grain.at(), berth(grain, earlier), edit dice))
  sand.spill(surface)
}

// How near a grain has to come to a still line before it rests. The grains that were poured earlier
// are in its way, so more sand makes a wider ridge, with each new color along the outside. A few
// heavy grains stop well short, and give the ridge a dusty fringe.
fn berth(grain: Grain, earlier: Int) -> F64 {
  weight = F64(grain.weight)
  F64(earlier) / grains_per_cell + 0.1 * weight / (263.0 - weight)
}

// Where the grain lands, or none if it's at rest.
fn Tremor.hop(self, from: Point, near_enough: F64, edit dice: Dice) -> Point? {
  ground = @heights.sample(from)
  steepness = ground.slope.length() + 0.002
  swing = ground.value.abs()

  // The swing over the steepness is about the distance to the nearest still line.
  if swing <= near_enough * steepness { return none }
  vigor = @strength * swing.sqrt()
  pull = lean * vigor * @seconds * ground.value.sign() / steepness
  from - ground.slope * pull + random_step(scatter * vigor, @seconds, edit dice)
}

// A moment of the rattle after a knock, which spreads the sand out again and spills none of it.
// Without it, a new pattern's lines would be bare wherever the old one had left no sand.
pub fn rattle(edit sand: Sand, seconds: F64, surface: Field, edit dice: Dice) {
  claim sand.poured == old sand.poured and sand.spilled == old sand.spilled
  claim are_same_grains(sand.grains, old sand.grains)
  claim every i, grain in old sand.grains {
    if grain.is_on(surface) { sand.grains[i].is_on(surface) }
  }

  sand.move_each((_, grain) => {
    to = grain.at() + random_step(knock_scatter, seconds, edit dice)
    if grain.moved_to(to).is_on(surface) { to } else { none }
  })
}

// Random steps add up as the root of their number, so sand scatters alike at any frame rate.
fn random_step(reach: F64, seconds: F64, edit dice: Dice) -> Point {
  Point { x: dice.wobble(), y: dice.wobble() } * (reach * seconds.sqrt())
}
