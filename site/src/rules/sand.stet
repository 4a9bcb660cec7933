// The sand, and the count of where every grain has gone.
import math { tau }
import ./dice { Dice }
import ./grid { Field, Point }

// The most grains that the plate holds. More would bury the lines, and slow the page.
pub const capacity = 80_000

// How many grains the page opens with, and a link too.
pub const opening_count = 32_000

pub const stream_radius = 5.0

// Saved prints name a pigment by its position here, so add any new one at the end.
pub table Pigment | label: Str {
  ivory           | "Ivory"
  saffron         | "Saffron"
  coral           | "Coral"
  rose            | "Rose"
  sky             | "Sky"
  jade            | "Jade"
}

// A grain's place is kept in whole steps, since a browser would store each float apart from its
// grain, and take several times as long to go through them.
const steps_per_cell = 256.0

// No two grains are quite alike. A heavier one is harder to shift, and comes to rest sooner.
pub data Grain { x: u16, y: u16, pigment: Pigment, weight: u8 }

pub fn Grain.new(at: Point, pigment: Pigment, weight: u8) -> Grain {
  Grain { x: to_steps(at.x), y: to_steps(at.y), pigment, weight }
}

pub fn Grain.at(self) -> Point {
  Point { x: F64(@x) / steps_per_cell, y: F64(@y) / steps_per_cell }
}

pub fn Grain.moved_to(self, point: Point) -> Grain { Grain(point, @pigment, @weight) }

// The same grains in the same order, wherever they lie.
pub spec fn are_same_grains(now: [Grain], before: [Grain]) -> Bool {
  now.size == before.size and every i, grain in now {
    grain.pigment == before[i].pigment and grain.weight == before[i].weight
  }
}

// A place beyond the grid becomes one on its border, which no plate reaches.
fn to_steps(cells: F64) -> u16 {
  u16((cells.clamp(0.0, grid.width) * steps_per_cell + 0.5).to_int_clamped(0, 65_535))
}

pub type Sand {
  pub readonly grains: List<Grain> = [],
  pub readonly spilled: Int = 0,
  pub readonly poured: Int = 0,
}
  // The grains on the surface plus those spilled always equal the number poured.
  claim @grains.size + @spilled == @poured
  claim @spilled >= 0 and @grains.size <= capacity

pub fn Sand.new() -> Sand { Sand {} }

// The surface is a plate's, which is positive wherever there's something to lie on.
pub fn Grain.is_on(self, surface: Field) -> Bool { surface.at(@at()) >= 0.0 }

// Returns the grains that missed the plate, which are spilled. Once the plate is full, the rest
// stay in the jar.
pub fn Sand.pour(edit self, grains: [Grain], surface: Field) -> ignorable List<Grain> {
  claim @poured == old @poured + grains.size or @grains.size == capacity
  claim old @poured <= @poured <= old @poured + grains.size
  claim @spilled == old @spilled + result.size
  claim every grain in result { not grain.is_on(surface) }

  // Those that land go after the grains that were there, in the order that they came.
  claim @grains
    == old @grains + grains[..@poured - old @poured].filter(grain => grain.is_on(surface))
  claim result == grains[..@poured - old @poured].filter(grain => not grain.is_on(surface))

  var missed = List<Grain>()
  for grain in grains {
    // Those that have missed are counted as spilled after the loop.
    invariant @grains.size + @spilled + missed.size == @poured

    if @grains.size == capacity { break }
    @poured += 1
    if grain.is_on(surface) { @grains.push(grain) } else { missed.push(grain) }
  }

  @spilled += missed.size
  missed
}

// `destination` is also told how many of the grains on the plate were poured before this one. It
// returns none for a grain that stays put.
pub fn Sand.move_each(edit self, destination: fn(Int, Grain) -> Point?) {
  claim @poured == old @poured and @spilled == old @spilled
  claim are_same_grains(@grains, old @grains)

  @grains = List.filled_by(@grains.size, i => {
    grain = @grains[i]
    if destination(i, grain) is some(to) { grain.moved_to(to) } else { grain }
  })
}

// Spills each grain that has no plate under it, and returns those.
pub fn Sand.spill(edit self, surface: Field) -> List<Grain> {
  claim every grain in @grains { grain.is_on(surface) }
  claim every grain in result { not grain.is_on(surface) }
  claim @poured == old @poured and @spilled == old @spilled + result.size
  claim @grains == (old @grains).filter(grain => grain.is_on(surface))
  claim result == (old @grains).filter(grain => not grain.is_on(surface))

  var kept = List<Grain>(), fallen = List<Grain>()
  for i, grain in @grains {
    invariant kept.size + fallen.size == i

    if grain.is_on(surface) { kept.push(grain) } else { fallen.push(grain) }
  }

  @grains = kept
  @spilled += fallen.size
  fallen
}

// Spills every grain, and returns them.
pub fn Sand.tip_off(edit self) -> List<Grain> {
  claim @grains.is_empty() and @poured == old @poured
  claim result == old @grains

  @spilled += @grains.size
  replace(edit @grains, [])
}

// Grains from a spout that moves in a line, which land thickest right under it.
pub fn stream(
  from: Point,
  to: Point,
  count: Size,
  pigment: Pigment,
  edit dice: Dice,
) -> List<Grain> {
  List.filled_by(count, _ => {
    spout = from + (to - from) * dice.roll()
    landing = spout + Point { x: stream_radius * dice.wobble(), y: 0.0 }.turned(tau * dice.roll())
    Grain(landing, pigment, dice.byte())
  })
}

// Grains that are spread evenly over the plate.
pub fn sprinkling(surface: Field, count: Size, pigment: Pigment, edit dice: Dice) -> List<Grain> {
  claim result.size == count
  claim every grain in result { grain.is_on(surface) and grain.pigment == pigment }

  var grains = List<Grain>()
  while grains.size < count {
    grain = Grain(Point { x: dice.roll(), y: dice.roll() } * grid.width, pigment, dice.byte())
    if grain.is_on(surface) { grains.push(grain) }
  }

  grains
}

// The sand that a link opens with, or with no colors the page itself.
pub fn opening(surface: Field, colors: [Pigment], edit dice: Dice) -> List<Grain> {
  require colors.size <= Pigment.all.size
  claim result.size == 32_000 and every grain in result { grain.is_on(surface) }

  // The colors follow each other in equal shares, and the remainder goes to the first.
  claim if colors.is_empty() {
    every i, grain in result {
      grain.pigment == if i < 16_000 { :saffron } else { :coral }
    }
  } else {
    every i, grain in result { grain.pigment == colors[turn_of(i, colors.size)] }
  }

  used: List<Pigment> = if colors.is_empty() { [:saffron, :coral] } else { copy colors }
  var grains = List<Grain>()
  for i, color in used {
    invariant grains.size
      == i * (opening_count / used.size) + if i == 0 { 0 } else { opening_count % used.size }
    invariant every at, grain in grains { grain.pigment == used[turn_of(at, used.size)] }

    remainder = if i == 0 { opening_count % used.size } else { 0 }
    grains.append(sprinkling(surface, opening_count / used.size + remainder, color, edit dice))
  }

  grains
}

spec fn turn_of(grain: Int, color_count: Int) -> Int {
  max(grain - 32_000 % color_count, 0) / (32_000 / color_count)
}

// Each color once, in the order of its oldest grain.
pub fn colors_of(grains: [Grain]) -> List<Pigment> {
  claim every color: Pigment {
    result.has(color) == grains.any(grain => grain.pigment == color)
  }

  claim every later in 0..result.size {
    every earlier in 0..later {
      oldest(grains, result[earlier]) < oldest(grains, result[later])
    }
  }

  var colors = List<Pigment>()
  for grain in grains {
    if not colors.has(grain.pigment) { colors.push(grain.pigment) }
  }

  colors
}

spec fn oldest(grains: [Grain], color: Pigment) -> Int {
  grains.find_where(grain => grain.pigment == color) else grains.size
}
