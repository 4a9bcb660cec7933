// The sand, and the count of where every grain has gone.
import math { tau }
import ./dice { Dice }
import ./grid { Field, Point }

// The most grains that the plate holds. More would bury the lines, and slow the page.
pub const capacity = 60_000

pub type Pigment = ivory | saffron | coral | rose | sky | jade

pub data Grain { at: Point, pigment: Pigment }

pub type Sand {
  pub readonly grains: List<Grain> = [],
  pub readonly spilled: Int = 0,
  pub readonly poured: Int = 0,
}
  // The grains on the surface plus those spilled always equal the number poured.
  claim @grains.size + @spilled == @poured
  claim @spilled >= 0 and @grains.size <= capacity

pub fn Sand.new() -> Sand { Sand {} }

// The surface is a plate's, which is positive wherever there's something to lie on.
pub fn Grain.is_on(self, surface: Field) -> Bool { surface.at(@at) >= 0.0 }

// A grain that misses the plate is spilled. Once the plate is full, the rest stay in the jar.
pub fn Sand.pour(edit self, grains: [Grain], surface: Field) {
  claim @poured == old @poured + grains.size or @grains.size == capacity
  claim old @poured <= @poured <= old @poured + grains.size

  for grain in grains {
    if @grains.size == capacity { return }
    @poured += 1
    if grain.is_on(surface) { @grains.push(grain) } else { @spilled += 1 }
  }
}

pub fn Sand.move_each(edit self, destination: fn(Point) -> Point) {
  claim @poured == old @poured and @spilled == old @spilled

  for edit grain in @grains { grain.at = destination(grain.at) }
}

// Spills each grain that has no plate under it, and returns those.
pub fn Sand.spill(edit self, surface: Field) -> List<Grain> {
  claim every grain in @grains { grain.is_on(surface) }
  claim every grain in result { not grain.is_on(surface) }
  claim @poured == old @poured and @spilled == old @spilled + result.size

  fallen = @grains.filter(grain => not grain.is_on(surface))
  @grains.retain(grain => grain.is_on(surface))
  @spilled += fallen.size
  fallen
}

// Spills every grain, and returns them.
pub fn Sand.tip_off(edit self) -> List<Grain> {
  claim @grains.is_empty() and @poured == old @poured

  @spilled += @grains.size
  replace(edit @grains, [])
}

// Grains from a spout that moves in a line, which land thickest right under it.
pub fn stream(
  from: Point,
  to: Point,
  count: Size,
  pigment: Pigment,
  edit dice: Dice,
) -> List<Grain> {
  List.filled_by(count, _ => {
    spout = from + (to - from) * dice.roll()
    Grain {
      at: spout + Point { x: 5.0 * dice.wobble(), y: 0.0 }.turned(tau * dice.roll()),
      pigment,
    }
  })
}

// Grains that are spread evenly over the plate.
pub fn sprinkling(surface: Field, count: Size, pigment: Pigment, edit dice: Dice) -> List<Grain> {
  var grains = List<Grain>()
  while grains.size < count {
    grain = Grain { at: Point { x: dice.roll(), y: dice.roll() } * grid.width, pigment }
    if grain.is_on(surface) { grains.push(grain) }
  }

  grains
}
