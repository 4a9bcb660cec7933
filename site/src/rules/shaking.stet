// How sand moves on a plate that trembles. The more the plate swings under a grain, the farther the
// grain hops, and its hops lean toward stiller ground.
import ./dice { Dice }
import ./grid { Field, Point, Sample }
import ./sand { Grain, Sand }

// How far a grain leans and scatters in one hop, where the plate swings the most.
const lean = 0.55
const scatter = 1.1

// Gives every grain one hop, and returns those that fell off. The strength runs from 0 to 1.
pub fn shake(
  edit sand: Sand,
  heights: Field,
  surface: Field,
  strength: F64,
  edit dice: Dice,
) -> List<Grain> {
  claim sand.poured == old sand.poured and sand.spilled == old sand.spilled + result.size
  claim every grain in sand.grains { grain.is_on(surface) }

  var crowd = Crowd.of(sand.grains)
  sand.move_each(from => {
    to = from + hop(heights.sample(from), crowd.is_heaped(from), edit dice) * strength
    if crowd.try_move(from, to) { to } else { from }
  })

  sand.spill(surface)
}

fn hop(ground: Sample, is_heaped: Bool, edit dice: Dice) -> Point {
  pull = lean * ground.value / (ground.slope.length() + 0.02)

  // A heap slumps even where the plate is still.
  spread = scatter * ground.value.abs().sqrt() + (if is_heaped { 0.4 } else { 0.0 })
  Point {
    x: spread * dice.wobble() - pull * ground.slope.x,
    y: spread * dice.wobble() - pull * ground.slope.y,
  }
}

// A spot is about the size of a grain.
const spots_per_cell = 7
const spots_across = grid.cells * spots_per_cell

// How many grains lie on each spot. They get in each other's way, so more sand makes a wider line,
// and a color that's poured later settles along the outside of the first.
type Crowd { counts: List<u16> }

fn Crowd.of(grains: [Grain]) -> Crowd {
  var counts = List.filled(spots_across * spots_across, u16(0))
  for grain in grains { counts[spot(grain.at)] += 1 }
  Crowd { counts }
}

fn spot(point: Point) -> Int {
  column = (point.x * F64(spots_per_cell)).to_int_clamped(0, spots_across - 1)
  row = (point.y * F64(spots_per_cell)).to_int_clamped(0, spots_across - 1)
  row * spots_across + column
}

fn Crowd.is_heaped(self, point: Point) -> Bool { @counts[spot(point)] > 1 }

// A grain never climbs, so it moves only to a spot that has fewer grains than its own.
fn Crowd.try_move(edit self, from: Point, to: Point) -> Bool {
  (here, there) = (spot(from), spot(to))
  if here != there and @counts[there] >= @counts[here] { return false }
  @counts[here] -= 1
  @counts[there] += 1
  true
}
