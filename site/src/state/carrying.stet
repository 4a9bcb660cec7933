// The mark that the Move tool has picked up. The plate doesn't change until it's put down.
import ../rules/grid { Node, Point, Shift }
import ../rules/plate { Mark, Plate }
import ./bench
import ./marking

pub type Holder = pointer(Int) | keyboard

// `from` is where the hand took hold of the mark, and `shift` is how far it has gone since.
pub data Carry { plate: Plate, mark: Mark, holder: Holder, from: Point, shift: Shift = Shift {} }

// Until it's been carried somewhere, a dashed mark is still where there's no room for it.
pub fn Carry.can_land(self) -> Bool {
  if @shift == Shift {} { return @mark.fits(@plate.shape.outline()) }
  var tried = copy @plate
  tried.move(@mark, @shift) is none
}

pub var carry: Carry? = none
pub live holder = @carry?.holder

// Returns where the hand took hold, or none if there's no mark here.
pub fn pick_up(at: Point, holder: Holder) -> Point? {
  mark = try bench.plate.mark_at(at)

  // The arrow keys go from node to node, though a mouse may have left the aim between them.
  from = if holder == :keyboard { Node.nearest(at).point() } else { at }
  @carry = Carry { plate: bench.plate, mark, holder, from }
  marking.clear_refusal()
  from
}

pub fn follow(aim: Point) {
  if edit @carry is some(carry) { carry.shift = Shift.between(carry.from, aim) }
}

pub fn put_down() {
  Carry { plate, mark, shift, .. } = @carry.take() else return
  if plate == bench.plate { marking.move(mark, shift) }
}

pub fn call_off() { @carry = none }

task call_off_on_change {
  restart on bench.plate

  if @carry?.plate != bench.plate { call_off() }
}
