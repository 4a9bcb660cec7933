// What the visitor is doing over the plate, with a pointer or the keyboard.
import ../rules/grid { Node, Point, Shift }
import ../rules/plate { Hole, HoleSize, Mark, Plate, Refusal }
import ../rules/repeat { Repeat }
import ./bench
import ./tray

const pinch = 300
const grains_per_second = 5000.0

pub type Tool = pour | punch | pin | move | remove

pub var tool = Tool.pour
pub var hole_size = HoleSize.medium
pub var repetition = Repeat.once

// Why the tool's last use was turned down, in whole or in part.
pub var refusal: Refusal? = none

// Where the hand is, if it's over the plate's table.
pub var aim: Point? = none

// The pointer that's held down to pour.
var spout: Int? = none

pub type Holder = pointer(Int) | keyboard

// A mark that's been picked up. The plate doesn't change until it's put down.
pub data Carry { plate: Plate, mark: Mark, holder: Holder, from: Point, shift: Shift = Shift {} }

// Until it's been carried somewhere, a dashed mark is still where there's no room for it.
pub fn Carry.can_land(self) -> Bool {
  if @shift == Shift {} { return @mark.fits(@plate.shape.outline()) }
  var tried = copy @plate
  tried.move(@mark, @shift) is none
}

pub var carry: Carry? = none

// While one pointer pours or carries, any other is ignored.
live busy_pointer = if @carry?.holder is some(:pointer(id)) { some(id) } else { @spout }
live is_idle = @spout is none and @carry is none

pub fn pick_up(choice: Tool) {
  @tool = choice
  @spout = none
  @refusal = none
  call_off()
}

pub fn choose_hole_size(choice: HoleSize) { @hole_size = choice }
pub fn choose_repetition(choice: Repeat) { @repetition = choice }

pub fn move(pointer: Int, to: Point) {
  if @is_idle or @busy_pointer == pointer { aim_at(to) }
}

fn aim_at(point: Point) {
  @aim = point
  if edit @carry is some(carry) { carry.shift = Shift.between(carry.from, point) }
}

pub fn press(pointer: Int, at: Point) {
  if @busy_pointer is not none { return }

  // This takes over from the keyboard.
  call_off()
  @aim = at
  if @tool == :pour { @spout = pointer }
  if @tool == :move { lift(at, :pointer(pointer)) } else { use_tool() }
}

pub fn release(pointer: Int, at: Point) {
  if @spout == pointer { @spout = none }
  if @carry?.holder == Holder.pointer(pointer) {
    aim_at(at)
    put_down()
  }
}

pub fn interrupt(pointer: Int) {
  if @busy_pointer != pointer { return }
  @spout = none
  call_off()
}

pub fn withdraw() {
  if @is_idle { @aim = none }
}

pub fn lose_focus() {
  if @carry?.holder == Holder.keyboard { call_off() }
  withdraw()
}

pub fn nudge(right: F64, down: F64) {
  if @carry?.holder is some(:pointer(_)) { return }
  aim_at(Node.nearest((@aim else grid.center) + Point { x: right, y: down }).point())
}

pub fn use_tool() {
  at = @aim else grid.center
  match @tool {
    :pour => tray.pour(at, at, pinch)
    :punch | :pin => add(targets(at))
    :move => match @carry?.holder {
      none => lift(at, :keyboard)
      some(:keyboard) => put_down()
      some(:pointer(_)) => {}
    }
    :remove => remove(targets(at))
  }
}

// The marks that the tool would add, pick up or remove, if it were used here.
pub fn targets(at: Point) -> List<Mark> {
  node = Node.nearest(at)
  sides = bench.plate.shape.sides
  match @tool {
    :pour => []
    :punch => @repetition.copies(:hole(Hole { center: node.point(), size: @hole_size }), sides)
    :pin => @repetition.copies(:pin(node), sides)
    :move | :remove => if bench.plate.mark_at(at) is some(mark) { [mark] } else { [] }
  }
}

fn add(marks: [Mark]) {
  var changed = bench.plate
  @refusal = none
  for mark in marks {
    if changed.add(mark) is some(reason) { complain(reason) }
  }

  bench.change_to(changed)
}

pub fn remove(marks: [Mark]) {
  var changed = bench.plate
  for mark in marks { changed.remove(mark) }
  bench.change_to(changed)
}

fn lift(at: Point, holder: Holder) {
  mark = bench.plate.mark_at(at) else return

  // The arrow keys go from node to node, though a mouse may have left the aim between them.
  from = if holder == :keyboard { Node.nearest(at).point() } else { at }
  @carry = Carry { plate: bench.plate, mark, holder, from }
  @aim = from
  @refusal = none
}

fn put_down() {
  Carry { plate, mark, shift, .. } = @carry.take() else return
  if plate != bench.plate { return }
  var changed = plate
  if changed.move(mark, shift) is some(reason) { complain(reason) }
  bench.change_to(changed)
}

pub fn call_off() { @carry = none }

task call_off_on_change {
  restart on bench.plate

  if @carry?.plate != bench.plate { call_off() }
}

action complain(reason: Refusal) {
  restart if running

  @refusal = reason
  await sleep(4s)
  @refusal = none
}

task keep_pouring {
  run while @spout is not none

  var from = @aim else return
  var last_frame = await Window.next_frame()
  loop {
    now = await Window.next_frame()
    to = @aim else return
    seconds = min(now - last_frame, 50.0) / 1000.0
    tray.pour(from, to, (grains_per_second * seconds).to_int_clamped(0, 1000))
    from = to
    last_frame = now
  }
}

// A button that's let go in another window is never reported.
task stop_when_away {
  loop {
    await Window.wait_for(["blur"])
    @spout = none
    call_off()
  }
}
