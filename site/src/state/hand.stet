// What the visitor is doing over the plate, with a pointer or the keyboard.
import ../rules/grid { Node, Point }
import ../rules/plate { Hole, HoleSize, Mark, Refusal }
import ../rules/repeat { Repeat }
import ./bench
import ./tray

const pinch = 300
const grains_per_second = 5000.0

pub type Tool = pour | punch | pin | remove

pub var tool = Tool.pour
pub var hole_size = HoleSize.medium
pub var repetition = Repeat.once

// Why the tool's last use was turned down, in whole or in part.
pub var refusal: Refusal? = none

// Where the hand is, if it's over the plate's table.
pub var aim: Point? = none

// The pointer that's held down to pour. While there is one, any other is ignored.
var spout: Int? = none

pub fn pick_up(choice: Tool) {
  @tool = choice
  @spout = none
  @refusal = none
}

pub fn choose_hole_size(choice: HoleSize) { @hole_size = choice }
pub fn choose_repetition(choice: Repeat) { @repetition = choice }

pub fn move(pointer: Int, to: Point) {
  if @spout is none or @spout == pointer { @aim = to }
}

pub fn press(pointer: Int, at: Point) {
  if @spout is not none { return }
  @aim = at
  if @tool == :pour { @spout = pointer }
  use_tool()
}

pub fn release(pointer: Int) {
  if @spout == pointer { @spout = none }
}

pub fn withdraw() {
  if @spout is none { @aim = none }
}

pub fn nudge(right: F64, down: F64) {
  @aim = Node.nearest((@aim else grid.center) + Point { x: right, y: down }).point()
}

pub fn use_tool() {
  at = @aim else grid.center
  match @tool {
    :pour => tray.pour(at, at, pinch)
    :punch | :pin => add(targets(at))
    :remove => remove(targets(at))
  }
}

// The marks that the tool would add or remove, if it were used here.
pub fn targets(at: Point) -> List<Mark> {
  node = Node.nearest(at)
  sides = bench.plate.shape.sides
  match @tool {
    :pour => []
    :punch => @repetition.copies(:hole(Hole { center: node.point(), size: @hole_size }), sides)
    :pin => @repetition.copies(:pin(node), sides)
    :remove => if bench.plate.mark_at(at) is some(mark) { [mark] } else { [] }
  }
}

fn add(marks: [Mark]) {
  var changed = bench.plate
  @refusal = none
  for mark in marks {
    if changed.add(mark) is some(reason) { complain(reason) }
  }

  bench.change_to(changed)
}

pub fn remove(marks: [Mark]) {
  var changed = bench.plate
  for mark in marks { changed.remove(mark) }
  bench.change_to(changed)
}

action complain(reason: Refusal) {
  restart if running

  @refusal = reason
  await sleep(4s)
  @refusal = none
}

task keep_pouring {
  run while @spout is not none

  var from = @aim else return
  var last_frame = await Window.next_frame()
  loop {
    now = await Window.next_frame()
    to = @aim else return
    seconds = min(now - last_frame, 50.0) / 1000.0
    tray.pour(from, to, (grains_per_second * seconds).to_int_clamped(0, 1000))
    from = to
    last_frame = now
  }
}

// A button that's let go in another window is never reported.
task stop_when_away {
  loop {
    await Window.wait_for(["blur"])
    @spout = none
  }
}
