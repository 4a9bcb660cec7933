// What the visitor is doing over the plate, with a pointer or the keyboard.
import ../rules/grid { Node, Point }
import ./tray

const pinch = 300
const grains_per_second = 8000.0

// Where the hand is, if it's over the plate's table.
pub var aim: Point? = none

// The pointer that's held down to pour. While there is one, any other is ignored.
var spout: Int? = none

pub fn move(pointer: Int, to: Point) {
  if @spout is none or @spout == pointer { @aim = to }
}

pub fn press(pointer: Int, at: Point) {
  if @spout is not none { return }
  @aim = at
  @spout = pointer
  use_tool()
}

pub fn release(pointer: Int) {
  if @spout == pointer { @spout = none }
}

pub fn withdraw() {
  if @spout is none { @aim = none }
}

pub fn nudge(right: F64, down: F64) {
  @aim = Node.nearest((@aim else grid.center) + Point { x: right, y: down }).point()
}

pub fn use_tool() {
  at = @aim else grid.center
  tray.pour(at, at, pinch)
}

task keep_pouring {
  run while @spout is not none

  var from = @aim else return
  var last_frame = await Window.next_frame()
  loop {
    now = await Window.next_frame()
    to = @aim else return
    seconds = min(now - last_frame, 50.0) / 1000.0
    tray.pour(from, to, (grains_per_second * seconds).to_int_clamped(0, 1000))
    from = to
    last_frame = now
  }
}

// A button that's let go in another window is never reported.
task stop_when_away {
  loop {
    await Window.wait_for(["blur"])
    @spout = none
  }
}
