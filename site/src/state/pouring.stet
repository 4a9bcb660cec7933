// The Pour tool gives a pinch of sand at each press, and a stream while a pointer is held down.
import ../rules/grid { Point }
import ./tray

const pinch = 300
const grains_per_second = 5000.0

type Spout { pointer: Int, at: Point }

var spout: Spout? = none

// The pointer that's held down to pour.
pub live pointer = @spout?.pointer

pub fn pour_pinch(at: Point) { tray.pour(at, at, pinch) }
pub fn start(pointer: Int, at: Point) { @spout = Spout { pointer, at } }
pub fn stop() { @spout = none }

pub fn follow(aim: Point) {
  if edit @spout is some(spout) { spout.at = aim }
}

task stream {
  run while @spout is not none

  var from = @spout?.at else return
  var last_frame = await Window.next_frame()
  loop {
    now = await Window.next_frame()
    to = @spout?.at else return
    seconds = min(now - last_frame, 50.0) / 1000.0
    tray.pour(from, to, (grains_per_second * seconds).to_int_clamped(0, 1000))
    from = to
    last_frame = now
  }
}
