// Where the visitor aims over the plate, and what a pointer or the keyboard sets going there.
import ../rules/grid { Node, Point }
import ./carrying { Holder }
import ./marking
import ./pouring
import ./toolbox

// Where the hand is, if it's over the plate's table.
pub var aim: Point? = none

// While one pointer pours or carries, any other is ignored.
live busy_pointer = if carrying.holder is some(:pointer(id)) { some(id) } else { pouring.pointer }
live is_idle = pouring.pointer is none and carrying.holder is none

fn aim_at(point: Point) {
  @aim = point
  pouring.follow(point)
  carrying.follow(point)
}

fn use_tool(at: Point, holder: Holder) {
  match toolbox.tool {
    :pour => {
      pouring.pour_pinch(at)
      if holder is :pointer(pointer) { pouring.start(pointer, at) }
    }
    :punch | :pin => marking.add(toolbox.targets(at))
    :move => if carrying.pick_up(at, holder) is some(grip) { @aim = grip }
    :remove => marking.remove(toolbox.targets(at))
  }
}

pub fn pointer_down(pointer: Int, at: Point) {
  if @busy_pointer is not none { return }

  // This takes over from the keyboard.
  carrying.call_off()
  @aim = at
  use_tool(at, :pointer(pointer))
}

pub fn pointer_move(pointer: Int, to: Point) {
  if @is_idle or @busy_pointer == pointer { aim_at(to) }
}

pub fn pointer_up(pointer: Int, at: Point) {
  if pouring.pointer == pointer { pouring.stop() }
  if carrying.holder == Holder.pointer(pointer) {
    aim_at(at)
    carrying.put_down()
  }
}

pub fn pointer_cancel(pointer: Int) {
  if @busy_pointer == pointer { toolbox.stop_work() }
}

// The pointer or the focus has left the plate.
pub fn withdraw() {
  if @is_idle { @aim = none }
}

// A key isn't held through a move as a pointer is, so a second press puts the mark down.
pub fn press_key() {
  match carrying.holder {
    none => use_tool(@aim else grid.center, :keyboard)
    some(:keyboard) => carrying.put_down()
    some(:pointer(_)) => {}
  }
}

pub fn nudge(right: F64, down: F64) {
  if carrying.holder is some(:pointer(_)) { return }
  aim_at(Node.nearest((@aim else grid.center) + Point { x: right, y: down }).point())
}

pub fn lose_focus() {
  if carrying.holder == Holder.keyboard { carrying.call_off() }
  withdraw()
}

// A button that's let go in another window is never reported.
task stop_when_away {
  loop {
    await Window.wait_for(["blur"])
    toolbox.stop_work()
  }
}
