// Adds, moves and removes the plate's marks, which are its holes and pins. Each call is one step to
// undo, if it changes anything.
import ../rules/grid { Shift }
import ../rules/plate { Mark, Refusal }
import ./bench

// Why the last of those was turned down, in whole or in part.
pub var refusal: Refusal? = none

pub fn add(marks: [Mark]) {
  var changed = bench.plate
  clear_refusal()
  for mark in marks {
    if changed.add(mark) is some(reason) { complain(reason) }
  }

  bench.change_to(changed)
}

pub fn move(mark: Mark, shift: Shift) {
  var changed = bench.plate
  if changed.move(mark, shift) is some(reason) { complain(reason) }
  bench.change_to(changed)
}

pub fn remove(marks: [Mark]) {
  var changed = bench.plate
  for mark in marks { changed.remove(mark) }
  bench.change_to(changed)
}

pub fn clear_refusal() { @refusal = none }

action complain(reason: Refusal) {
  restart if running

  @refusal = reason
  await sleep(4s)
  clear_refusal()
}
