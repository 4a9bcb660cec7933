// The plate that's being worked on, and its earlier versions.
import storage
import extra/undo { History }
import ../rules/outline { Dial }
import ../rules/plate { Plate }
import ../rules/presets { Preset }

// Each tab has a plate of its own, which outlasts a reload. A new visit begins with the one that
// was changed last.
live own = storage.slot("tab-plate", Preset.flower.plate(), area: :session)
live remembered = storage.slot("plate", Preset.flower.plate())

pub var plate = @own.found else @remembered.value
pub live surface = @plate.surface()

var history = History<Plate>.new()
pub live can_undo = @history.can_undo()
pub live can_redo = @history.can_redo()

// The dial that's in the middle of a turn. The whole turn is one step to undo.
var turning: Dial? = none

pub fn change_to(take changed: Plate) {
  if changed == @plate { return }
  end_turn()
  @history.record(@plate)
  @plate = changed
}

pub fn turn(dial: Dial, to: Int) {
  var changed = @plate
  changed.shape.turn(dial, to)
  if changed == @plate { return }
  if @turning != dial { @history.record(@plate) }
  @turning = dial
  @plate = changed
}

pub fn end_turn() { @turning = none }

pub fn step_back() {
  end_turn()
  @history.undo(edit @plate)
}

pub fn step_forward() {
  end_turn()
  @history.redo(edit @plate)
}

task remember {
  restart on @plate

  // A reload isn't a change.
  if @own.found == @plate { return }
  @own.set(@plate)
  if @plate != @remembered.value { @remembered.set(@plate) }
}
