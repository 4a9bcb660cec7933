// The figure that's being worked on, and its earlier versions.
import storage
import extra/undo { History }
import ../rules/figure { Figure }
import ../rules/outline { Dial }
import ../rules/plate { Plate }
import ../rules/presets { Preset }
import ../rules/tuning { Choice }

// Each tab has a figure of its own, which outlasts a reload. A new visit begins with the one that
// was changed last.
live own = storage.slot("tab-plate", Figure.first_on(Preset.flower.plate()), area: :session)
live remembered = storage.slot("plate", Figure.first_on(Preset.flower.plate()))
live saved = @own.found else @remembered.value

// These are kept apart so that a new choice doesn't set off the work that a new plate does.
pub var plate = @saved.plate
pub var choice = @saved.choice
live current = Figure { plate: @plate, choice: @choice }
pub live surface = @plate.surface()

// This counts up whenever a whole figure comes back.
pub var comebacks = 0

var history = History<Figure>.new()
pub live can_undo = @history.can_undo()
pub live can_redo = @history.can_redo()

// What there was before the last step, if that brought a figure back.
var before_comeback: (Figure, History<Figure>)? = none

// The dial that's in the middle of a turn. The whole turn is one step to undo.
var turning: Dial? = none

pub fn change_to(take changed: Plate) {
  if changed == @plate { return }
  begin_step()
  @plate = changed
}

pub fn turn(dial: Dial, to: Int) {
  var changed = @plate
  changed.shape.turn(dial, to)
  if changed == @plate { return }
  if @turning != dial { begin_step() }
  @turning = dial
  @plate = changed
}

pub fn end_turn() { @turning = none }

// This is no step by itself.
pub fn choose(choice: Choice) { @choice = choice }

pub fn bring_back(figure: Figure) {
  // That's no step, but its patterns may not have come yet.
  if figure == @current {
    @comebacks += 1
    return
  }

  before = (@current, @history)
  begin_step()
  put_back(figure)
  @before_comeback = before
}

// A figure that came back without its blend may have changed nothing after all, and then it's no
// step.
pub fn drop_empty_step() {
  if @before_comeback.take() is some((figure, history)) and figure == @current {
    @history = history
  }
}

fn begin_step() {
  end_turn()
  @before_comeback = none
  @history.record(@current)
}

pub fn step_back() {
  end_turn()
  var shown = copy @current
  if @history.undo(edit shown) { put_back(shown) }
}

pub fn step_forward() {
  end_turn()
  var shown = copy @current
  if @history.redo(edit shown) { put_back(shown) }
}

fn put_back(figure: Figure) {
  @plate = figure.plate
  @choice = figure.choice
  @before_comeback = none
  @comebacks += 1
}

task remember {
  restart on @current

  // A reload isn't a change.
  if @own.found == @current { return }
  @own.set(@current)
  if @current != @remembered.value { @remembered.set(@current) }
}
