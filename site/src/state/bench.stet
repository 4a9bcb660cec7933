// The figure that's being worked on, its earlier versions, and how a whole figure comes back.
import storage
import extra/undo { History }
import widgets/toasts
import ../rules/figure { Figure }
import ../rules/outline { Dial }
import ../rules/plate { Plate }
import ../rules/presets { Preset }
import ../rules/tuning { Blend, Choice }

// Each tab has a figure of its own, which outlasts a reload. A new visit begins with the one that
// was changed last.
live own = storage.slot("tab-plate", Figure.first_on(Preset.flower.plate()), area: :session)
live remembered = storage.slot("plate", Figure.first_on(Preset.flower.plate()))
live saved = @own.found else @remembered.value

// These are kept apart so that a new choice doesn't set off the work that a new plate does.
pub var plate = @saved.plate
pub var choice = @saved.choice
live current = Figure { plate: @plate, choice: @choice }
pub live surface = @plate.surface()

task remember {
  restart on @current

  // A reload isn't a change.
  if @own.found == @current { return }
  @own.set(@current)
  if @current != @remembered.value { @remembered.set(@current) }
}

var history = History<Figure>.new()
pub live can_undo = @history.can_undo()
pub live can_redo = @history.can_redo()

// The dial that's in the middle of a turn. The whole turn is one step to undo.
var turning: Dial? = none

pub fn change_to(take changed: Plate) {
  if changed == @plate { return }
  begin_step()
  @plate = changed
}

pub fn turn(dial: Dial, to: Int) {
  var changed = @plate
  changed.shape.turn(dial, to)
  if changed == @plate { return }
  if @turning != dial { begin_step() }
  @turning = dial
  @plate = changed
}

pub fn end_turn() { @turning = none }

// This is no step by itself, and it shows at once, even during a comeback.
pub fn choose(choice: Choice) {
  @choice = choice
  if edit @comeback is some(comeback) { comeback.outgoing = none }
}

fn begin_step() {
  end_turn()
  @history.record(@current)
  if edit @comeback is some(comeback) { comeback.before_step = none }
}

pub fn step_back() {
  end_turn()
  var figure = copy @current
  if @history.undo(edit figure) { begin_comeback(figure) }
}

pub fn step_forward() {
  end_turn()
  var figure = copy @current
  if @history.redo(edit figure) { begin_comeback(figure) }
}

// This is one step, if it changes the figure. Even if it doesn't, the figure's patterns may not
// have come yet, so it's still a comeback, which takes over the step of any that's under way.
pub fn bring_back(figure: Figure) {
  var before_step = @comeback?.before_step
  if figure != @current {
    before_step = Snapshot { figure: @current, history: @history }
    begin_step()
  }

  begin_comeback(figure, before_step: before_step)
}

// A *comeback* is the wait for the patterns of a whole figure that's been put on the bench. Only
// they can say whether its blend is on offer. The page opens with one, and Undo, Redo, a link and a
// print's layer each begin another in its place. It ends in `settle`.
type Comeback {
  // The old patterns are still showing, so the choice that was made among them is too.
  outgoing: Choice? = none,

  // A figure that loses its blend may have changed nothing after all, and then its step is taken
  // back. This is kept only while that step is the last.
  before_step: Snapshot? = none,
}

type Snapshot { figure: Figure, history: History<Figure> }

var comeback: Comeback? = Comeback {}
pub live is_coming_back = @comeback is not none
pub live shown_choice = @comeback?.outgoing else @choice

// The tuner starts over whenever this counts up.
pub var comebacks_begun = 0

fn begin_comeback(figure: Figure, take before_step: Snapshot? = none) {
  @comeback = Comeback { outgoing: @shown_choice, before_step }
  @comebacks_begun += 1
  @plate = figure.plate
  @choice = figure.choice
}

// Patterns have come, and this is as much of the choice as they offer. After a mere change to the
// plate, a blend ends without a word.
pub fn settle(offered: Choice) {
  wanted = replace(edit @choice, offered)
  ended = @comeback.take() else return
  if wanted.blend is some(lost) and offered.blend is none {
    if ended.before_step is some(before) and before.figure == @current { @history = before.history }
    explain(lost)
  }
}

fn explain(lost: Blend) {
  (chosen, partner) = (@choice.chosen + 1, lost.partner + 1)
  reason = if chosen == partner {
    "A pattern can't blend with itself"
  } else {
    "Nos. {chosen} and {partner} don't match closely enough to blend"
  }

  toasts.show("{reason}, so No. {chosen} is shown alone.", kind: :warning, duration: 10s)
}
