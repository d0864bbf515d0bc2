// A run of moves on one slider, or a drag of the dot. Each move is applied to the scenario that the
// gesture began with, so that dragging to an end and back restores even an echo that stopped at a
// limit. It joins the history only when it ends, since it may yet be canceled.
import ./history
import ./moves { Move, resumed }
import ./scenario { Scenario }
import ./state
import ./store

data Gesture { start: Scenario, first_move: Move }

var held: Gesture? = none

pub live has_moved = @held is some(gesture) and gesture.start != state.scenario

pub fn slide(move: Move) {
  // A move knows a candidate by position, so it means nothing in another lineup.
  shown = copy state.race.candidates
  store.catch_up()
  if state.race.candidates != shown { return }

  if @held is some(gesture) and not move.continues(gesture.first_move) { end() }

  current = copy @held else Gesture { start: state.scenario, first_move: move }
  start = resumed(state.race, current.start, state.scenario)
  store.change_scenarios(desk => desk.slide(start, move))
  @held = current
}

pub fn end() {
  if @has_moved and @held is some(gesture) { history.record_gesture(gesture.start) }
  @held = none
}

pub fn cancel() {
  store.catch_up()
  start = copy @held?.start else return
  store.change_scenarios(desk => desk.scenario = start)
  @held = none
}

// Leaves the scenario where the gesture has put it, with no step to undo.
pub fn forget() { @held = none }
