// Undo and Redo. A step is one command, or one whole gesture.
import extra/undo
import widgets/toasts
import ./call
import ./desk { Desk }
import ./gesture
import ./scenario { Scenario }
import ./store

var steps = undo.History<Desk>.new(max_steps: 200)

pub live can_undo = @steps.can_undo() or gesture.has_moved
pub live can_redo = @steps.can_redo() and not gesture.has_moved

// These two save as the store's do, and make the change one step to undo.
pub fn change<E>(make_change: pure fn(edit Desk) fails E) fails E {
  before = begin_step()
  store.change(make_change)
  finish_step(before)
}

pub fn change_scenarios(make_change: pure fn(edit Desk)) {
  before = begin_step()
  store.change_scenarios(make_change)
  finish_step(before)
}

// Returns the desk that the step begins from.
fn begin_step() -> Desk {
  store.catch_up()
  gesture.end()
  store.whole_desk
}

fn finish_step(before: Desk) {
  if store.whole_desk != before { @steps.record(before) }
}

// A gesture has saved each of its moves already, and changed nothing but the working scenario.
pub fn record_gesture(start: Scenario) {
  @steps.record(Desk { ..store.whole_desk, scenario: start })
}

// Call this when another tab has saved, since an undo would erase what it has done.
pub fn forget() {
  @steps.clear()
  gesture.forget()
}

pub fn undo_step() {
  var desk = begin_step()
  if @steps.undo(edit desk) { restore(desk) }
}

pub fn redo_step() {
  var desk = begin_step()
  if @steps.redo(edit desk) { restore(desk) }
}

fn restore(desk: Desk) {
  // Another tab may have saved a change that this one hasn't heard of yet, and that has to stay.
  seen = copy store.whole_desk
  store.change(newest => if newest == seen { newest = desk })

  if store.whole_desk != desk { return }

  // Someone who is undoing their sliders mustn't take back real votes, or call the race, without
  // noticing.
  if desk.race.piles != seen.race.piles {
    toasts.show("That changed the count or its estimates.", kind: :warning)
  }

  if call.is_new_call(seen.race, desk.race) {
    toasts.show("That brought back the call that the lead is unreachable.", kind: :warning)
  }
}
