// The desk that's open, and the commands that change it.
import extra/undo
import widgets/toasts
import ./call
import ./desk { Desk }
import ./entry { Refusal }
import ./lineup { Entrant, with_lineup }
import ./moves { Echo, Move, resumed }
import ./needs { overall_need }
import ./projection { project }
import ./race { Candidate, Pile, Race }
import ./returns_match { read_table }
import ./scenario { Scenario }
import ./standing { contest }
import ./store

// A run of moves on one control. Each is applied to `start`, so that dragging to an end and back
// restores even an echo that stopped at a limit. It joins the history only when it ends, since it
// may yet be canceled.
data Gesture { start: Scenario, first_move: Move }

var history = undo.History<Desk>.new(max_steps: 200)
var gesture: Gesture? = none
var picked_id: Size? = none
var followed: Candidate? = none
pub var echo = Echo.alone

pub live race = store.whole_desk.race
pub live scenario = store.whole_desk.scenario
pub live saved = store.whole_desk.saved
pub live drops = store.whole_desk.drops
pub live call_status = call.status(@race)
pub live outlook = project(@race, @scenario)
pub live chase = contest(@race, @followed)
pub live need = overall_need(@outlook, @chase)
pub live even_swing = @need?.swing
pub live leader_name = @race.candidates[@chase.leader]
pub live chaser_name = @race.candidates[@chase.chaser]
live has_gesture_moved = @gesture is some(held) and held.start != @scenario
pub live can_undo = @history.can_undo() or @has_gesture_moved
pub live can_redo = @history.can_redo() and not @has_gesture_moved

// Until a pile is picked, the sliders are for the one that may have the most left in it.
pub live picked_position: Size = {
  id = @picked_id else @race.piles.max_by(pile => pile.remaining.high)?.id
  @race.piles.find_where(pile => id == pile.id) else 0
}

pub fn pick_pile(id: Size) { @picked_id = id }

pub fn follow(candidate: Candidate) { @followed = candidate }

pub fn choose_echo(chosen: Echo) { @echo = chosen }

pub fn slide(move: Move) {
  // A move knows a candidate by position, so it means nothing in another lineup.
  shown = copy @race.candidates
  store.catch_up()
  if @race.candidates != shown { return }

  if @gesture is some(held) and not move.continues(held.first_move) { end_gesture() }

  current = copy @gesture else Gesture { start: @scenario, first_move: move }
  start = resumed(@race, current.start, @scenario)
  store.change_scenarios(desk => desk.slide(start, move))
  @gesture = current
}

pub fn end_gesture() {
  if @has_gesture_moved and @gesture is some(held) {
    @history.record(Desk { ..store.whole_desk, scenario: held.start })
  }

  @gesture = none
}

pub fn cancel_gesture() {
  store.catch_up()
  start = copy @gesture?.start else return
  store.change_scenarios(desk => desk.scenario = start)
  @gesture = none
}

pub fn save_scenario(name: Str) { change_scenarios(desk => desk.save_scenario(name)) }

pub fn open_scenario(name: Str) {
  change_scenarios(desk => {
    if desk.saved.first_where(other => other.name == name) is some(chosen) {
      desk.scenario = chosen.scenario
    }
  })
}

pub fn delete_scenario(name: Str) {
  change_scenarios(desk => desk.saved.retain(other => other.name != name))
}

pub fn put_pile(shown: Race, seen: Pile?, pile: Pile) {
  change_race(shown, desk => desk.put_pile(seen, pile))
}

pub fn add_batch(shown: Race, seen: Pile, batch: [Int]) {
  store.catch_up()
  if call.is_upset_by(@race, seen, batch) {
    withdraw_call()
    fail Refusal.call_withdrawn
  }

  change_race(shown, desk => desk.add_batch(seen, batch))
}

pub fn apply_table(shown: Race, text: Str, accepts_corrections: Bool) {
  // Like a batch, a rise is judged by its pile's latest figures, which another tab may have
  // changed.
  store.catch_up()
  if read_table(text, @race).upsets_call(@race) {
    withdraw_call()
    fail Refusal.rise_withdrew_call
  }

  pasted = read_table(text, shown)
  change_race(shown, desk => desk.apply_table(shown, pasted, accepts_corrections))
}

pub fn remove_pile(shown: Race, seen: Pile) { change_race(shown, desk => desk.remove_pile(seen)) }

pub fn set_lineup(shown: Race, title: Str, entrants: [Entrant]) {
  change_race(shown, desk => desk = with_lineup(desk, title, entrants))
}

pub fn confirm_call(shown: Race) { change_race(shown, desk => desk.confirm_call(shown)) }

// This is never refused, whatever another tab has done.
pub fn withdraw_call() { change(desk => desk.withdraw_call()) }

// Every form saves through here. `shown` is the race as it stood when the form opened. A form knows
// a candidate by position, so it's refused if another tab has changed the lineup or the race.
fn change_race(shown: Race, make_change: pure fn(edit Desk) fails Refusal) {
  change(desk => {
    if desk.race.title != shown.title or desk.race.candidates != shown.candidates {
      fail Refusal.changed_elsewhere
    }

    make_change(edit desk)
  })
}

pub fn open_desk(opened: Desk) {
  change(desk => desk = opened)
  (@picked_id, @followed) = (none, none)
}

// Makes a change that's one step to undo.
fn change<E>(make_change: pure fn(edit Desk) fails E) fails E {
  before = begin_step()
  store.change(make_change)
  finish_step(before)
}

fn change_scenarios(make_change: pure fn(edit Desk)) {
  before = begin_step()
  store.change_scenarios(make_change)
  finish_step(before)
}

fn begin_step() -> Desk {
  store.catch_up()
  end_gesture()
  store.whole_desk
}

fn finish_step(before: Desk) {
  if store.whole_desk != before { @history.record(before) }
}

pub fn undo_change() {
  var desk = begin_step()
  if @history.undo(edit desk) { restore(desk) }
}

pub fn redo_change() {
  var desk = begin_step()
  if @history.redo(edit desk) { restore(desk) }
}

fn restore(desk: Desk) {
  // Another tab may have saved a change that this one hasn't heard of yet, and that has to stay.
  seen = copy store.whole_desk
  store.change(newest => if newest == seen { newest = desk })

  if store.whole_desk != desk { return }

  // Someone who is undoing their sliders mustn't take back real votes, or call the race, without
  // noticing.
  if desk.race.piles != seen.race.piles {
    toasts.show("That changed the count or its estimates.", kind: :warning)
  }

  if call.is_new_call(seen.race, desk.race) {
    toasts.show("That brought back the call that the lead is unreachable.", kind: :warning)
  }
}

// An undo would erase what the other tab has done.
pub fn forget_history() {
  @history.clear()
  @gesture = none
}
