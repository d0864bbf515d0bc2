// What the buttons and forms can do to the desk. Each command is one step to undo.
import ./call
import ./desk { Desk }
import ./entry { Refusal }
import ./history
import ./lineup { Entrant, with_lineup }
import ./race { Pile, Race }
import ./returns_match { read_table }
import ./state
import ./store

pub fn save_scenario(name: Str) { history.change_scenarios(desk => desk.save_scenario(name)) }

pub fn open_scenario(name: Str) {
  history.change_scenarios(desk => {
    if desk.saved.first_where(other => other.name == name) is some(chosen) {
      desk.scenario = chosen.scenario
    }
  })
}

pub fn delete_scenario(name: Str) {
  history.change_scenarios(desk => desk.saved.retain(other => other.name != name))
}

pub fn put_pile(shown: Race, seen: Pile?, pile: Pile) {
  change_race(shown, desk => desk.put_pile(seen, pile))
}

pub fn add_batch(shown: Race, seen: Pile, batch: [Int]) {
  store.catch_up()
  if call.is_upset_by(state.race, seen, batch) {
    withdraw_call()
    fail Refusal.call_withdrawn
  }

  change_race(shown, desk => desk.add_batch(seen, batch))
}

pub fn apply_table(shown: Race, text: Str, accepts_corrections: Bool) {
  // Like a batch, a rise is judged by its pile's latest figures, which another tab may have
  // changed.
  store.catch_up()
  if read_table(text, state.race).upsets_call(state.race) {
    withdraw_call()
    fail Refusal.rise_withdrew_call
  }

  pasted = read_table(text, shown)
  change_race(shown, desk => desk.apply_table(shown, pasted, accepts_corrections))
}

pub fn remove_pile(shown: Race, seen: Pile) { change_race(shown, desk => desk.remove_pile(seen)) }

pub fn set_lineup(shown: Race, title: Str, entrants: [Entrant]) {
  change_race(shown, desk => desk = with_lineup(desk, title, entrants))
}

pub fn confirm_call(shown: Race) { change_race(shown, desk => desk.confirm_call(shown)) }

// This is never refused, whatever another tab has done.
pub fn withdraw_call() { history.change(desk => desk.withdraw_call()) }

// Every form saves through here. `shown` is the race as it stood when the form opened. A form knows
// a candidate by position, so it's refused if another tab has changed the lineup or the race.
fn change_race(shown: Race, make_change: pure fn(edit Desk) fails Refusal) {
  history.change(desk => {
    if desk.race.title != shown.title or desk.race.candidates != shown.candidates {
      fail Refusal.changed_elsewhere
    }

    make_change(edit desk)
  })
}

pub fn open_desk(opened: Desk) {
  history.change(desk => desk = opened)
  state.forget_picks()
}
