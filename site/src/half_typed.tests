// A press on a control while a field still holds a number that hasn't been entered.
import test_tabs { BrowserTab }
import ./desk { Desk }
import ./fixtures { two_piles }
import ./pages { drag_dot, open_race, press_dot, saved_desk }

with test_tabs

const ballots = "Ballots in this scenario"

// A thumb's middle stops this many pixels short of each end of its track.
const thumb_radius = 9.0

// The point of a slider that's `fraction` of the way up.
fn point_on(tab: BrowserTab, slider: Str, fraction: F64) -> (F64, F64) {
  box = tab.bounding_box(slider)
  (thumb_radius + (box.width - 2.0 * thumb_radius) * fraction, box.height / 2.0)
}

fn click_track(tab: BrowserTab, slider: Str, fraction: F64) {
  (x, y) = point_on(tab, slider, fraction)
  tab.point_at(slider, x, y)
  tab.pointer_down()
  tab.pointer_up()
}

fn port_and_vale(tab: BrowserTab) -> (Text, Text?) {
  (tab.value(ballots), tab.attribute("Vale · Election day", "data-tip"))
}

test "a click on the Turnout track goes on from the number that was just typed" {
  tab = open_race(two_piles())
  tab.click("Vale · Election day")
  tab.type(ballots, "2600")
  tab.click("Port · Mail")
  tab.click("Every pile")

  tab.type(ballots, "8333")
  click_track(tab, "Turnout", 0.92)
  expect port_and_vale(tab) == ("9,680", "Vale · Election day: 3,000 ballots")
  tab.click("Undo")
  expect port_and_vale(tab) == ("8,333", "Vale · Election day: 2,760 ballots")
}

test "a click on a share's track goes on from the percentage that was just typed" {
  tab = open_race(two_piles())
  tab.type("Bell's percentage", "70")
  click_track(tab, "Bell's share", 0.9)
  expect tab.value("Bell's percentage") == "90.0"
}

test "a click counts just the same where the thumb was, and where the typed number puts it" {
  (fraction, expected) = each((0.5, "8,000"), (0.51, "8,040"), (0.59, "8,360"))
  tab = open_race(two_piles())
  tab.type(ballots, "8333")
  if each(false, true) { tab.press("enter") }
  click_track(tab, "Turnout", fraction)
  expect tab.value(ballots) == expected
  tab.click("Undo")
  expect tab.value(ballots) == "8,333"
}

test "Escape on the dot doesn't take back the number that was typed before it was pressed" {
  tab = open_race(two_piles())
  tab.type(ballots, "8333")
  if each(false, true) { drag_dot(tab, 0.55, 0.1) } else { press_dot(tab) }
  tab.press("escape")
  expect tab.value(ballots) == "8,333"
}

// Moves the slider with this label, or else the dot.
fn move_control(tab: BrowserTab, slider: Str?, by_touch: Bool) {
  if slider is some(label) {
    if not by_touch { return click_track(tab, label, 0.9) }
    (x, y) = point_on(tab, label, 0.9)
    tab.finger_down(label, x, y)
    tab.finger_up()
  } else {
    drag_dot(tab, 0.55, 0.1, by_touch: by_touch)
    if by_touch { tab.finger_up() } else { tab.pointer_up() }
  }
}

// The desk as it is, and after each step that Undo can take.
fn undo_all(tab: BrowserTab) -> List<Desk> {
  tab.focus("Scenario name")
  var desks: List<Desk> = [saved_desk(tab)]
  while tab.is_enabled("Undo") {
    tab.click("Undo")
    desks.push(saved_desk(tab))
  }

  desks
}

test "whatever is typed and whatever is then moved, it's as if Enter had come between" {
  set_time_limit(120s)
  (field, typed) = each((ballots, "6333"), ("Bell's percentage", "5"))
  slider = each(some("Turnout"), some("Bell's share"), some("Ames's share"), none)
  by_touch = each(false, true)

  tab = open_race(two_piles())
  tab.click("Every pile")
  var outcomes = List<List<Desk>>()
  for has_enter in [true, false] {
    tab.type(field, typed)
    if has_enter { tab.press("enter") }
    move_control(tab, slider, by_touch)
    outcomes.push(undo_all(tab))
  }

  expect outcomes[0].size > 1 and outcomes[1] == outcomes[0]
}
