// A press on a control while a field still holds a number that hasn't been entered.
import test_tabs { BrowserTab, css }
import ./fixtures { two_piles }
import ./pages { open_race }

with test_tabs

const ballots = "Ballots in this scenario"

// A thumb's middle stops this many pixels short of each end of its track.
const thumb_radius = 9.0

// The point of a slider that's `fraction` of the way up.
fn point_on(tab: BrowserTab, slider: Str, fraction: F64) -> (F64, F64) {
  box = tab.bounding_box(slider)
  (thumb_radius + (box.width - 2.0 * thumb_radius) * fraction, box.height / 2.0)
}

fn click_track(tab: BrowserTab, slider: Str, fraction: F64) {
  (x, y) = point_on(tab, slider, fraction)
  tab.point_at(slider, x, y)
  tab.pointer_down()
  tab.pointer_up()
}

fn port_and_vale(tab: BrowserTab) -> (Text, Text?) {
  (tab.value(ballots), tab.attribute("Vale · Election day", "data-tip"))
}

test "a click on the Turnout track goes on from the number that was just typed" {
  tab = open_race(two_piles())
  tab.click("Vale · Election day")
  tab.type(ballots, "2600")
  tab.click("Port · Mail")
  tab.click("Every pile")

  tab.type(ballots, "8333")
  click_track(tab, "Turnout", 0.92)
  expect port_and_vale(tab) == ("9,680", "Vale · Election day: 3,000 ballots")
  tab.click("Undo")
  expect port_and_vale(tab) == ("8,333", "Vale · Election day: 2,760 ballots")
}

test "a click on a share's track goes on from the percentage that was just typed" {
  tab = open_race(two_piles())
  tab.type("Bell's percentage", "70")
  click_track(tab, "Bell's share", 0.9)
  expect tab.value("Bell's percentage") == "90.0"
}
