import test_tabs { css, open_tab }
import ./fixtures { small_race }
import ./pages { open_race }

with test_tabs

test "both screens fit a phone, even with long names" {
  var race = small_race()
  race.candidates = [
    "Alexandria Montgomery-Smythe",
    "Bartholomew Featherstonehaugh",
    "Evangelina Rodriguez-Okonkwo",
  ]
  race.piles[1].district = "North Saint Bartholomew and the Outer Islands"
  tab = open_race(race)
  tab.resize(360, 740)
  expect not tab.overflows_horizontally(css("html"))
  tab.click("The count")
  expect not tab.overflows_horizontally(css("html"))
}

test "nothing that's done at random makes the page panic" {
  set_time_limit(120s)
  open_tab("/").run_random_steps(150)
}
