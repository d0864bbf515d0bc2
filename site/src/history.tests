import test_tabs { BrowserTab, css, open_tab }
import ./fixtures { one_pile, small_race }
import ./pages { counted, finishes, open_race, save_as, save_elsewhere, save_unheard, saved_desk }

with test_tabs

test "a run of moves on one slider is one step to undo and redo" {
  tab = open_race(one_pile([600, 400], 0, 2000))
  expect tab.is_disabled("Undo")
  for share in ["500", "600", "700"] { tab.type("Bell's share", share) }
  tab.type("Turnout", "100")
  expect finishes(tab) == [1200, 1800]

  tab.press("ctrl+z")
  expect finishes(tab) == [900, 1100]
  tab.click("Undo")
  expect finishes(tab) == [1200, 800] and tab.is_disabled("Undo")
  tab.click("Redo")
  tab.press("ctrl+shift+z")
  expect finishes(tab) == [1200, 1800] and tab.is_disabled("Redo")
}

test "two tabs that slide in turn keep each other's moves, and can't undo them" {
  first = open_race(one_pile([600, 400], 0, 2000))
  second = open_tab("/")
  first.type("Bell's share", "500")
  second.type("Turnout", "100")
  expect first.is_disabled("Undo")

  first.type("Bell's share", "700")
  expect finishes(first) == [1200, 1800] and finishes(second) == [1200, 1800]
}

test "the sliders go on working when the browser's storage is full" {
  tab = open_race(one_pile([600, 400], 0, 2000))
  tab.set_storage_full(true)
  tab.type("Bell's share", "700")
  tab.type("Turnout", "100")
  expect finishes(tab) == [1200, 1800]
  tab.click("Undo")
  expect finishes(tab) == [900, 1100]
}

test "neither a slider nor its undo takes back votes that another tab has just counted" {
  tab = open_race(one_pile([600, 400], 1000, 2000))
  arrival = each(0..3)
  for step in 0..3 {
    if step == arrival { save_unheard(tab, one_pile([600, 450], 950, 1950)) }
    match step {
      0 => tab.type("Bell's share", "700")
      1 => tab.press("ctrl+z")
      else => tab.press("ctrl+shift+z")
    }
  }

  tab.reload()
  expect counted(tab) == [600, 450]
}

test "a slider that's moved just as another tab removes a candidate leaves a desk that can be read" {
  tab = open_race(one_pile([600, 400, 100], 1000, 2000))
  tab.type("Bell's share", "700")
  save_unheard(tab, one_pile([600, 400], 1000, 2000))
  tab.type("Turnout", "100")
  tab.reload()
  expect counted(tab) == [600, 400]
}

test "undoing a slider keeps the votes that another tab counted just before it moved" {
  tab = open_race(one_pile([600, 400], 1000, 2000))
  save_unheard(tab, one_pile([600, 450], 950, 1950))
  tab.type("Bell's share", "700")
  tab.press("ctrl+z")
  expect counted(tab) == [600, 450]
}

test "the slider of a candidate whom another tab has just removed moves nobody" {
  tab = open_race(one_pile([600, 400, 100], 1000, 1000))
  save_unheard(tab, one_pile([600, 400], 1000, 1000))
  tab.type("Cruz's share", "700")
  expect finishes(tab) == [1200, 800]
}

type Step = share | turnout | arrow | save | batch | undo | redo

// No step changes Vale's count or its turnouts. `number` makes each one differ from the last.
fn take_step(tab: BrowserTab, step: Step, number: Int) {
  match step {
    :share => tab.type("Bell's share", "{700 + number}")
    :turnout => tab.type("Turnout", "{60 + number}")
    :arrow => tab.press_in(css("#dot"), "up")
    :save => save_as(tab, "Scenario {number}")
    :batch => {
      tab.click("The count")
      tab.click("Add batch to Port · Mail")
      tab.type("Ames", "1")
      tab.click("Add to the count")
      tab.click("Scenarios")
    }
    :undo => tab.press_in(css("#dot"), "ctrl+z")
    :redo => tab.press_in(css("#dot"), "ctrl+shift+z")
  }
}

test "no run of steps takes back what another tab has saved" {
  set_time_limit(120s)
  earlier: List<Step> = [:turnout, Step.all[each(0..Step.all.size)]]
  later: List<Step> = [Step.all[each(0..Step.all.size)], :undo, :undo, :redo]
  tab = open_race(small_race())
  for number, step in earlier { take_step(tab, step, number) }

  var theirs = saved_desk(tab)
  theirs.race.piles[3].counted = [5, 6, 7]
  theirs.scenario.turnouts[4] = 9
  theirs.save_scenario("Theirs")
  save_elsewhere(tab, theirs, is_heard: false)

  for number, step in later {
    take_step(tab, step, earlier.size + number)
    now = saved_desk(tab)
    expect now.race.piles[3] == theirs.race.piles[3] and now.scenario.turnouts.get(4) == 9
    expect theirs.saved.all(kept => now.saved.has(kept))
  }
}
