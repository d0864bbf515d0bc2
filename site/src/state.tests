import test_tabs { open_tab }
import ./fixtures { one_pile }
import ./pages { counted, finishes, open_race, save_unheard }

with test_tabs

test "a run of moves on one slider is one step to undo and redo" {
  tab = open_race(one_pile([600, 400], 0, 2000))
  expect tab.is_disabled("Undo")
  for share in ["500", "600", "700"] { tab.type("Bell's share", share) }
  tab.type("Turnout", "100")
  expect finishes(tab) == [1200, 1800]

  tab.press("ctrl+z")
  expect finishes(tab) == [900, 1100]
  tab.click("Undo")
  expect finishes(tab) == [1200, 800] and tab.is_disabled("Undo")
  tab.click("Redo")
  tab.press("ctrl+shift+z")
  expect finishes(tab) == [1200, 1800] and tab.is_disabled("Redo")
}

test "two tabs that slide in turn keep each other's moves, and can't undo them" {
  first = open_race(one_pile([600, 400], 0, 2000))
  second = open_tab("/")
  first.type("Bell's share", "500")
  second.type("Turnout", "100")
  expect first.is_disabled("Undo")

  first.type("Bell's share", "700")
  expect finishes(first) == [1200, 1800] and finishes(second) == [1200, 1800]
}

test "the sliders go on working when the browser's storage is full" {
  tab = open_race(one_pile([600, 400], 0, 2000))
  tab.set_storage_full(true)
  tab.type("Bell's share", "700")
  tab.type("Turnout", "100")
  expect finishes(tab) == [1200, 1800]
  tab.click("Undo")
  expect finishes(tab) == [900, 1100]
}

test "neither a slider nor its undo takes back votes that another tab has just counted" {
  tab = open_race(one_pile([600, 400], 1000, 2000))
  arrival = each(0..3)
  for step in 0..3 {
    if step == arrival { save_unheard(tab, one_pile([600, 450], 950, 1950)) }
    match step {
      0 => tab.type("Bell's share", "700")
      1 => tab.press("ctrl+z")
      else => tab.press("ctrl+shift+z")
    }
  }

  tab.reload()
  expect counted(tab) == [600, 450]
}

test "a slider that's moved just as another tab removes a candidate leaves a desk that can be read" {
  tab = open_race(one_pile([600, 400, 100], 1000, 2000))
  tab.type("Bell's share", "700")
  save_unheard(tab, one_pile([600, 400], 1000, 2000))
  tab.type("Turnout", "100")
  tab.reload()
  expect counted(tab) == [600, 400]
}

test "undoing a slider keeps the votes that another tab counted just before it moved" {
  tab = open_race(one_pile([600, 400], 1000, 2000))
  save_unheard(tab, one_pile([600, 450], 950, 1950))
  tab.type("Bell's share", "700")
  tab.press("ctrl+z")
  expect counted(tab) == [600, 450]
}

test "the slider of a candidate whom another tab has just removed moves nobody" {
  tab = open_race(one_pile([600, 400, 100], 1000, 1000))
  save_unheard(tab, one_pile([600, 400], 1000, 1000))
  tab.type("Cruz's share", "700")
  expect finishes(tab) == [1200, 800]
}
