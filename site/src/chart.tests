import test_tabs { BrowserTab, css }
import ./fixtures { one_pile, small_race }
import ./pages { counted, drag_dot, finishes, open_count, open_race, save_unheard }

with test_tabs

// The small race's chart runs from 1,000 to 3,000 ballots, and from 0 to 30 points.
test "the line, the estimates and the dot are drawn where the axes say" {
  tab = open_race(small_race())
  expect tab.texts(css(".tick")) == ["1,000", "1,500", "2,000", "2,500", "3,000"]
  expect tab.texts(css(".level")) == ["0", "+10", "+20", "+30"]
  expect tab.attribute(css(".tick", text: "1,500"), "style") == "left: 25%;"
  expect tab.attribute(css(".level", text: "0"), "style") == "top: 100%;"

  // A lead of 300 is 30 points of 1,000 ballots, and 10 points of 3,000.
  line = tab.attribute(css("#break-even-line"), "points") else ""
  expect line.starts_with("0.00,0.00 ") and line.ends_with(" 100.00,66.67")
  expect tab.count(css("polygon.candidate-1")) == 1

  expect tab.attribute(css(".beyond.below"), "style") == "width: 10%;"
  expect tab.attribute(css(".beyond.above"), "style") == "left: 90%;"

  // This ties the race, with a gain of 300 in 2,000 ballots.
  tab.type("Bell's share", "697")
  expect tab.attribute(css("#dot"), "style") == "left: 50%; top: 50%;"
}

test "the dot follows a drag across the line, and the count stays as it was" {
  tab = open_race(small_race())
  drag_dot(tab, 0.698, 0.25)
  (plot, dot) = (tab.bounding_box(css("#plot")), tab.bounding_box(css("#dot")))
  expect (dot.y + dot.height / 2.0 - (plot.y + plot.height / 4.0)).abs() < 4.0
  tab.pointer_up()

  // That's 2,400 ballots, won by 22.5 points. Each of four piles may round by a vote.
  finish = finishes(tab)
  expect finish.sum() == 4000 + 2400 and 240 <= finish[1] - finish[0] < 248
  expect counted(tab) == [2000, 1700, 300]

  tab.point_at(css("#plot"), 100.0, 100.0)
  expect finishes(tab) == finish
}

test "Escape takes back a drag, but not the one before it" {
  tab = open_race(small_race())
  drag_dot(tab, 0.3, 0.5)
  tab.pointer_up()
  before = finishes(tab)

  drag_dot(tab, 1.02, 0.1)
  expect finishes(tab).sum() == 4000 + 2800
  tab.press("escape")
  tab.pointer_up()
  tab.press("escape")
  expect finishes(tab) == before
}

test "a touch that's interrupted changes nothing" {
  tab = open_race(small_race())
  drag_dot(tab, 0.55, 0.05, by_touch: true)
  expect tab.has_text(css("#outcome"), "ahead")
  tab.cancel_touch()
  expect finishes(tab) == [2850, 2680, 470]
}

test "the arrow keys move every pile" {
  tab = open_race(small_race())
  tab.press_in(css("#dot"), "up")
  expect tab.texts(css("#given dd")) == ["50.0%", "1,000 of 2,000 ballots"]
  tab.press("right")
  expect finishes(tab).sum() == 4000 + 2080
}

test "Escape doesn't take back votes that another tab has just counted" {
  tab = open_race(one_pile([600, 400], 1000, 2000))
  drag_dot(tab, 0.3, 0.2)
  save_unheard(tab, one_pile([600, 450], 950, 1950))
  tab.press("escape")
  tab.pointer_up()
  tab.reload()
  expect counted(tab) == [600, 450]
}

test "a batch that was undone can still be redone after a drag is taken back" {
  tab = open_count(one_pile([600, 400], 1000, 2000))
  tab.click("Add batch to Port · Mail")
  tab.type("Bell", "50")
  tab.click("Add to the count")
  tab.click("Undo")

  tab.click("Scenarios")
  drag_dot(tab, 0.3, 0.2)
  tab.press("escape")
  tab.pointer_up()
  tab.click("Redo")
  expect counted(tab) == [600, 450]
}

// Every finish that Undo and Redo can reach, from the oldest to the newest.
fn reachable_finishes(tab: BrowserTab) -> List<List<Int>> {
  while tab.is_enabled("Undo") { tab.click("Undo") }
  var reached: List<List<Int>> = [finishes(tab)]
  while tab.is_enabled("Redo") {
    tab.click("Redo")
    reached.push(finishes(tab))
  }

  reached
}

test "however a drag is taken back, and wherever in the history, it leaves no trace" {
  set_time_limit(120s)
  tab = open_race(small_race())
  tab.type("Bell's share", "700")
  tab.type("Turnout", "80")
  history = reachable_finishes(tab)

  for undone in 0..history.size {
    for is_touch in [false, true] {
      for _ in 0..undone { tab.click("Undo") }
      if is_touch {
        drag_dot(tab, 0.55, 0.05, by_touch: true)
        tab.cancel_touch()
      } else {
        drag_dot(tab, 0.3, 0.2)
        tab.press("escape")
        tab.pointer_up()
      }

      expect finishes(tab) == history[history.size - 1 - undone]
      expect reachable_finishes(tab) == history
    }
  }
}

test "a small candidate gives way to the arrow keys, as to a slider" {
  tab = open_race(one_pile([580, 400, 20], 5000, 5000))
  for _ in 0..30 { tab.press_in(css("#dot"), "up") }
  expect tab.value("Ames's percentage") == "29.0" and tab.value("Cruz's percentage") == "1.0"
}
