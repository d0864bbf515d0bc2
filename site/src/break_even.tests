import test_tabs { css }
import ./fixtures { one_pile, small_race }
import ./pages { confirm_call, counted, finishes, open_count, open_race, submit_batch }

with test_tabs

test "the figures say what the chaser needs, gets and ends with" {
  tab = open_race(small_race())

  // At break-even Cruz is down to 152 of the 2,000, and 1,075 to 773 overturns a lead of 300.
  expect tab.texts(css("#needed dd")) == ["53.8%", "1,075 votes, if others take 152"]
  expect tab.texts(css("#given dd")) == ["49.0%", "980 of 2,000 ballots"]
  expect tab.texts(css("#outcome dd")) == ["170 short", "of Ames"]

  tab.type("Bell's share", "697")
  expect tab.texts(css("#outcome dd")) == ["Level", "with Ames"]
  tab.type("Bell's share", "800")
  expect tab.texts(css("#outcome dd")) == ["180 ahead", "of Ames"]
}

test "a needed share is rounded up" {
  // 5,051 of 10,000 is 50.51%.
  expect open_race(one_pile([200, 100], 10_000, 10_000)).texts(css("#needed dd"))
    == ["50.6%", "5,051 votes"]
}

test "another trailing candidate can be followed" {
  tab = open_race(small_race())
  tab.click("Follow Cruz")
  expect tab.is_visible("What Cruz needs")

  // 1,800 to 98 overturns a lead of 1,700.
  expect tab.texts(css("#needed dd")) == ["90.0%", "1,800 votes, if others take 102"]
  expect tab.texts(css("#outcome dd")) == ["2,380 short", "of Ames"]
  expect tab.is_visible("Ames leads Bell by 300 votes")
}

test "the scenario can be swung to break-even, twice, and reset" {
  tab = open_race(one_pile([600, 400], 1000, 1000))
  for _ in 0..2 {
    tab.click("Swing to break-even")
    expect finishes(tab) == [999, 1001] and counted(tab) == [600, 400]
  }

  tab.click("Reset sliders")
  expect finishes(tab) == [1200, 800] and tab.is_disabled("Reset sliders")
}

test "there's no break-even when the lead is unreachable" {
  tab = open_race(one_pile([900, 100], 50, 100))
  expect tab.is_disabled("Swing to break-even")
  expect tab.count(css("#break-even-line")) == 0 and tab.is_visible("Even +100 isn't enough")
}

test "a lead that equals the highest estimate can still be tied" {
  tab = open_race(one_pile([600, 400], 0, 200))
  expect tab.is_visible("Even +100 only ties") and tab.is_visible("Not settled")
}

test "a chaser who can only pass by taking a third candidate's votes is told the same share everywhere" {
  tab = open_race(one_pile([4000, 3200, 2800], 1000, 1000))

  // The other 12.5% splits 40 to 28, which leaves Ames 74 votes and Cruz 51.
  expect tab.texts(css("#needed dd")) == ["87.5%", "875 votes, if others take 51"]
  expect tab.has_text(css("#pile-need"), "Bell passes Ames at 87.5%")
  expect tab.texts(css("#where tbody tr:has(button)"))[0].ends_with(" 87.5% 87.5%")

  tab.click("Swing to break-even")
  expect finishes(tab) == [4074, 4075, 2851]
}

test "it's too many only when every ballot wouldn't be enough" {
  tab = open_race(one_pile([4000, 3200, 2800], 800, 801))
  expect tab.texts(css("#needed dd")) == ["Too many", "This scenario leaves only 800 ballots"]
  expect tab.is_disabled("Swing to break-even")
  expect tab.is_visible("This pile alone can't put Bell ahead of Ames, even at 100%.")

  tab.type("Turnout", "100")
  expect tab.texts(css("#needed dd")) == ["100.0%", "801 votes"]
  expect tab.has_text(css("#pile-need"), "Bell passes Ames at 100.0%")
}

test "what's needed is still enough after the chaser's slider has been to 100%" {
  tab = open_race(one_pile([4000, 3200, 2800], 1000, 1000))
  tab.type("Bell's share", "1000")
  expect tab.texts(css("#needed dd")) == ["87.5%", "875 votes, if others take 51"]

  tab.reload()
  expect tab.has_text(css("#pile-need"), "Bell passes Ames at 87.5%")
  tab.click("Swing to break-even")
  expect finishes(tab) == [4074, 4075, 2851]
}

test "a finished count says that no ballots remain, in place of the chart and its figures" {
  tab = open_count(one_pile([5000, 4000], 1000, 2000))
  submit_batch(tab, 550, 1450)
  tab.click("Scenarios")
  expect tab.is_visible("No ballots are thought to remain.")
  expect tab.count(css(".chart, .figures")) == 0

  confirm_call(tab)
  expect tab.texts(css("#sentence")) == [
    "Ames leads Bell by 100 votes with no ballots thought to remain, so on our estimates that lead is unreachable, though the result is not yet official.",
  ]

  for _ in 0..2 { tab.click("Undo") }
  expect tab.count(css(".chart, .figures")) == 2
  expect not tab.is_visible("No ballots are thought to remain.")
}
