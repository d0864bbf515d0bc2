import test_tabs { css, open_tab, role }
import ./fixtures { called_race, confirmed, one_pile, small_race }
import ./pages { badge, choose, counted, fill, open_count, pile_rows, save_unheard, submit_batch }

with test_tabs

test "a batch joins the count, and comes off the estimate" {
  tab = open_count(small_race())
  tab.click("Add batch to Port · Mail")
  expect tab.is_disabled("Add to the count")
  fill(tab, [("Ames", "100"), ("Bell", "350")])
  expect tab.has_text(css("#batch-effect"), "Counting 450 votes leaves 150 to 950 ballots.")

  tab.double_click("Add to the count")
  expect pile_rows(tab)[1] == "Port · Mail City 400 950 100 150 950"
  expect tab.is_visible("Ames leads Bell by 50 votes")
}

test "a batch that's larger than the highest estimate is refused" {
  tab = open_count(one_pile([600, 400], 100, 300))
  tab.click("Add batch to Port · Mail")
  tab.type("Bell", "301")
  tab.click("Add to the count")
  expect tab.has_text(css("form .alert"), "more than the highest estimate")

  tab.press("escape")
  expect counted(tab) == [600, 400] and tab.is_visible("Not settled")
}

test "a batch can take a candidate to 999,999,999 votes and no further, and keeps the call" {
  tab = open_count(confirmed(one_pile([999_999_990, 3000], 0, 100)))
  submit_batch(tab, 10, 0)
  expect tab.texts(css("form .alert"))
    == ["A pile can't hold more than 999,999,999 votes for one candidate."]
  expect badge(tab) == "Unreachable"

  tab.click("Cancel")
  submit_batch(tab, 9, 0)
  expect pile_rows(tab) == ["Port · Mail City 999,999,999 3,000 0 91"]
    and badge(tab) == "Unreachable"
}

test "news that a batch withdrew the call gives way to typing, or to another tab's change" {
  tab = open_count(called_race())
  submit_batch(tab, 0, 901)
  expect tab.has_text(css("form .alert"), "the call is withdrawn")

  is_retyped = each(true, false)
  if is_retyped {
    tab.type("Bell", "902")
    expect tab.count(css("form .alert")) == 0
  } else {
    save_unheard(tab, one_pile([5000, 4000], 500, 800))
  }

  tab.click("Add to the count")
  expect tab.texts(css("form .alert")) == [
    if is_retyped {
      "That's more than the highest estimate. Edit the pile's estimate first."
    } else {
      "This has been changed in another tab. Cancel, and open it again."
    },
  ]
}

test "when a batch changes the leader, the old leader becomes the chaser" {
  tab = open_count(one_pile([600, 400], 100, 900))
  tab.click("Add batch to Port · Mail")
  tab.type("Bell", "300")
  tab.click("Add to the count")
  tab.click("Scenarios")
  expect tab.is_visible("What Ames needs")
  expect tab.texts(css("#needed dd")) == ["67.0%", "201 votes"]
}

test "votes that were typed for one candidate never go to another who has taken their place" {
  (tab, other) = (open_count(small_race()), open_tab("/"))
  tab.click("Add batch to Vale · Mail")
  tab.type("Ames", "100")

  choose(other, "Title and candidates…")
  other.click("Remove candidate 1")
  other.click("Add a candidate")
  other.type("Candidate 3", "Dunn")
  other.click("Save race")

  tab.click("Add to the count")
  expect counted(tab) == [1700, 300, 0]
  expect tab.value("Ames") == "100"
}

test "a batch's field says what it takes when it refuses a number" {
  tab = open_count(one_pile([5000, 4000], 1000, 2000))
  tab.click("Add batch to Port · Mail")
  tab.type("Ames", each("12.5", "-3"))
  tab.press("enter")
  expect tab.texts(role(:alert)) == ["Enter a whole number from 0 to 999,999,999."]

  tab.type("Bell", "5")
  tab.click("Add to the count")
  expect counted(tab) == [5000, 4000] and tab.is_focused("Ames")
}

test "a field doesn't complain while 1,000 is half typed, but does when it's left with 12.5" {
  tab = open_count(one_pile([5000, 4000], 1000, 2000))
  tab.click("Add batch to Port · Mail")

  // It's as patient the second time, after it has once complained.
  for _ in 0..2 {
    tab.type("Ames", "")
    for key in ["1", ",", "0", "0", "0"] {
      tab.press(key)
      expect tab.count(role(:alert)) == 0
    }

    expect tab.has_text(css("#batch-effect"), "Counting 1,000 votes")
    tab.type("Ames", "12.5")
    tab.press("tab")
    expect tab.texts(role(:alert)) == ["Enter a whole number from 0 to 999,999,999."]
  }
}

test "a complaint doesn't move Cancel from under the press that leaves the field" {
  tab = open_count(small_race())
  tab.click("Add batch to Port · Mail")
  tab.type("Ames", "12.5")
  before = tab.bounding_box("Cancel")
  tab.hover("Cancel")
  tab.pointer_down()
  expect tab.bounding_box("Cancel").y < before.y + 2.0
  tab.pointer_up()
  expect not tab.is_visible("Cancel")
}
