import test_tabs { css }
import ./fixtures { one_pile, small_race }
import ./pages { counted, fill, open_count, pile_rows }

with test_tabs

test "a batch joins the count, and comes off the estimate" {
  tab = open_count(small_race())
  tab.click("Add batch to Port · Mail")
  expect tab.is_disabled("Add to the count")
  fill(tab, [("Ames", "100"), ("Bell", "350")])
  expect tab.has_text(css("#batch-effect"), "Counting 450 votes leaves 150 to 950 ballots.")

  tab.double_click("Add to the count")
  expect pile_rows(tab)[1] == "Port · Mail City 400 950 100 150 950"
  expect tab.is_visible("Ames leads Bell by 50 votes")
}

test "a batch that's larger than the highest estimate is refused" {
  tab = open_count(one_pile([600, 400], 100, 300))
  tab.click("Add batch to Port · Mail")
  tab.type("Bell", "301")
  tab.click("Add to the count")
  expect tab.has_text(css("form .alert"), "more than the highest estimate")

  tab.press("escape")
  expect counted(tab) == [600, 400] and tab.is_visible("Not settled")
}

test "when a batch changes the leader, the old leader becomes the chaser" {
  tab = open_count(one_pile([600, 400], 100, 900))
  tab.click("Add batch to Port · Mail")
  tab.type("Bell", "300")
  tab.click("Add to the count")
  tab.click("Scenarios")
  expect tab.is_visible("What Ames needs")
  expect tab.texts(css("#needed dd")) == ["67.0%", "201 votes"]
}
