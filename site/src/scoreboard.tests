import test_tabs { css, open_tab }
import ./drawn { with_lead_near_the_estimate }
import ./fixtures { confirmed, one_pile, small_race }
import ./pages { badge, open_race }

with test_tabs

test "a first visit opens the sample race" {
  expect open_tab("/").is_visible("Whitlock leads Okafor by 13,513 votes")
}

test "each candidate has counted, projected and final votes" {
  tab = open_race(small_race())
  expect tab.texts(css("#headline")) == ["Ames leads Bell by 300 votes"]
  expect tab.texts(css("#standing span"))
    == ["Not settled", "An estimated 1,200 to 2,800 ballots left to count."]
  expect tab.texts(css(".total.candidate-1 span"))
    == ["1,700 counted", "+980 projected", "2,680 at the finish"]

  // Ames could finish with 4,800 at most.
  expect tab.attribute(css(".total.candidate-1 .counted"), "style") == "width: 35.4%;"
  expect tab.attribute(css(".total.candidate-1 .projected"), "style") == "width: 20.4%;"
}

test "the lead is unreachable only once it exceeds the highest estimate, and is confirmed" {
  expect badge(open_race(one_pile([600, 400], 0, 200))) == "Not settled"
  expect badge(open_race(confirmed(one_pile([600, 400], 0, 200)))) == "Not settled"
  expect badge(open_race(one_pile([600, 400], 0, 199))) == "Check before calling"
  expect badge(open_race(confirmed(one_pile([600, 400], 0, 199)))) == "Unreachable"
}

test "following a hopeless third candidate doesn't make the lead unreachable" {
  tab = open_race(one_pile([600, 500, 10], 0, 200))
  tab.click("Follow Cruz")
  tab.type("Turnout", "0")
  expect tab.texts(css("#standing .badge")) == ["Not settled"]
  expect tab.has_text(css("#sentence"), "too early to call")
}

test "nobody leads a tie, or a count that hasn't begun" {
  expect open_race(one_pile([5, 9, 9], 0, 0)).is_visible("Bell and Cruz are level")
  expect open_race(one_pile([0, 0], 5, 9)).is_visible("No votes are counted yet")
}

test "with several piles, the badge and the sentence turn at the same vote, whoever leads" {
  (leader, excess) = (each(0..3), each(0, 1))
  tab = open_race(confirmed(with_lead_near_the_estimate(small_race(), leader, excess)))
  expect tab.texts(css("#standing .badge"))
    == [if excess == 1 { "Unreachable" } else { "Not settled" }]
  expect tab.has_text(css("#sentence"), "unreachable") == (excess == 1)
}
