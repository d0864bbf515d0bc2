import test_tabs { css }
import ./fixtures { small_race }
import ./pages { open_race }

with test_tabs

// The small race's chart runs from 1,000 to 3,000 ballots, and from 0 to 30 points.
test "the line, the estimates and the dot are drawn where the axes say" {
  tab = open_race(small_race())
  expect tab.texts(css(".tick")) == ["1,000", "1,500", "2,000", "2,500", "3,000"]
  expect tab.texts(css(".level")) == ["0", "+10", "+20", "+30"]

  // A lead of 300 is 30 points of 1,000 ballots, and 10 points of 3,000.
  line = tab.attribute(css("#break-even-line"), "points") else ""
  expect line.starts_with("0.00,0.00 ") and line.ends_with(" 100.00,66.67")
  expect tab.count(css("polygon.candidate-1")) == 1

  expect tab.attribute(css(".beyond.below"), "style") == "width: 10%;"
  expect tab.attribute(css(".beyond.above"), "style") == "left: 90%;"

  // This ties the race, with a gain of 300 in 2,000 ballots.
  tab.type("Bell's share", "697")
  expect tab.attribute(css("#dot"), "style") == "left: 50%; top: 50%;"
}
