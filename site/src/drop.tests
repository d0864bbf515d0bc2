import json
import ./desk { Desk }
import ./desk_file { read_desk }
import ./fixtures { one_pile, small_race, two_piles }
import ./moves { after }

// The line of the drop that raises each pile's totals by these votes.
fn line_for(race: Race, gains: List<List<Int>>, scenario: Scenario = Scenario {}) -> Text? {
  var counted = copy race
  for position, gain in gains {
    for candidate, votes in gain { counted.piles[position].counted[candidate] += votes }
  }

  drop_between(race, scenario, counted)?.line(1)
}

test "what was needed is averaged by each pile's new votes" {
  expect line_for(two_piles(), [[300, 200], [400, 1100]])
    == "Drop 1: 2,000 votes from 2 piles. Bell took 65.0%, and needed 63.6% there."
}

test "both percentages round halves up" {
  // Bell took 0.25%, and needed 41.25%.
  expect line_for(two_piles(), [[398, 0], [1, 1]])
    == "Drop 1: 400 votes from 2 piles. Bell took 0.3%, and needed 41.3% there."
}

test "a pile in which any total falls is no part of a drop" {
  expect line_for(two_piles(), [[-100, 400], [400, 1100]])
    == "Drop 1: 1,500 votes from 1 pile. Bell took 73.3%, and needed 71.1% there."
  expect line_for(two_piles(), [[-100, 400], [0, 0]]) is none
}

test "a drop names whoever was second before it, even if it puts them first or last" {
  for (gain, took) in [([0, 1000, 0], "Bell took 100.0%"), ([0, 0, 1401], "Bell took 0.0%")] {
    expect (line_for(small_race(), [[], gain]) else "").contains(took)
  }
}

test "what was needed follows the working scenario" {
  // With 10,000 ballots in Port, 67.5% there and 37.5% in Vale would only draw level.
  scenario = after(two_piles(), Scenario {}, :turnout(1, 100, :alone))
  expect line_for(two_piles(), [[], [400, 1100]], scenario: scenario)
    == "Drop 1: 1,500 votes from 1 pile. Bell took 73.3%, and needed 67.6% there."
}

test "nothing was needed if no swing would do, or if one of the piles had no ballots left" {
  expect line_for(one_pile([5000, 4000], 500, 900), [[100, 300]])
    == "Drop 1: 400 votes from 1 pile. Bell took 75.0%."

  var race = two_piles()
  race.piles[0].remaining.low = 0
  scenario = after(race, Scenario {}, :turnout(0, 0, :alone))
  expect line_for(race, [[300, 200], [400, 1100]], scenario: scenario)
    == "Drop 1: 2,000 votes from 2 piles. Bell took 65.0%."
}

test "if nobody led, a drop has only its first sentence" {
  for votes in [0, 50] {
    expect line_for(one_pile([votes, votes], 0, 900), [[0, 1]]) == "Drop 1: 1 vote from 1 pile."
  }
}

fn desk_with_a_drop() -> Desk {
  var desk = Desk { race: two_piles() }
  desk.add_batch(two_piles().piles[1], [400, 1100])
  desk
}

test "a batch that's entered by hand is a drop" {
  expect desk_with_a_drop().drops
    == [Drop { names: ["Ames", "Bell"], votes: [400, 1100], pile_count: 1, chaser: 1, needed: 711 }]
}

test "a drop is read back from a file, unless it has been damaged" {
  written = json.encode(desk_with_a_drop())
  expect read_desk(written) == desk_with_a_drop()
  for (sound, damaged) in [
    ("[400,1100]", "[400]"),
    ("[400,1100]", "[-400,1100]"),
    ("[400,1100]", "[400,9223372036854775807]"),
    (`"chaser":1`, `"chaser":2`),
    (`"needed":711`, `"needed":1001`),
  ] {
    expect read_desk(written.replace(sound, damaged)) is none
  }
}
