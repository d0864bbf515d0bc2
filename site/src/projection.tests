import ./drawn { DrawnRace, counted_totals }
import ./fixtures { one_pile, small_race }
import ./standing { contest }

test "at first, each pile is at the middle of its estimate and splits as its count has" {
  outlook = project(small_race(), Scenario {})

  // Nothing is counted in the last pile, so it follows the rest of its district.
  expect outlook.piles.map(pile => pile.votes)
    == [[160, 200, 40], [300, 600, 100], [130, 60, 10], [260, 120, 20]]
  expect outlook.ballots() == 2000
  expect outlook.finals() == [2850, 2680, 470]
  expect outlook.gain(contest(small_race())) == 130
}

test "a scenario sets the turnout and the shares of just the piles that it names" {
  var scenario = Scenario {}
  scenario.turnouts[2] = 100
  scenario.shares[4] = Shares.of_votes([1, 1, 0])

  expect project(small_race(), scenario).piles.map(pile => pile.votes)
    == [[160, 200, 40], [420, 840, 140], [130, 60, 10], [200, 200, 0]]
}

test "a district with no count follows the whole race" {
  var race = small_race()
  race.piles[3].district = "Moor"
  expect project(race, Scenario {}).piles[3].shares.parts == [500, 425, 75]
}

test "a race with no count is split evenly" {
  expect project(one_pile([0, 0, 0], 100, 100), Scenario {}).piles[0].votes == [34, 33, 33]
}

test "in any race, a pile that hasn't been moved follows the nearest count" (drawn: DrawnRace) {
  race = drawn.race()
  outlook = project(race, Scenario {})
  for position, pile in race.piles {
    district = Race { ..race, piles: race.piles.filter(other => other.district == pile.district) }
    counts = [pile.counted, counted_totals(district), counted_totals(race)]
    followed = counts.first_where(votes => votes.sum() > 0) else pile.counted.map(_ => 1)
    expect outlook.piles[position].shares == Shares.of_votes(followed)
  }
}
