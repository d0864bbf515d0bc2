import ./entry { with_batch }
import ./fixtures { one_pile }

// Port's mail, which had 5,000 votes when 8,333 more were typed.
fn port(counted: List<Int>, low: Votes, high: Votes) -> Pile {
  one_pile(counted, low, high).piles[0]
}

fn ballots_and_step(pile: Pile) -> (Int, Int) {
  var scenario = Scenario {}
  scenario.typed[pile.id] = Typed { ballots: 8333, baseline: 5000 }
  (scenario.ballots_of(pile), scenario.turnout_of(pile))
}

test "a typed number is exact, and its slider sits at the nearest step" {
  expect ballots_and_step(port([2000, 3000], 6000, 10_000)) == (8333, 58)
}

test "a typed number is stored in the form that it has always had" {
  (typed, stored) = (Typed { ballots: 8333, baseline: 5000 }, `{"ballots":8333,"counted":5000}`)
  expect json.encode(typed) == stored and json.try_decode<Typed>(stored) == typed
}

test "halfway between two steps is the higher one" {
  estimate = Estimate { low: 6000, high: 10_000 }
  expect [6000, 6019, 6020, 8019, 8020, 9979, 9980].map(ballots => nearest_step(estimate, ballots))
    == [0, 0, 1, 50, 51, 99, 100]
}

test "a revised estimate leaves a typed number alone, unless it's then outside" {
  expect ballots_and_step(port([2000, 3000], 6000, 12_000)) == (8333, 39)
  expect ballots_and_step(port([2000, 3000], 6000, 7000)) == (7000, 100)
  expect ballots_and_step(port([2000, 3000], 9000, 10_000)) == (9000, 0)
  expect ballots_and_step(port([2000, 3000], 0, 0)).0 == 0
}

test "a batch comes off a typed number, as far as zero" {
  pile = port([2000, 3000], 6000, 10_000)
  expect ballots_and_step(with_batch(pile, [400, 600])) == (7333, 58)
  expect ballots_and_step(with_batch(pile, [3000, 4000])) == (1333, 44)
  expect ballots_and_step(with_batch(pile, [4000, 5000])) == (0, 0)
}

test "a count that falls doesn't raise a typed number" {
  expect ballots_and_step(port([2000, 2000], 6000, 11_000)).0 == 8333
}
