import ./fixtures { one_pile, small_race }

fn has_unreachable_lead(race: Race) -> Bool { is_unreachable(race, contest(race)) }

test "the runner-up chases, unless another trailing candidate is wanted" {
  expect contest(small_race()) == Contest { leader: 0, chaser: 1, lead: 300 }
  expect contest(small_race(), 2) == Contest { leader: 0, chaser: 2, lead: 1700 }
  expect contest(small_race(), 0).chaser == 1
  expect contest(small_race(), 5).chaser == 1
}

test "the leader and the runner-up are found wherever they're listed" {
  expect contest(one_pile([20, 10, 70], 0, 0)) == Contest { leader: 2, chaser: 0, lead: 50 }
}

test "a lead has to exceed the highest estimate, and not just equal it" {
  expect has_unreachable_lead(one_pile([600, 400], 0, 199))
  expect not has_unreachable_lead(one_pile([600, 400], 0, 200))
}

test "a tie is never unreachable, and nor is a race with no piles" {
  expect not has_unreachable_lead(one_pile([500, 500], 0, 0))
  expect not has_unreachable_lead(Race { title: "Mayor", candidates: ["Ames", "Bell"] })
}
