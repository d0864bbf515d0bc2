import ./drawn { DrawnRace }
import ./fixtures { one_pile, small_race }
import ./moves { Move, after }
import ./projection { project }
import ./scenario { Scenario }
import ./standing { contest }

test "a tie isn't enough" {
  expect votes_needed(200, 1000) == 601
  expect votes_needed(201, 1000) == 601
  expect votes_needed(200, 200) is none
}

test "each pile has a share that would do it alone" {
  race = small_race()
  outlook = project(race, Scenario {})

  // Bell finishes 170 behind, so Port's mail has to give a gain of 471. At 69.7% it gives
  // 697 - 227.
  expect share_needed_alone(outlook, contest(race), 1) == 698

  // Cruz finishes 2,380 behind, which no one pile can make up.
  expect share_needed_alone(outlook, contest(race, 2), each(0..4)) is none
}

test "a chaser who gets ahead without a pile needs none of it" {
  var race = small_race()
  race.piles[1].remaining.high = 9000
  expect share_needed_alone(project(race, Scenario {}), contest(race), 2) == 0
}

test "in a race of two, the search agrees with trying every share" (
  ahead: u8,
  behind: u8,
  left: u8,
) {
  race = one_pile([Int(ahead) + behind, behind], left, left)
  outlook = project(race, Scenario {})
  first_winning = List.filled_by(1001, share => share).first_where(share => {
    // Half a vote goes to Ames, who is listed first.
    votes = (share * left + 499) / 1000
    votes > Int(ahead) + left - votes
  })

  expect share_needed_alone(outlook, contest(race), 0) == first_winning
  expect break_even_swing(outlook, contest(race))
    == first_winning.map(share => share - outlook.piles[0].shares.parts[1])
}

// Makes the move as a slider would, and compares the two finishes.
fn passes_after(race: Race, start: Scenario, chase: Contest, move: Move) -> Bool {
  finals = project(race, after(race, start, move)).finals()
  finals[chase.chaser] > finals[chase.leader]
}

test "a share isn't named if a higher one falls short" {
  race = one_pile([335, 157, 265], 84, 84)
  (outlook, chase) = (project(race, Scenario {}), contest(race))
  expect [900, 901, 902, 903].map(
    share => passes_after(race, Scenario {}, chase, :share(1, 2, share, :alone))
  ) == [false, true, false, true]

  expect share_needed_alone(outlook, chase, 0) == 903
  expect break_even_swing(outlook, chase) == 903 - 350
}

// Tries every number from 100% down, and gives the last before one fails.
fn lowest_safe(lowest: Int, passes: fn(Int) -> Bool) -> Int? {
  var found: Int? = none
  for tried in reverse lowest..=whole {
    if not passes(tried) { break }
    found = tried
  }

  found
}

test "in any race, what's needed agrees with trying every share and every swing" (
  drawn: DrawnRace,
  followed: u8,
  picked: u8,
) {
  (race, start) = (drawn.race(), drawn.scenario())
  (outlook, chase) = (project(race, start), contest(race, followed % race.candidates.size))
  position = picked % race.piles.size
  id = race.piles[position].id

  expect share_needed_alone(outlook, chase, position) == lowest_safe(
    0,
    share => passes_after(race, start, chase, :share(id, chase.chaser, share, :alone)),
  )
  expect break_even_swing(outlook, chase) == lowest_safe(
    -whole,
    swing => passes_after(race, start, chase, :nudge(chase.chaser, swing, 0)),
  )
}

test "in any race, the overall need agrees with the table and with swinging to break-even" (
  drawn: DrawnRace,
  followed: u8,
) {
  (race, start) = (drawn.race(), drawn.scenario())
  (outlook, chase) = (project(race, start), contest(race, followed % race.candidates.size))
  overall = overall_need(outlook, chase)
  rows = pile_needs(race, outlook, chase, overall?.swing)
  need = overall else {
    expect rows.all(row => row.alone is none and row.with_even_swing is none)
    return
  }

  swung = project(race, after(race, start, :break_even(chase)))
  (won, lost) = (swung.projected_for(chase.chaser), swung.projected_for(chase.leader))
  expect won >= need.votes and need.others == outlook.ballots() - won - lost
  for position, row in rows {
    expect row.with_even_swing == swung.piles[position].shares.parts[chase.chaser]
  }

  // The share is never more than the swing gives, but for rounding by a vote in each pile.
  expect need.share <= whole and (need.share - 1) * outlook.ballots() < (won + rows.size) * whole
}

test "with one pile, the overall share is enough on its slider" (counted: [u8; 4], left: u8) {
  race = one_pile(counted.map(votes => Int(votes)), left, left)
  (outlook, chase) = (project(race, Scenario {}), contest(race))
  match (overall_need(outlook, chase), share_needed_alone(outlook, chase, 0)) {
    (some(need), some(alone)) => {
      expect need.share >= alone
      expect passes_after(race, Scenario {}, chase, :share(1, chase.chaser, need.share, :alone))

      // The two differ by less than one vote, once the share is rounded up.
      expect (need.share - 1 - alone) * left < whole
    }
    (overall, alone) => expect overall is none and alone is none
  }
}
