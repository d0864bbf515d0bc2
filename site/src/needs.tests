import ./fixtures { one_pile, small_race }
import ./projection { project }
import ./scenario { Scenario }
import ./standing { contest }

test "a tie isn't enough" {
  expect votes_needed(200, 1000) == 601
  expect votes_needed(201, 1000) == 601
  expect votes_needed(200, 200) is none
}

test "each pile has a share that would do it alone" {
  race = small_race()
  outlook = project(race, Scenario {})

  // Bell finishes 170 behind, so Port's mail has to give a gain of 471. At 69.7% it gives
  // 697 - 227.
  expect share_needed_alone(outlook, contest(race), 1) == 698

  // Cruz finishes 2,380 behind, which no one pile can make up.
  expect share_needed_alone(outlook, contest(race, 2), each(0..4)) is none
}

test "a chaser who gets ahead without a pile needs none of it" {
  var race = small_race()
  race.piles[1].remaining.high = 9000
  expect share_needed_alone(project(race, Scenario {}), contest(race), 2) == 0
}

test "in a race of two, the search agrees with trying every share" (
  ahead: u8,
  behind: u8,
  left: u8,
) {
  race = one_pile([Int(ahead) + behind, behind], left, left)
  outlook = project(race, Scenario {})
  first_winning = List.filled_by(1001, share => share).first_where(share => {
    // Half a vote goes to Ames, who is listed first.
    votes = (share * left + 499) / 1000
    votes > Int(ahead) + left - votes
  })

  expect share_needed_alone(outlook, contest(race), 0) == first_winning
  expect break_even_swing(outlook, contest(race))
    == first_winning.map(share => share - outlook.piles[0].shares.parts[1])
}
