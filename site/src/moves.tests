import ./fixtures { one_pile, small_race }
import ./projection { Outlook }
import ./standing { contest }

fn outlook_after(move: Move) -> Outlook {
  project(small_race(), after(small_race(), Scenario {}, move))
}

fn shares_for_bell(move: Move) -> List<Int> {
  outlook_after(move).piles.map(pile => pile.shares.parts[1])
}

test "an echo adds the same points to each similar pile, and to no other" {
  expect shares_for_bell(:share(2, 1, 700, :alone)) == [500, 700, 300, 300]
  expect shares_for_bell(:share(2, 1, 700, :same_kind)) == [500, 700, 300, 400]
  expect shares_for_bell(:share(2, 1, 700, :same_district)) == [600, 700, 300, 300]
  expect shares_for_bell(:share(2, 1, 700, :everywhere)) == [600, 700, 400, 400]
}

test "an echo by area reaches other districts of that sort" {
  var race = small_race()
  race.piles[3].district = "Moor"
  expect race.piles.map(pile => Echo.same_area.reaches(race.piles[2], pile))
    == [false, false, true, true]
  expect not Echo.same_district.reaches(race.piles[2], race.piles[3])
}

test "an echo stops at 0%" {
  expect shares_for_bell(:share(2, 1, 200, :everywhere)) == [100, 200, 0, 0]
}

test "turnout is echoed as a place in each pile's own range" {
  expect outlook_after(:turnout(2, 75, :same_kind)).piles.map(pile => pile.ballots)
    == [400, 1200, 200, 450]
}

test "break-even puts the chaser just ahead" {
  finals = outlook_after(:break_even(contest(small_race()))).finals()

  // A tenth of a point moves at most one vote in each of the four piles.
  expect 1 <= finals[1] - finals[0] <= 8
}

test "break-even does nothing when the lead can't be overturned" {
  race = one_pile([900, 100], 10, 20)
  expect after(race, Scenario {}, :break_even(contest(race))) == Scenario {}
}

test "aiming reaches the ballots and the margin that were asked for" {
  chase = contest(small_race())
  outlook = outlook_after(:aim(chase, 2400, 25.0))
  expect outlook.ballots() == 2400
  expect 600 <= outlook.gain(chase) < 608
}

test "aiming stays within the estimates" {
  expect outlook_after(:aim(contest(small_race()), 9000, 0.0)).ballots() == 2800
  expect outlook_after(:aim(contest(small_race()), 0, 0.0)).ballots() == 1200
}

test "no run of moves on any race loses a vote, or takes a pile out of its estimate" (
  counted: [u16; 3],
  low: u16,
  spread: u16,
  steps: List<(u8, Share, Turnout)>,
) {
  race = one_pile(counted.map(votes => Int(votes)), low, Int(low) + spread)
  var scenario = Scenario {}
  for (choice, share, turnout) in steps {
    move: Move = match choice % 6 {
      0 => :turnout(1, turnout, :everywhere)
      1 => :aim(contest(race), share * 100, F64(turnout * 2 - 100))
      2 => :break_even(contest(race))
      else => :share(1, choice % 3, share, :same_kind)
    }

    scenario = after(race, scenario, move)
    outlook = project(race, scenario)
    expect outlook.finals().sum() == race.total_counted() + outlook.ballots()
    expect low <= outlook.ballots() <= Int(low) + spread
  }
}
