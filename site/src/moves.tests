import ./drawn { DrawnRace }
import ./fixtures { one_pile, small_race, two_piles }
import ./frame
import ./projection { Outlook }
import ./scenario { Typed }
import ./standing { contest }

fn outlook_after(move: Move) -> Outlook {
  project(small_race(), after(small_race(), Scenario {}, move))
}

fn shares_for_bell(move: Move) -> List<Int> {
  outlook_after(move).piles.map(pile => pile.shares.parts[1])
}

test "an echo adds the same points to each similar pile, and to no other" {
  expect shares_for_bell(:share(2, 1, 700, :alone)) == [500, 700, 300, 300]
  expect shares_for_bell(:share(2, 1, 700, :same_kind)) == [500, 700, 300, 400]
  expect shares_for_bell(:share(2, 1, 700, :same_district)) == [600, 700, 300, 300]
  expect shares_for_bell(:share(2, 1, 700, :everywhere)) == [600, 700, 400, 400]
}

test "an echo by area reaches other districts of that sort" {
  var race = small_race()
  race.piles[3].district = "Moor"
  expect race.piles.map(pile => Echo.same_area.reaches(race.piles[2], pile))
    == [false, false, true, true]
  expect not Echo.same_district.reaches(race.piles[2], race.piles[3])
}

test "an echo stops at 0%" {
  expect shares_for_bell(:share(2, 1, 200, :everywhere)) == [100, 200, 0, 0]
}

test "turnout is echoed as a place in each pile's own range" {
  expect outlook_after(:turnout(2, 75, :same_kind)).piles.map(pile => pile.ballots)
    == [400, 1200, 200, 450]
}

test "break-even puts the chaser just ahead" {
  finals = outlook_after(:break_even(contest(small_race()))).finals()

  // A tenth of a point moves at most one vote in each of the four piles.
  expect 1 <= finals[1] - finals[0] <= 8
}

test "break-even does nothing when the lead can't be overturned" {
  race = one_pile([900, 100], 10, 20)
  expect after(race, Scenario {}, :break_even(contest(race))) == Scenario {}
}

test "aiming reaches the ballots and the margin that were asked for" {
  chase = contest(small_race())
  outlook = outlook_after(:aim(chase, 2400, 25.0))
  expect outlook.ballots() == 2400
  expect 600 <= outlook.gain(chase) < 608
}

test "aiming stays within the estimates" {
  expect outlook_after(:aim(contest(small_race()), 9000, 0.0)).ballots() == 2800
  expect outlook_after(:aim(contest(small_race()), 0, 0.0)).ballots() == 1200
}

test "no run of moves on any race loses a vote, or takes a pile out of its estimate" (
  counted: [u16; 3],
  low: u16,
  spread: u16,
  steps: List<(u8, Share, Turnout)>,
) {
  race = one_pile(counted.map(votes => Int(votes)), low, Int(low) + spread)
  var scenario = Scenario {}
  for (choice, share, turnout) in steps {
    move: Move = match choice % 6 {
      0 => :turnout(1, turnout, :everywhere)
      1 => :aim(contest(race), share * 100, F64(turnout * 2 - 100))
      2 => :break_even(contest(race))
      else => :share(1, choice % 3, share, :same_kind)
    }

    scenario = after(race, scenario, move)
    outlook = project(race, scenario)
    expect outlook.finals().sum() == race.total_counted() + outlook.ballots()
    expect low <= outlook.ballots() <= Int(low) + spread
  }
}

test "in any race, aiming reaches the ballots and the margin, as far as the estimates allow" (
  drawn: DrawnRace,
  ballots: Share,
  height: Turnout,
) {
  (race, points) = (drawn.race(), 2 * height - 100)
  chase = contest(race)
  outlook = project(race, after(race, drawn.scenario(), :aim(chase, ballots, F64(points))))

  // One step of turnout is up to three ballots in each pile.
  wanted = ballots.clamp(race.fewest_remaining(), race.most_remaining())
  expect 0 <= outlook.ballots() - wanted < 3 * race.piles.size

  // The margin is rounded to a vote, and one step of swing gains up to four in each pile.
  overshoot = 100 * outlook.gain(chase) - points * outlook.ballots()
  expect overshoot >= -50

  // With a third candidate, even 0% for the chaser may leave the margin above the one asked for.
  can_go_lower = outlook.piles.any(pile => pile.shares.parts[chase.chaser] > 0)
  if can_go_lower { expect overshoot < 400 * race.piles.size }
}

test "a move only continues one on the same control, with the same echo" {
  chase = contest(small_race())
  controls: List<(Move, Move)> = [
    (:share(1, 0, 100, :alone), :share(1, 0, 200, :alone)),
    (:share(2, 0, 100, :alone), :share(2, 0, 200, :alone)),
    (:share(1, 1, 100, :alone), :share(1, 1, 200, :alone)),
    (:share(1, 0, 100, :everywhere), :share(1, 0, 200, :everywhere)),
    (:turnout(1, 10, :alone), :turnout(1, 20, :alone)),
    (:turnout(2, 10, :alone), :turnout(2, 20, :alone)),
    (:turnout(1, 10, :everywhere), :turnout(1, 20, :everywhere)),
    (:aim(chase, 10, 1.0), :aim(chase, 20, 2.0)),
  ]

  for first, (earlier, _) in controls {
    for second, (_, later) in controls { expect later.continues(earlier) == (first == second) }
  }

  expect not Move.nudge(1, 10, 0).continues(:nudge(1, 10, 0))
}

test "aiming at no ballots leaves the shares alone" {
  race = one_pile([600, 400], 0, 2000)
  outlook = project(race, after(race, Scenario {}, :aim(contest(race), 0, 50.0)))
  expect outlook.ballots() == 0 and outlook.piles[0].shares.parts == [600, 400]
}

test "in any race, aiming at where the dot already is changes nothing" (drawn: DrawnRace) {
  (race, start) = (drawn.race(), drawn.scenario())
  (outlook, chase) = (project(race, start), contest(race))
  here = Move.aim(chase, outlook.ballots(), frame.margin(outlook.gain(chase), outlook.ballots()))
  expect after(race, start, here) == start
}

test "aiming leaves the turnouts alone if the estimates are exact" (ballots: u16) {
  race = one_pile([600, 400], 1000, 1000)
  expect after(race, Scenario {}, :aim(contest(race), ballots, 50.0)).turnouts.is_empty()
}

// Vale's ballots and Port's, after a move from a scenario with `typed` in Port.
fn ballots_after(typed: u16, move: Move) -> List<Int> {
  var start = Scenario {}
  start.typed[1] = Typed { ballots: typed, baseline: 5000 }
  project(two_piles(), after(two_piles(), start, move)).piles.map(pile => pile.ballots)
}

test "a slider, an echo or the dot goes on from a typed number's nearest step" {
  expect ballots_after(8333, :turnout(1, 57, :everywhere)) == [1980, 8280]
  expect ballots_after(8333, :turnout(0, 51, :everywhere)) == [2020, 8360]
  expect ballots_after(8333, :nudge(1, 0, 5)) == [2100, 8520]
  expect ballots_after(8333, :aim(contest(two_piles()), 10_380, 0.0)) == [2020, 8360]
}

test "a typed number stays unless its own pile moves by a step" {
  expect ballots_after(8333, :turnout(0, 51, :alone)) == [2020, 8333]
  expect ballots_after(8333, :aim(contest(two_piles()), 10_333, 40.0)) == [2000, 8333]
  expect ballots_after(9990, :nudge(1, 0, 5)) == [2100, 9990]
}

test "in any race, a number that's typed within the estimate is projected exactly" (
  drawn: DrawnRace,
  place: u8,
  echo: Echo,
) {
  race = drawn.race()
  pile = race.piles[0]
  ballots = min(pile.remaining.low + place, pile.remaining.high)
  typed = after(race, drawn.scenario(), :ballots(pile.id, ballots, echo))
  expect project(race, typed).piles[0].votes.sum() == ballots
}
