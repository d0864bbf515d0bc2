import ./drawn { DrawnRace, with_lead_near_the_estimate }
import ./fixtures { called_race, one_pile, small_race }
import ./race { Estimate }

fn port_mail() -> Pile { small_race().piles[1] }

test "a batch moves votes from the estimate to the count" {
  pile = with_batch(port_mail(), [100, 300, 50])
  expect pile.counted == [400, 900, 150] and pile.remaining == Estimate { low: 150, high: 950 }
}

test "a batch may use up the highest estimate, but not pass it" {
  expect with_batch(port_mail(), [700, 700, 0]).remaining == Estimate { low: 0, high: 0 }
  expect with_batch(port_mail(), [700, 700, 1]) fails :batch_too_large
  expect with_batch(one_pile([max_votes, 0], 0, 9).piles[0], [1, 0]) fails :too_many_votes
}

test "a district can't have two piles of one type, however it's spelled" {
  expect with_pile(small_race(), none, Pile {
    ..port_mail(),
    district: "PORT",
  }) fails :duplicate_pile

  expect with_pile(small_race(), port_mail(), Pile {
    ..port_mail(),
    district: "Vale",
  }) fails :duplicate_pile
}

test "a new pile gets a new id, and its district has one area" {
  race = with_pile(small_race(), none, Pile { ..port_mail(), kind: :early, area: :suburb })
  expect race.piles.map(pile => pile.id) == [1, 2, 3, 4, 5]
  expect race.piles.map(pile => pile.area) == [:suburb, :suburb, :rural, :rural, :suburb]
}

test "an edit is refused if the pile has changed since it was seen" {
  race = with_pile(small_race(), port_mail(), with_batch(port_mail(), [1, 2, 3]))
  expect with_pile(race, port_mail(), port_mail()) fails :changed_elsewhere
}

test "in any race, a batch that fits is taken once, and changes only its own pile" (
  drawn: DrawnRace,
  picked: u8,
  votes: [u8; 6],
) {
  race = drawn.race()
  position = picked % race.piles.size
  seen = race.piles[position]
  batch = votes[..race.candidates.size].map(count => Int(count) % (seen.remaining.high / 6 + 1))

  var expected = copy race.piles
  expected[position] = with_batch(seen, batch)
  counted = with_batch_counted(race, seen, batch)
  expect counted.piles == expected
  if batch.sum() > 0 {
    expect with_batch_counted(counted, seen, batch) fails :changed_elsewhere
  }
}

test "a pile's names can be corrected without ending a call, but its figures can't" {
  race = called_race()
  seen = race.piles[0]
  renamed = Pile { ..seen, district: "Vale", area: :rural, kind: :early }
  for pile in [seen, renamed] { expect status(with_pile(race, seen, pile)) == :called }

  for pile in [
    Pile { ..seen, counted: [5001, 4000] },
    Pile { ..seen, remaining: Estimate { low: 499, high: 900 } },
    Pile { ..seen, remaining: Estimate { low: 500, high: 899 } },
  ] {
    expect status(with_pile(race, seen, pile)) == :unconfirmed
  }
}

test "in any race, the leader or the runner-up can win a whole pile without making or ending a call" (
  drawn: DrawnRace,
  picked: u8,
  is_confirmed: Bool,
) {
  for excess in 0..=1 {
    race = Race { ..with_lead_near_the_estimate(drawn.race(), 0, excess), is_confirmed }
    seen = race.piles[picked % race.piles.size]
    for winner in [0, contest(race).chaser] {
      var batch = List.filled(race.candidates.size, 0)
      batch[winner] = seen.remaining.high
      expect (status(with_batch_counted(race, seen, batch)) == :called)
        == (is_confirmed and excess == 1)
    }
  }
}
