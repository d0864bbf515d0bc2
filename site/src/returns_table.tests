import ./desk { Desk }
import ./fixtures { called_race, confirmed, one_pile, two_piles }
import ./race { Votes }

// A table whose only row is for the race's first pile.
fn one_row(totals: List<Int>, estimate: Estimate? = none) -> Table {
  Table { updates: [Update { line: 2, position: 0, totals, estimate }] }
}

fn left(low: Votes, high: Votes) -> Estimate { Estimate { low, high } }

test "each kind of row leaves its pile with its totals, and with the right estimates" {
  rows: List<(List<Int>, Estimate?, Effect, Estimate)> = [
    ([7000, 3000], none, :unchanged, left(1000, 3000)),
    ([7000, 3000], left(1000, 3000), :unchanged, left(1000, 3000)),
    ([7000, 3000], left(999, 3000), :new_estimates, left(999, 3000)),
    ([7300, 3200], none, :batch, left(500, 2500)),
    ([7000, 6000], none, :batch, left(0, 0)),
    ([9000, 4001], left(0, 500), :batch, left(0, 500)),
    ([6900, 3000], none, :correction, left(1000, 3100)),
    ([6900, 3100], none, :correction, left(1000, 3000)),
    ([6900, 3400], none, :correction, left(700, 2700)),
    ([6900, 3000], left(5, 6), :correction, left(5, 6)),
  ]

  race = two_piles()
  for (counted, estimate, effect, remaining) in rows {
    (pasted, after) =
      (one_row(counted, estimate: estimate), Pile { ..race.piles[0], counted, remaining })
    expect with_table(race, pasted).piles == [after, race.piles[1]]
    expect changes_in(race, pasted) == [Change { line: 2, before: race.piles[0], after }]
    expect changes_in(race, pasted)[0].effect() == effect and problems_in(race, pasted).is_empty()
  }
}

test "a net rise above the highest estimate is a problem, even in a correction" {
  for totals in [[9000, 4001], [6999, 6002]] {
    expect problems_in(two_piles(), one_row(totals)).map(problem => problem.reason) == [
      "A rise of 3,001 votes is above this pile's highest estimate of 3,000. Give Lowest and Highest for what's left.",
    ]
    expect with_table(two_piles(), one_row(totals)) fails :table_has_problems
  }
}

test "a fall can take the highest estimate to the limit, but not past it" {
  race = one_pile([10, 10], 0, max_votes - 5)
  expect with_table(race, one_row([5, 10])).piles[0].remaining == left(0, max_votes)
  expect problems_in(race, one_row([4, 10]))[0].reason.starts_with("A fall of 6 votes")
}

test "a call is kept just by a row that's unchanged, or is as a batch that fits" {
  rows: List<(List<Int>, Estimate?, Bool)> = [
    ([5000, 4000], none, true),
    ([5000, 4000], left(500, 900), true),
    ([5100, 4300], none, true),
    ([5100, 4300], left(100, 500), true),
    ([5000, 4900], left(0, 0), true),
    ([5000, 4000], left(500, 899), false),
    ([5100, 4300], left(100, 600), false),
    ([5100, 4300], left(99, 500), false),
    ([5000, 4901], left(0, 0), false),
    ([4990, 4000], none, false),
    ([5010, 3990], none, false),
    ([5100, 3990], none, false),
  ]

  race = one_pile([5000, 4000], 500, 900)
  for (totals, estimate, is_kept) in rows {
    pasted = one_row(totals, estimate: estimate)
    expect with_table(confirmed(race), pasted).is_confirmed == is_kept
    expect not with_table(race, pasted).is_confirmed
  }
}

test "new piles get ids of their own, and end a call" {
  race = called_race()
  pile = Pile { ..one_pile([0, 0], 0, 0).piles[0], district: "Vale" }
  additions = [
    Addition { line: 2, pile },
    Addition { line: 3, pile: Pile { ..pile, kind: :early } },
  ]
  after = with_table(race, Table { additions })
  expect after.piles.map(added => added.id) == [1, 2, 3] and status(after) == :unconfirmed
}

test "a table doesn't make a call of a file that was confirmed with too small a lead" {
  race = confirmed(one_pile([5000, 4000], 500, 1000))
  expect status(with_table(race, one_row([5001, 4000]))) == :unconfirmed
  expect with_table(race, one_row([5000, 4000])) == race
}

test "a desk takes a table only for the race that was previewed, and a correction only if accepted" {
  (race, correction) = (two_piles(), one_row([6900, 3400]))
  var desk = Desk { race }
  expect desk.apply_table(race, correction, false) fails :corrections_not_accepted
  expect desk.apply_table(confirmed(race), correction, true) fails :changed_elsewhere
  expect desk == Desk { race }

  desk.apply_table(race, correction, true)
  expect desk == Desk { race: with_table(race, correction) }
}
