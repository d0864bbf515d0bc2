// How the page writes its numbers.

// Writes tenths as a number with one decimal place.
pub fn tenths(number: Int) -> Text { "{number / 10}.{number % 10}" }

pub fn percent(share: Int) -> Text { "{tenths(share)}%" }

// `part` as a share of `total`, to the nearest tenth of a percent. A share of nothing is 0.
pub fn share_of(part: Int, total: Int) -> Int {
  if total == 0 { 0 } else { (part * 1000 + total / 2) / total }
}

// `part` as a percentage of `total`, for a width or a height in a style.
pub fn extent(part: Int, total: Int) -> F64 { F64(share_of(part, total)) / 10.0 }

pub fn signed(number: Int) -> Text { "{sign(number)}{number.abs().with_commas()}" }

fn sign(number: Int) -> Str {
  if number > 0 { "+" } else if number < 0 { "−" } else { "" }
}

pub fn vote_count(count: Int) -> Text { count.with_noun("vote", "votes") }

pub fn ballot_count(count: Int) -> Text { count.with_noun("ballot", "ballots") }

// `count` ballots, out of an estimate whose highest is `high`.
pub fn ballots_within(count: Int, high: Int) -> Text {
  if high == 0 { "no ballots" } else { ballot_count(count) }
}

pub fn ballots_at_most(high: Int) -> Text {
  if high == 0 { "no ballots" } else { "at most {ballot_count(high)}" }
}

pub fn ballot_range(low: Int, high: Int) -> Text {
  if low == high {
    ballots_within(high, high)
  } else {
    "{low.with_commas()} to {high.with_commas()} ballots"
  }
}

expect percent(share_of(2, 3)) == "66.7%"
expect vote_count(1) == "1 vote" and ballot_count(12_000) == "12,000 ballots"
