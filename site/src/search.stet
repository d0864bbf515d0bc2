// Finds, by halving, a number from `low` to `high` that's enough when the one before it isn't.
// Returns none if even `high` isn't enough.
pub fn tipping_point(low: Int, high: Int, is_enough: pure fn(Int) -> Bool) -> Int? {
  require low <= high
  claim (result is none) == not is_enough(high)
  claim if result is some(point) {
    low <= point <= high and is_enough(point) and (point == low or not is_enough(point - 1))
  }

  if not is_enough(high) { return none }

  var too_little = low - 1, enough = high
  while enough - too_little > 1 {
    invariant low - 1 <= too_little < enough <= high and is_enough(enough)

    // The answer stays between a number that falls short and one that is enough.
    invariant too_little < low or not is_enough(too_little)

    middle = too_little + (enough - too_little) / 2
    if is_enough(middle) { enough = middle } else { too_little = middle }
  }

  enough
}
