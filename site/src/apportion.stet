// Turns proportions into whole numbers without gaining or losing any.

// Splits `total` in proportion to `weights` by the largest remainder method. Each part is rounded
// down, and what's left goes to the parts that lost the most. In a tie, the earlier part gets it.
pub fn apportion(total: Int, weights: [Int]) -> List<Int> {
  require total >= 0 and weights.sum() > 0
  require every weight in weights { weight >= 0 }
  claim result.size == weights.size and result.sum() == total
  claim every part in result { part >= 0 }

  // Each part is less than one away from its exact proportion.
  claim every i in 0..weights.size {
    -weights.sum() < total * weights[i] - result[i] * weights.sum() < weights.sum()
  }

  whole = weights.sum()
  var parts = List<Int>(), remainders = List<Int>()
  for at, weight in weights {
    invariant parts.size == at and remainders.size == at
    invariant parts.sum() * whole + remainders.sum() == total * weights[..at].sum()
    invariant every i in 0..at {
      parts[i] >= 0
        and 0 <= remainders[i] < whole
        and remainders[i] == total * weights[i] - parts[i] * whole
    }

    parts.push(total * weight / whole)
    remainders.push(total * weight % whole)
  }

  while parts.sum() < total {
    invariant parts.size == weights.size and remainders.size == weights.size
    invariant parts.sum() <= total and parts.sum() * whole + remainders.sum() == total * whole
    invariant every i in 0..weights.size {
      parts[i] >= 0
        and -whole < remainders[i] < whole
        and remainders[i] == total * weights[i] - parts[i] * whole
    }

    neediest = position_of_largest(remainders)
    parts[neediest] += 1
    remainders[neediest] -= whole
  }

  parts
}

// If several numbers are the largest, this finds the first of them.
pub fn position_of_largest(numbers: [Int]) -> Size {
  require numbers.size > 0
  claim result < numbers.size
  claim every number in numbers { number <= numbers[result] }

  var best: Size = 0
  for at, number in numbers {
    if number > numbers[best] { best = at }
  }

  best
}
