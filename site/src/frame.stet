// The geometry of the break-even chart. Across it is the number of uncounted ballots, and up it is
// the chaser's margin over the leader among them, in percentage points. A margin is used, and not a
// share, because then the line doesn't depend on other candidates and is the same in any scenario.

// The line is drawn as this many straight pieces.
const pieces = 64

pub data Frame { left: Int, right: Int, bottom: Int, top: Int } where left < right and bottom < top

// A margin of no ballots is 0.
pub fn margin(gain: Int, ballots: Int) -> F64 {
  if ballots == 0 { 0.0 } else { 100.0 * F64(gain) / F64(ballots) }
}

// A frame that shows the estimate from `low` to `high`, the line across it, and each of `margins`.
pub fn Frame.around(lead: Int, low: Int, high: Int, margins: [F64]) -> Frame {
  // The line soars as the ballots near zero, and following it there would flatten all the rest.
  var lowest = min(100.0, margin(lead, max(high, 1)))
  var highest = min(100.0, margin(lead, max(low, high / 3 + 1)))
  for shown in margins {
    lowest = min(lowest, shown)
    highest = max(highest, shown)
  }

  padding = max((high - low) / 8, high / 50 + 1)
  headroom = max(5.0, (highest - lowest) / 5.0)
  Frame {
    left: max(0, low - padding),
    right: high + padding,
    bottom: 5 * ((lowest - headroom) / 5.0).floor().to_int_clamped(-20, 20),
    top: 5 * ((highest + headroom) / 5.0).ceil().to_int_clamped(-20, 20),
  }
}

// Places are percentages of the chart's width and height, from its top left corner.
pub fn Frame.x(self, ballots: Int) -> F64 { @exact_x(F64(ballots)) }

fn Frame.exact_x(self, ballots: F64) -> F64 { 100.0 * (ballots - F64(@left)) / F64(@right - @left) }

pub fn Frame.y(self, points: F64) -> F64 { 100.0 * (F64(@top) - points) / F64(@top - @bottom) }

// These two take a fraction of the width or the height, and stop at the frame's edges.
pub fn Frame.ballots_at(self, across: F64) -> Int {
  (F64(@left) + across * F64(@right - @left)).round().to_int_clamped(@left, @right)
}

pub fn Frame.points_at(self, down: F64) -> F64 {
  F64(@top) - down.clamp(0.0, 1.0) * F64(@top - @bottom)
}

// The places at which the chaser would win back exactly `lead`. There are none if that's above the
// frame all the way across.
pub fn Frame.break_even_line(self, lead: Int) -> List<(F64, F64)> {
  if lead == 0 { return [(0.0, @y(0.0)), (100.0, @y(0.0))] }

  first = max(F64(@left), 100.0 * F64(lead) / F64(@top))
  if first >= F64(@right) { return [] }

  // The pieces are shorter toward the left, where the line bends the most.
  List.filled_by(pieces + 1, i => {
    ballots = first * (F64(@right) / first).pow(F64(i) / F64(pieces))
    (@exact_x(ballots), @y(100.0 * F64(lead) / ballots))
  })
}

// Up to six round numbers from `low` to `high`, to label an axis with.
pub fn ticks(low: Int, high: Int) -> List<Int> {
  step = round_step((high - low) / 6 + 1)
  first = low.ceil_div(step)
  List.filled_by(high.floor_div(step) - first + 1, i => (first + i) * step)
}

fn round_step(least: Int) -> Int {
  var power = 1
  while power * 5 < least { power *= 10 }
  if power >= least { power } else if power * 2 >= least { power * 2 } else { power * 5 }
}
