test "the frame takes in the line and every scenario, with room to spare" {
  // The line runs from 25 points at 1,200 ballots down to 10.7 at 2,800.
  expect Frame.around(300, 1200, 2800, [6.5])
    == Frame { left: 1000, right: 3000, bottom: 0, top: 30 }
  expect Frame.around(300, 1200, 2800, [-100.0, 41.0])
    == Frame { left: 1000, right: 3000, bottom: -100, top: 70 }
}

test "an estimate that starts at zero doesn't flatten the chart" {
  expect Frame.around(300, 0, 3000, [6.5]).top == 35
}

test "every corner of the line wins back exactly the lead" (lead: u16, low: u16, spread: u16) {
  frame = Frame.around(lead, low, Int(low) + spread, [0.0])
  for (x, y) in frame.break_even_line(lead) {
    ballots = F64(frame.left) + F64(frame.right - frame.left) * x / 100.0
    points = F64(frame.top) - F64(frame.top - frame.bottom) * y / 100.0
    expect (ballots * points / 100.0 - F64(lead)).abs() < 0.001
  }

  if lead <= Int(low) + spread { expect not frame.break_even_line(lead).is_empty() }
}

test "ticks are round numbers" {
  expect ticks(43_625, 97_375) == [50_000, 60_000, 70_000, 80_000, 90_000]
  expect ticks(-15, 20) == [-10, 0, 10, 20]
  expect ticks(0, 1) == [0, 1]
}
