import ./figures { percent, tenths }

test "every share that the page writes can be typed back" {
  for share in 0..=1000 {
    expect read_percentage(tenths(share)) == Share.of(share)
    expect read_percentage(percent(share)) == Share.of(share)
  }
}

test "no text makes the reader panic, however long its number" (typed: Text) {
  for text in [typed, "9".repeat(40) + typed] { expect (read_percentage(text) else 0) <= 1000 }
}
