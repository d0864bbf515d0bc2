test "the others give way in proportion to what they had" {
  shares = Shares.of_votes([40, 45, 15])
  expect shares.giving(0, 600).parts == [600, 300, 100]
  expect shares.giving(0, 200).parts == [200, 600, 200]
  expect shares.giving(2, 1000).parts == [0, 0, 1000]
}

test "rivals who had nothing share equally in what's given up" {
  expect Shares.of_votes([0, 9, 0]).giving(1, 400).parts == [300, 400, 300]
}

test "a rival who had nothing stays there while another has something" {
  expect Shares.of_votes([5, 5, 0]).giving(0, 1).parts == [1, 999, 0]
}

test "a swing stops at 0% and at 100%" {
  shares = Shares.of_votes([9, 1])
  expect shares.swung(0, 300).parts == [1000, 0]
  expect shares.swung(1, -300).parts == [1000, 0]
}

test "saved shares that don't add up to 100% aren't loaded" {
  expect json.try_decode<Shares>(`{"parts":[600,400]}`) is not none
  expect json.try_decode<Shares>(`{"parts":[600,500]}`) is none
  expect json.try_decode<Shares>(`{"parts":[1100,-100]}`) is none
  expect json.try_decode<Shares>(`{"parts":[9223372036854775807,9223372036854775807]}`) is none
}

test "among six candidates, each rival ends within two tenths of a point of their proportion" (
  votes: [u16; 6],
  choice: u8,
  share: Share,
) {
  before = Shares.of_votes(votes.map(count => Int(count) + 1))
  moved = choice % 6
  rivals_had = whole - before.parts[moved]
  for rival, part in before.giving(moved, share).parts {
    if rival == moved { continue }
    expect (part * rivals_had - before.parts[rival] * (whole - share)).abs() <= 2 * rivals_had
  }
}

test "moving another candidate starts from the shares as they stand" {
  expect Shares.of_votes([40, 45, 15]).giving(0, 600).giving(1, 650).parts == [300, 650, 50]
}

test "a saved origin that doesn't lead to its shares is ignored" {
  for rivals in ["[]", "[1,9]", "[3,1,0]"] {
    text = `{"parts":[600,300,100],"origin":{"candidate":0,"rivals":` + rivals + "}}"
    expect json.decode<Shares>(text).giving(0, 200).parts == [200, 600, 200]
  }
}
