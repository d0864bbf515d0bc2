import ./sample

test "a desk reads back as it was written" {
  expect read_desk(json.encode(sample.desk())) == sample.desk()
}

test "a desk that has been damaged isn't read" {
  written = json.encode(sample.desk())
  for (sound, damaged) in [
    (`"id":1,`, `"id":0,`),
    (`"Eastgate"`, `"Port Ansel"`),
    (`[11824,`, `[-11824,`),
    (`[11824,`, `[`),
    (`"low":7000`, `"low":70000`),
    (`"parts":[`, `"parts":[0,`),
    ("come in light", "come in heavy"),
  ] {
    expect read_desk(written.replace(sound, damaged)) is none
  }
}
