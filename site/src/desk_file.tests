import ./entry { with_pile }
import ./race { Pile }
import ./sample

test "a desk reads back as it was written" {
  expect read_desk(json.encode(sample.desk())) == sample.desk()
}

test "a desk that has been damaged isn't read" {
  written = json.encode(sample.desk())
  for (sound, damaged) in [
    (`"id":1,`, `"id":0,`),
    (`"Eastgate"`, `"Port Ansel"`),
    (`[11824,`, `[-11824,`),
    (`[11824,`, `[`),
    (`"low":7000`, `"low":70000`),
    (`"parts":[`, `"parts":[0,`),
    ("come in light", "come in heavy"),
  ] {
    expect read_desk(written.replace(sound, damaged)) is none
  }
}

test "a file isn't read if it counts a pile twice under two spellings, or names two candidates alike" {
  written = json.encode(sample.desk())
  expect read_desk(written.replace(`"Eastgate"`, `"PORT ANSEL"`)) is none
  expect read_desk(written.replace(`"Reyes"`, `"Whitlock"`)) is none
}

test "a pile can be added beside one that has the highest id" {
  desk = read_desk(json.encode(sample.desk()).replace(`"id":0,`, `"id":72057594037927936,`))
    else panic("the file is sound")
  expect with_pile(desk.race, none, Pile { ..desk.race.piles[0], district: "Moor" }).piles.size
    == 13
}

test "a pile that's cut from a file leaves no sliders for the next one to inherit" {
  var written = sample.desk()
  cut = written.race.piles.pop() else panic("the sample has piles")
  desk = read_desk(json.encode(written)) else panic("the file is sound")
  expect not desk.saved[0].scenario.shares.has(cut.id)
}
