import test_tabs { css, in_row }
import ./fixtures { one_pile, small_race }
import ./pages { open_race }

with test_tabs

test "the piles are listed by what they gain, with the shares that they'd need" {
  tab = open_race(small_race())

  // A swing of 4.5 points gains 379 + 72 - 53 - 105 = 293, and one of 4.7 gains 382 + 74 - 52 - 103
  // = 301.
  expect tab.texts(css("#swing"))
    == ["Another 4.7 points in every pile would put Bell ahead of Ames."]
  expect tab.texts(css("#where tbody tr:has(button)")) == [
    "Port · Mail 1,000 +300 60.0% 60.0% 64.7% 69.8%",
    "Port · Election day 400 +40 50.0% 50.0% 54.7% 73.7%",
    "Vale · Election day 200 −70 30.0% 30.0% 34.7% 74.3%",
    "Vale · Mail 400 −140 No count 30.0% 34.7% 52.2%",
  ]
}

test "a gain's bar is to scale, in the color of whoever gains" {
  tab = open_race(small_race())
  expect tab.texts(css(".gain.candidate-1")) == ["+300", "+40"]
  expect tab.texts(css(".gain.candidate-0")) == ["−70", "−140"]
  expect tab.attribute(in_row("Vale · Mail", css(".scale i")), "style") == "width: 46.7%;"
}

test "a chaser who is ahead is told what they can spare" {
  tab = open_race(one_pile([600, 400], 1000, 1000))
  tab.type("Bell's share", "700")
  expect tab.texts(css("#swing"))
    == ["Bell could lose 9.9 points in every pile and still pass Ames."]
}

test "a pile that can't do it says so" {
  tab = open_race(one_pile([900, 100], 100, 100))
  expect tab.texts(css("#where tbody tr:has(button)"))
    == ["Port · Mail 100 −80 10.0% 10.0% Not enough Not enough"]
}

test "a pile's name leads to its sliders" {
  tab = open_race(small_race())
  tab.click("Adjust Vale · Mail")
  expect tab.texts(css("#pile-name")) == ["Vale · Mail"] and tab.is_focused(css("#sliders"))
}

test "a chaser who is ahead just below a share that falls short is told so" {
  tab = open_race(one_pile([0, 0, 0, 0], 6, 6))
  tab.type("Bell's share", "252")
  expect tab.texts(css("#outcome dd")) == ["1 ahead", "of Ames"]
  expect tab.texts(css("#swing"))
    == ["Bell passes Ames only by rounding. Another 12.3 points in every pile would make it firm."]

  tab.type("Bell's share", "374")
  expect tab.texts(css("#outcome dd")) == ["Level", "with Ames"]
  tab.type("Bell's share", "375")
  expect tab.texts(css("#outcome dd")) == ["1 ahead", "of Ames"]
}
