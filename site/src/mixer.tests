import test_tabs { BrowserTab, css, open_blank_tab, wait }
import ./fixtures { one_pile, small_race }
import ./pages { counted, finishes, open_race, saved_desk }

with test_tabs

fn percentages(tab: BrowserTab) -> List<Text> {
  ["Ames", "Bell", "Cruz"].map(name => tab.value("{name}'s percentage"))
}

test "raising one share lowers the others, and leaves the counted votes alone" {
  tab = open_race(small_race())
  expect tab.texts(css("#pile-name, #basis")) == ["Port · Mail", "Shares follow this pile's count"]

  tab.type("Bell's share", "800")
  expect percentages(tab) == ["15.0", "80.0", "5.0"]
  expect tab.texts(css(".slider .votes")) == ["150", "800", "50"]
  expect tab.is_visible("Shares are set by you")
  expect counted(tab) == [2000, 1700, 300]
  expect finishes(tab) == [2700, 2880, 420]
}

test "turnout moves within the estimate, and the votes add up to it" {
  tab = open_race(small_race())
  tab.type("Turnout", "1")
  expect tab.value("Ballots in this scenario") == "608"
  expect tab.texts(css(".slider .ballots, .slider .votes")) == ["ballots", "182", "365", "61"]
  expect counted(tab) == [2000, 1700, 300]
}

test "dragging to the end and back restores the rivals' shares" {
  tab = open_race(small_race())
  for share in ["601", "1000", "0", "600"] { tab.type("Bell's share", share) }
  expect percentages(tab) == ["30.0", "60.0", "10.0"]
}

test "a percentage can be typed, unless it's impossible" {
  tab = open_race(small_race())
  for typed in ["55.0", "140", "-3"] {
    tab.type("Cruz's percentage", typed)
    tab.press("enter")
    expect percentages(tab) == ["15.0", "30.0", "55.0"]
  }
}

test "an echo carries only the moves that are made while it's on" {
  tab = open_race(small_race())
  tab.type("Bell's share", "660")
  tab.click("All mail")
  tab.type("Bell's share", "800")

  // Vale's 400 mail ballots go from 30% to 44% for Bell, and split 208, 176 and 16.
  expect finishes(tab) == [2648, 2936, 416]
}

test "the marked share is the first that puts the chaser ahead" {
  tab = open_race(small_race())
  expect tab.texts(css("#pile-need"))
    == ["With the other piles as they are, Bell passes Ames at 69.8% of this one."]
  expect tab.attribute(css(".candidate-1 .mark"), "style") == "left: 69.8%;"

  tab.type("Bell's share", "697")
  expect finishes(tab) == [2777, 2777, 446]
  tab.type("Bell's share", "698")
  expect finishes(tab) == [2777, 2778, 445]
}

test "a pile may be too small to help, or not be needed" {
  tab = open_race(small_race())
  tab.type("Bell's share", "1000")
  tab.click("Vale · Election day")
  expect tab.is_visible("Bell passes Ames on the other piles, even at 0% of this one.")
  tab.click("Follow Cruz")
  expect tab.is_visible("This pile alone can't put Cruz ahead of Ames, even at 100%.")
  expect tab.count(css(".mark")) == 0
}

test "a pile that's fully counted has nothing to trade" {
  tab = open_race(one_pile([6, 4], 0, 0))
  expect tab.is_disabled("Turnout") and tab.is_disabled("Bell's share")
  expect tab.is_visible("This scenario leaves no ballots to count here.")
}

test "the scenario is still there after a reload" {
  tab = open_race(small_race())
  tab.type("Bell's share", "800")
  tab.reload()
  expect percentages(tab) == ["15.0", "80.0", "5.0"]
}

test "the named share stays true while the slider that it's about is moving" {
  tab = open_race(one_pile([335, 157, 265], 84, 84))
  for (share, outcome) in [
    ("901", "1 ahead"), ("902", "Level"), ("903", "1 ahead"), ("1000", "14 ahead"),
  ] {
    tab.type("Cruz's share", share)
    expect tab.texts(css("#outcome dt + dd")) == [outcome]
    expect tab.has_text(css("#pile-need"), "Cruz passes Ames at 90.3%")
    expect tab.texts(css("#where tbody tr:has(button)"))[0].ends_with(" 90.3%")
  }
}

test "each echo's button carries both kinds of slider to the piles that it names" {
  var race = small_race()
  race.piles[3].area = :city
  race.piles[3].district = "Mill"
  choices: List<(Text, List<Size>)> = [
    ("No others", [2]),
    ("All mail", [2, 4]),
    ("All city", [1, 2, 4]),
    ("All of Port", [1, 2]),
    ("Every pile", [1, 2, 3, 4]),
  ]

  tab = open_race(race)
  for (button, reached) in choices {
    tab.click(button)
    tab.type("Turnout", "80")
    expect saved_desk(tab).scenario.shares.is_empty()
    tab.type("Cruz's share", "200")

    desk = saved_desk(tab)
    expect desk.scenario.turnouts.keys().sorted() == reached
    expect desk.scenario.shares.keys().sorted() == reached
    expect desk.race == race
    tab.click("Reset sliders")
  }
}

test "a percentage can be typed with its sign" {
  tab = open_race(one_pile([5000, 4000], 1000, 2000))
  tab.type("Bell's percentage", "60%")
  tab.press("enter")
  expect tab.texts(css("#given dd")) == ["60.0%", "900 of 1,500 ballots"]
  expect tab.value("Bell's percentage") == "60.0"
}

const percentage_help = "Enter a percentage from 0 to 100, with at most one decimal place."

test "a percentage is read the same with or without its sign, or else the page says what it takes" {
  set_time_limit(120s)
  tab = open_race(small_race())
  sign = each("", "%", " % ")
  for (typed, read) in [("0", "0"), ("100", "1000"), (" 7.5", "75"), (".5", "5"), ("１２", "120")] {
    tab.type("Bell's percentage", typed + sign)
    tab.press("enter")
    expect tab.value("Bell's share") == read and not tab.has_text(css("body"), percentage_help)
  }

  for typed in ["100.1", "-3", "7.55", "1,000", "half", "", "%5", "5%%"] {
    tab.type("Bell's percentage", typed + sign)
    tab.press("enter")
    expect tab.has_text(css("body"), percentage_help) and tab.value("Bell's share") == "120"
    wait(10s)
  }
}

test "a percentage may have the decimal mark of the analyst's language" {
  tab = open_blank_tab()
  tab.set_language("de")
  tab.visit("/")
  tab.type("Okafor's percentage", each("7,5", "7.5") + each("", " %"))
  tab.press("enter")
  expect tab.value("Okafor's share") == "75"
}
