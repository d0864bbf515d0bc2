// A number that's typed in "Ballots in this scenario", and how it meets the count.
import test_tabs { BrowserTab, css, open_blank_tab, open_tab }
import ./desk { Desk }
import ./fixtures { one_pile, two_piles }
import ./pages {
  choose, counted, downloaded_file, drag_dot, edit_port, finishes, open_file_elsewhere, open_race,
  paste_returns, save_as, save_elsewhere, save_unheard, submit_batch,
}

with test_tabs

const field = "Ballots in this scenario"

fn enter(tab: BrowserTab, typed: Str) {
  tab.type(field, typed)
  tab.press("enter")
}

fn open_with_8333() -> BrowserTab {
  tab = open_race(two_piles())
  enter(tab, "8,333")
  tab
}

// What the field shows, and the slider's step.
fn turnout(tab: BrowserTab) -> (Text, Text) { (tab.value(field), tab.value("Turnout")) }

fn votes(tab: BrowserTab) -> List<Text> { tab.texts(css(".slider .votes")) }

fn vale(tab: BrowserTab) -> Text {
  (tab.attribute("Vale · Election day", "data-tip") else "").replace("Vale · Election day: ", "")
}

fn complains(tab: BrowserTab, range: Str) -> Bool {
  tab.has_text(css("body"), "{field}: Enter a whole number from {range}")
}

test "nothing moves or complains until Enter, and then the pile has exactly that many ballots" {
  tab = open_race(two_piles())
  expect turnout(tab) == ("8,000", "50") and vale(tab) == "2,000 ballots"
  (dot, sentence) = (tab.attribute(css("#dot"), "style"), tab.texts(css("#sentence")))

  tab.type(field, "")
  for key in ["8", ",", "3", "3", "3"] {
    tab.press(key)
    expect finishes(tab) == [13_600, 11_400] and tab.value("Turnout") == "50"
    expect not complains(tab, "")
  }

  tab.press("enter")
  expect turnout(tab) == ("8,333", "58") and votes(tab) == ["3,333", "5,000"]
  expect vale(tab) == "2,000 ballots" and not complains(tab, "")
  expect finishes(tab) == [13_733, 11_600] and counted(tab) == [9000, 6000]
  expect tab.texts(css("#needed dd"))[1] == "6,667 votes"
  expect tab.attribute(css("#dot"), "style") != dot and tab.texts(css("#sentence")) != sentence
}

test "leaving the field takes the number too" {
  tab = open_race(two_piles())
  tab.type(field, "8333")
  tab.click(each("Bell's percentage", "Vale · Election day"))
  expect finishes(tab) == [13_733, 11_600]
  tab.click("Port · Mail")
  expect turnout(tab) == ("8,333", "58")
}

test "the slider goes on from the nearest step, and each is one step to undo" {
  tab = open_with_8333()
  tab.press_in("Turnout", "right")
  expect turnout(tab) == ("8,360", "59")
  tab.click("Undo")
  expect turnout(tab) == ("8,333", "58")
  tab.click("Undo")
  expect turnout(tab) == ("8,000", "50") and tab.is_disabled("Undo")
}

test "a typed number is still gone when a slider or its echo comes back to the same step" {
  tab = open_with_8333()
  tab.click("Every pile")
  tab.click(each("Port · Mail", "Vale · Election day"))
  for key in ["right", "left"] { tab.press_in("Turnout", key) }
  tab.click("Port · Mail")
  expect turnout(tab) == ("8,320", "58") and vale(tab) == "2,000 ballots"
  tab.click("Undo")
  expect turnout(tab) == ("8,333", "58")
}

test "Escape brings back a typed number that a drag of the dot had moved" {
  tab = open_with_8333()
  drag_dot(tab, 0.2, 0.3)
  expect tab.value(field) != "8,333"
  tab.press("escape")
  expect turnout(tab) == ("8,333", "58")
}

test "each changed number is a step to undo, and an unchanged one isn't" {
  tab = open_race(two_piles())
  enter(tab, "8000")
  expect tab.is_disabled("Undo") and tab.is_disabled("Reset sliders")

  // These are too near to move the slider.
  for typed in ["8001", "8002", " +8002 "] { enter(tab, typed) }
  expect turnout(tab) == ("8,002", "50") and not tab.is_disabled("Reset sliders")
  tab.click("Undo")
  expect turnout(tab) == ("8,001", "50")
}

test "Undo goes back 200 steps, and no further" {
  set_time_limit(240s)
  tab = open_race(one_pile([2000, 3000], 6000, 10_000))
  for ballots in 8001..=8201 { enter(tab, "{ballots}") }
  for _ in 0..200 { tab.click("Undo") }
  expect tab.is_disabled("Undo") and tab.value(field) == "8,001"
}

test "an echo moves similar piles by as many steps as the slider went" {
  tab = open_race(two_piles())
  tab.click("Every pile")
  enter(tab, "9,010")
  expect turnout(tab) == ("9,010", "75") and vale(tab) == "2,500 ballots"
  tab.click("Undo")
  expect turnout(tab) == ("8,000", "50") and vale(tab) == "2,000 ballots"
  enter(tab, "8,020")
  expect turnout(tab) == ("8,020", "51") and vale(tab) == "2,020 ballots"
}

test "shares leave a typed number alone, and the dot's right arrow goes on from its step" {
  tab = open_with_8333()
  tab.type("Bell's share", "750")
  expect votes(tab) == ["2,083", "6,250"]
  tab.click("Swing to break-even")
  expect tab.value(field) == "8,333"
  tab.press_in(css("#dot"), "up")
  expect tab.value(field) == "8,333"
  tab.press_in(css("#dot"), "right")
  expect tab.value(field) == "8,520"
}

fn expect_the_clerks_figure(tab: BrowserTab) {
  expect tab.value(field) == "8,000"
  expect tab.texts(css("#presenter li dd")) == ["13,733", "11,600"]
  tab.click("Open The clerk's figure")
  expect turnout(tab) == ("8,333", "58") and finishes(tab) == [13_733, 11_600]
  tab.reload()
  expect turnout(tab) == ("8,333", "58")
  tab.click("Reset sliders")
}

test "a typed number is saved, reloaded, shared and downloaded with its scenario" {
  set_time_limit(120s)
  tab = open_with_8333()
  second = open_tab("/")
  expect second.value(field) == "8,333"
  save_as(tab, "The clerk's figure")
  tab.click("Reset sliders")
  expect_the_clerks_figure(tab)
  tab.reload()
  expect_the_clerks_figure(tab)
  expect_the_clerks_figure(second)

  expect_the_clerks_figure(open_file_elsewhere(downloaded_file(tab)))
}

test "a file from before turnouts could be typed gives the same figures" {
  older = `{"race":{"title":"Mayor","candidates":["Ames","Bell"],"piles":[{"id":0,"district":"Vale","area":"rural","kind":"election_day","counted":[7000,3000],"remaining":{"low":1000,"high":3000}},{"id":1,"district":"Port","area":"city","kind":"mail","counted":[2000,3000],"remaining":{"low":6000,"high":10000}}],"is_confirmed":false},"scenario":{"turnouts":[[1,58]],"shares":[]},"saved":[],"drops":[]}`
  tab = open_file_elsewhere(older)
  expect turnout(tab) == ("8,320", "58") and finishes(tab) == [13_728, 11_592]
}

test "for other text, or a number outside the estimate, the field says what it takes" {
  tab = open_race(two_piles())
  enter(tab, each("8,33", "8333.5", "lots", "", "5,999", "10,001"))
  expect complains(tab, "6,000 to 10,000")
  expect turnout(tab) == ("8,000", "50") and finishes(tab) == [13_600, 11_400]
  expect tab.is_disabled("Undo")
}

test "both ends of the estimate can be typed, in any language" {
  tab = open_blank_tab()
  tab.set_language(each("en", "de"))
  tab.visit("/")
  save_elsewhere(tab, Desk { race: two_piles() })
  tab.reload()
  for (typed, step) in [("6,000", "0"), ("10,000", "100")] {
    enter(tab, typed)
    expect turnout(tab) == ("{typed}", "{step}") and not complains(tab, "")
  }
}

test "a number is judged by the estimate that another tab has just entered" {
  tab = open_race(one_pile([2000, 3000], 6000, 10_000))
  tab.type(field, "8,333")
  save_unheard(tab, one_pile([2000, 3000], 6000, 7000))
  tab.press("enter")
  expect complains(tab, "6,000 to 7,000") and turnout(tab) == ("6,500", "50")
}

test "the field is disabled when the slider is" {
  ballots = each(0, 1, 700)
  tab = open_race(one_pile([6, 4], ballots, ballots))
  expect tab.is_disabled("Turnout") and tab.is_disabled(field) and tab.value(field) == "{ballots}"
}

test "a batch comes off a typed number, in a saved scenario too" {
  tab = open_with_8333()
  save_as(tab, "The clerk's figure")
  tab.click("The count")
  submit_batch(tab, 400, 600)
  tab.click("Scenarios")
  expect turnout(tab) == ("7,333", "58") and finishes(tab) == [13_733, 11_600]
  expect tab.texts(css("#presenter li dd")) == ["13,733", "11,600"]
}

fn correct_port_downward(tab: BrowserTab, by_table: Bool) {
  tab.click("The count")
  if by_table {
    paste_returns(tab, ["District,Type,Ames,Bell", "Port,Mail,1000,3000"])
    tab.click("Accept corrections")
    tab.click("Apply")
  } else {
    edit_port(tab, [("Ames", "1000"), ("Bell", "3000")])
  }

  tab.click("Scenarios")
}

fn count_a_thousand(tab: BrowserTab) {
  tab.click("The count")
  submit_batch(tab, 400, 600)
  tab.click("Scenarios")
}

test "a batch comes off a typed number after the count has been corrected downward" {
  tab = open_with_8333()
  save_as(tab, "The clerk's figure")
  correct_port_downward(tab, each(true, false))
  expect tab.value(field) == "8,333" and tab.texts(css(".ends span")) == ["6,000", "11,000"]

  count_a_thousand(tab)
  for _ in 0..2 {
    expect tab.value(field) == "7,333" and finishes(tab) == [11_853, 12_480]
    expect tab.texts(css("#presenter li dd")) == ["11,853", "12,480"]
    tab.reload()
  }
}

test "a fall gives back what had come off a typed number, and no more" {
  tab = open_with_8333()
  count_a_thousand(tab)
  expect tab.value(field) == "7,333"
  correct_port_downward(tab, each(true, false))
  expect tab.value(field) == "8,333"
  count_a_thousand(tab)
  expect tab.value(field) == "7,333"
}

test "removing a candidate leaves a typed number, and what a fall would give back to it" {
  tab = open_race(one_pile([2000, 3000, 1000], 6000, 10_000))
  enter(tab, "8,333")
  count_a_thousand(tab)
  choose(tab, "Title and candidates…")
  tab.click("Remove candidate 3")
  tab.click("Save race")
  expect tab.value(field) == "7,333" and tab.texts(css(".ends span")) == ["5,000", "9,000"]

  tab.click("The count")
  edit_port(tab, [("Ames", "2,000")])
  tab.click("Scenarios")
  expect tab.value(field) == "7,733" and tab.texts(css(".ends span")) == ["5,000", "9,400"]
}
