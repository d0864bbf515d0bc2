// What the page tests share.
import json
import test_tabs { BrowserTab, css, open_tab }
import ./desk { Desk }
import ./race { Race }

pub fn open_race(race: Race) -> BrowserTab {
  tab = open_tab("/")
  tab.store(:unsent, "desk", json.encode(Desk { race }))
  tab.reload()
  tab
}

// Saves a race as another tab would, before this one has been told.
pub fn save_unheard(tab: BrowserTab, race: Race) {
  tab.store(:unsent, "desk", json.encode(Desk { race }), is_heard: false)
}

pub fn saved_desk(tab: BrowserTab) -> Desk {
  json.try_decode<Desk>(tab.stored(:unsent, "desk") else "") else panic("no desk is saved")
}

pub fn open_count(race: Race) -> BrowserTab {
  tab = open_race(race)
  tab.click("The count")
  tab
}

pub fn choose(tab: BrowserTab, menu_item: Str) {
  tab.click("Race")
  tab.click(menu_item)
}

// Types each text into the field with that label.
pub fn fill(tab: BrowserTab, entries: [(Str, Str)]) {
  for (label, text) in entries { tab.type(label, text) }
}

// The rows of the count's table, without their buttons.
pub fn pile_rows(tab: BrowserTab) -> List<Text> {
  tab.texts(css("#count tbody tr")).map(row => row.replace(" Add batchEdit", ""))
}

pub fn drop_lines(tab: BrowserTab) -> List<Text> { tab.texts(css("#drops li p")) }

pub fn save_as(tab: BrowserTab, name: Str) {
  tab.type("Scenario name", name)
  tab.click("Save scenario")
}

// Each candidate's counted votes, as the scoreboard shows them.
pub fn counted(tab: BrowserTab) -> List<Int> {
  tab.texts(css(".total .bar + span")).map(leading_number)
}

// Each candidate's projected finish, as the scoreboard shows it.
pub fn finishes(tab: BrowserTab) -> List<Int> {
  tab.texts(css(".total .finish")).map(leading_number)
}

fn leading_number(text: Text) -> Int {
  text.cut(' ').0.replace(",", "").to_int() else panic("the text doesn't begin with a number")
}

pub fn badge(tab: BrowserTab) -> Text { tab.texts(css("#standing .badge")).join(" ") }

// Submits a batch for Port's mail, from the count's screen.
pub fn submit_batch(tab: BrowserTab, ames: Int, bell: Int) {
  tab.click("Add batch to Port · Mail")
  fill(tab, [("Ames", "{ames}"), ("Bell", "{bell}")])
  tab.click("Add to the count")
}

pub fn confirm_call(tab: BrowserTab) {
  tab.click("Confirm the call…")
  tab.click("Confirm")
}

// Opens the form from the count's screen, and pastes these lines into it.
pub fn paste_returns(tab: BrowserTab, lines: [Str]) {
  tab.click("Paste returns")
  tab.paste("Running totals", lines.join("\n"))
}
