// What the page tests share.
import json
import test_tabs { BrowserTab, css, open_tab }
import ./desk { Desk }
import ./race { Race }

pub fn open_race(race: Race) -> BrowserTab {
  tab = open_tab("/")
  save_elsewhere(tab, Desk { race })
  tab.reload()
  tab
}

// Saves a desk as another tab would. Unless `is_heard`, this one hasn't yet been told.
pub fn save_elsewhere(tab: BrowserTab, desk: Desk, is_heard: Bool = true) {
  store_text(tab, json.encode(desk), is_heard: is_heard)
}

pub fn save_unheard(tab: BrowserTab, race: Race) {
  save_elsewhere(tab, Desk { race }, is_heard: false)
}

// Puts any text where the desk is kept, as another version of the page might. None empties it.
pub fn store_text(tab: BrowserTab, text: Str?, is_heard: Bool = true) {
  tab.store(:unsent, "desk", text, is_heard: is_heard)
}

pub fn saved_desk(tab: BrowserTab) -> Desk {
  json.try_decode<Desk>(tab.stored(:unsent, "desk") else "") else panic("no desk is saved")
}

pub fn open_count(race: Race) -> BrowserTab {
  tab = open_race(race)
  tab.click("The count")
  tab
}

pub fn choose(tab: BrowserTab, menu_item: Str) {
  tab.click("Race")
  tab.click(menu_item)
}

pub fn downloaded_file(tab: BrowserTab) -> Text {
  choose(tab, "Download as a file")
  tab.downloads()[0].text()
}

pub fn open_file(
  tab: BrowserTab,
  text: Str,
  name: Str = "desk.json",
  content_type: Str = "application/json",
) {
  tab.add_file(name, content_type, text.bytes)
  choose(tab, "Open a file…")
  tab.drop_files(css(".drop-zone"), [name])
}

// Opens a file in a browser that has storage of its own.
pub fn open_file_elsewhere(text: Str, browser: Str = "studio") -> BrowserTab {
  tab = open_tab("/", browser: browser)
  open_file(tab, text)
  tab
}

// Types each text into the field with that label.
pub fn fill(tab: BrowserTab, entries: [(Str, Str)]) {
  for (label, text) in entries { tab.type(label, text) }
}

// The rows of the count's table, without their buttons.
pub fn pile_rows(tab: BrowserTab) -> List<Text> {
  tab.texts(css("#count tbody tr")).map(row => row.replace(" Add batchEdit", ""))
}

pub fn drop_lines(tab: BrowserTab) -> List<Text> { tab.texts(css("#drops li p")) }

pub fn save_as(tab: BrowserTab, name: Str) {
  tab.type("Scenario name", name)
  tab.click("Save scenario")
}

// Each candidate's counted votes, as the scoreboard shows them.
pub fn counted(tab: BrowserTab) -> List<Int> {
  tab.texts(css(".total .bar + span")).map(leading_number)
}

// Each candidate's projected finish, as the scoreboard shows it.
pub fn finishes(tab: BrowserTab) -> List<Int> {
  tab.texts(css(".total .finish")).map(leading_number)
}

fn leading_number(text: Text) -> Int {
  text.cut(' ').0.replace(",", "").to_int() else panic("the text doesn't begin with a number")
}

pub fn badge(tab: BrowserTab) -> Text { tab.texts(css("#standing .badge")).join(" ") }

// This and the next three are for Port's mail, and begin on the count's screen.
pub fn begin_editing_port(tab: BrowserTab, entries: [(Str, Str)]) {
  tab.click("Edit Port · Mail")
  fill(tab, entries)
}

pub fn edit_port(tab: BrowserTab, entries: [(Str, Str)]) {
  begin_editing_port(tab, entries)
  tab.click("Save pile")
}

pub fn remove_port(tab: BrowserTab) {
  tab.click("Edit Port · Mail")
  tab.click("Remove pile")
}

pub fn submit_batch(tab: BrowserTab, ames: Int, bell: Int) {
  tab.click("Add batch to Port · Mail")
  fill(tab, [("Ames", "{ames}"), ("Bell", "{bell}")])
  tab.click("Add to the count")
}

pub fn confirm_call(tab: BrowserTab) {
  tab.click("Confirm the call…")
  tab.click("Confirm")
}

// Opens the form from the count's screen, and pastes these lines into it.
pub fn paste_returns(tab: BrowserTab, lines: [Str]) {
  tab.click("Paste returns")
  tab.paste("Running totals", lines.join("\n"))
}

pub fn press_dot(tab: BrowserTab) {
  tab.hover(css("#dot"))
  tab.pointer_down()
}

// Presses the dot, and moves it to a fraction of the plot's width and height. It's still held.
pub fn drag_dot(tab: BrowserTab, across: F64, down: F64, by_touch: Bool = false) {
  plot = tab.bounding_box(css("#plot"))
  (x, y) = (across * plot.width, down * plot.height)
  if by_touch {
    tab.finger_down(css("#dot"), 12.0, 12.0)
    tab.finger_move(css("#plot"), x, y)
  } else {
    press_dot(tab)
    tab.point_at(css("#plot"), x, y)
  }
}
