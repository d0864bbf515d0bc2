// Names that differ only in their spaces.
import json
import test_tabs { BrowserTab, css, open_tab }
import ./desk { Desk }
import ./fixtures { two_piles }
import ./pages { choose, fill, open_count, paste_returns, pile_rows }
import ./race { Pile, Race }

const headings = "District,Type,Area,Ames,Bell,Lowest,Highest"
const tarn_row = "High Tarn,Election day,Rural,7000,3000,1000,3000"

fn tarn_race() -> Race {
  var race = two_piles()
  race.piles[0].district = "High Tarn"
  race
}

fn has_lead(tab: BrowserTab, votes: Str) -> Bool {
  tab.texts(css("#headline")) == ["Ames leads Bell by {votes} votes"]
}

test "a pasted row is for the same pile, whatever its spaces" with test_tabs {
  tab = open_count(tarn_race())
  row = each(tarn_row.replace(" ", "\u{a0}"), tarn_row.replace("High ", "High  "))
  paste_returns(tab, [headings, row])
  expect tab.has_text(css("dialog tbody"), "Unchanged")
  tab.click("Apply")
  expect pile_rows(tab).size == 2 and has_lead(tab, "3,000") and not tab.is_visible("Apply")
}

test "a doubled space doesn't get a second pile past Add a pile" with test_tabs {
  tab = open_count(tarn_race())
  tab.click("Add a pile")
  fill(tab, [("District", "High  Tarn"), ("Lowest estimate", "0"), ("Highest estimate", "0")])
  tab.click("Save pile")
  expect tab.texts(css("form .alert")) == ["That district already has a pile of that type."]
}

test "a file with both spellings opens, and takes no row for them until one goes" with test_tabs {
  var race = tarn_race()
  race.piles.insert(1, Pile { ..race.piles[0], id: 2, district: "High  Tarn" })
  tab = open_tab("/")
  tab.add_file("desk.json", "application/json", json.encode(Desk { race }).bytes)
  choose(tab, "Open a file…")
  tab.drop_files(css(".drop-zone"), ["desk.json"])
  tab.reload()
  tab.click("The count")
  expect pile_rows(tab).size == 3 and has_lead(tab, "7,000")

  paste_returns(tab, [headings, tarn_row])
  expect tab.has_text(
    css("dialog"),
    "Line 2: The race has two piles named High Tarn · Election day",
  )
  tab.click("Cancel")

  tab.click(css("#count tbody tr:nth-child({each(1, 2)}) button.ghost"))
  tab.click("Remove pile")
  paste_returns(tab, [headings, tarn_row.replace("7000", "7100")])
  tab.click("Apply")
  expect pile_rows(tab).size == 2 and has_lead(tab, "3,100")
}
