// What the page tests share.
import json
import test_tabs { BrowserTab, open_tab }
import ./desk { Desk }
import ./race { Race }

pub fn open_race(race: Race) -> BrowserTab {
  tab = open_tab("/")
  tab.store(:local, "desk", json.encode(Desk { race }))
  tab.reload()
  tab
}
