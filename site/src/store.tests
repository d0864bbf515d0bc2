import json
import test_tabs { BrowserTab, css, open_tab, role }
import ./call { status }
import ./fixtures { called_race, confirmed, one_pile, small_race }
import ./pages {
  badge, counted, edit_port, finishes, open_race, save_as, save_elsewhere, saved_desk, store_text,
  submit_batch,
}
import ./projection { project }

with test_tabs

test "a tab that couldn't save takes the race that another saves, and goes on from there" {
  first = open_race(called_race())
  second = open_tab("/")
  first.set_storage_full(true)
  save_as(first, "Steady")
  expect first.has_text(css("body"), "couldn't be saved") and badge(first) == "Unreachable"
  first.set_storage_full(false)

  second.click("The count")
  edit_port(second, [("Highest estimate", "5000")])
  expect badge(first) == "Not settled" and not first.has_text(css("body"), "unreachable")
  expect first.has_text(css("body"), "unsaved changes were dropped")
  expect not first.has_text(css("body"), "couldn't be saved")
    and not first.is_visible("Open Steady")

  first.click("The count")
  submit_batch(first, 100, 300)
  for tab in [first, second] { expect tab.is_visible("Ames leads Bell by 800 votes") }
  first.reload()
  expect first.is_visible("Ames leads Bell by 800 votes")
}

test "a tab that can't read what another has saved is out of date, and offers no call or control" {
  tab = open_race(called_race())
  tab.set_storage_full(true)
  save_as(tab, "Steady")
  tab.set_storage_full(false)
  store_text(tab, "from a later version")
  tab.press("ctrl+z")
  expect tab.has_text(role(:alert), "This tab is out of date")
  expect not tab.screen().lower_ascii().contains("unreachable")
  expect tab.count(css("button, input")) == 0
  expect tab.stored(:unsent, "desk") == "from a later version"
}

test "emptying the storage to make room saves a tab's changes" {
  tab = open_race(one_pile([5000, 4000], 500, 900))
  tab.set_storage_full(true)
  save_as(tab, "Steady")
  tab.set_storage_full(false)
  store_text(tab, none)
  expect not tab.has_text(css("body"), "couldn't be saved")
  tab.reload()
  expect counted(tab) == [5000, 4000] and tab.is_visible("Open Steady")
}

// The last two are another tab's saves, each of which makes or ends the call.
type Step = fill_or_free | slide | batch | undo | heard_save | unheard_save

fn shows_what_is_saved(tab: BrowserTab) -> Bool {
  desk = saved_desk(tab)
  counted(tab) == desk.race.piles[0].counted
    and finishes(tab) == project(desk.race, desk.scenario).finals()
    and badge(tab) == status(desk.race).label
}

test "whatever fails and whoever saves, a tab shows what's saved or warns, and misses no save" (
  steps: [Step; 7],
) {
  set_time_limit(240s)
  tab = open_race(confirmed(one_pile([9000, 4000], 2000, 2000)))
  var is_full = true, is_behind = false, is_unsaved = false, losses = 0
  tab.set_storage_full(is_full)

  for number, step in steps {
    match step {
      :fill_or_free => {
        is_full = not is_full
        tab.set_storage_full(is_full)
      }
      :slide => tab.type("Bell's share", "{700 + 10 * number}")
      :batch => {
        tab.click("The count")
        submit_batch(tab, 0, 1 + number)
        if tab.is_visible("Cancel") { tab.click("Cancel") }
        tab.click("Scenarios")
      }
      :undo => tab.press_in(css("#dot"), "ctrl+z")
      :heard_save | :unheard_save => {
        var theirs = saved_desk(tab)
        theirs.race.piles[0].counted[0] += 100
        theirs.race.is_confirmed = not theirs.race.is_confirmed
        save_elsewhere(tab, theirs, is_heard: step == :heard_save)
      }
    }

    // A tab can't know of an unheard save until it's next used.
    if step == :fill_or_free { continue }
    if is_unsaved and (is_behind or step == :heard_save) and step != :unheard_save { losses += 1 }
    is_behind = step == :unheard_save
    if is_behind { continue }

    race = saved_desk(tab).race
    expect counted(tab)[0] == race.piles[0].counted[0] and badge(tab) == status(race).label
    expect tab.count(css("[data-kind]"), showing: "unsaved changes were dropped") == losses

    is_unsaved = not shows_what_is_saved(tab)
    expect tab.has_text(css("body"), "couldn't be saved") == is_unsaved
    if step == :heard_save or (step == :slide and not is_full) { expect not is_unsaved }

    // Dismissing a notice mustn't hide that there's something unsaved.
    if losses == 0 and tab.count("Dismiss") == 1 { tab.click("Dismiss") }
    expect tab.has_text(css("body"), "couldn't be saved") == is_unsaved
  }
}

// A test can't kill the browser, so this looks at where the desk is kept.
test "a desk that an earlier version saved is carried on, in the area that outlasts a crash" {
  tab = open_tab("/")
  tab.store(:local, "desk", json.encode(Desk { race: small_race() }))
  tab.reload()
  save_as(tab, "Steady")
  expect read_stored_desk(tab.stored(:unsent, "desk") else "")?.race == small_race()

  tab.reload()
  expect tab.is_visible("Open Steady")
}
