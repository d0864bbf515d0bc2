// An election night desk, for working out what the uncounted ballots would have to do.
import icons { Icon }
import site
import widgets/dialog
import widgets/shortcuts
import widgets/tabs
import widgets/toasts
import widgets/tooltips
import ./break_even { BreakEven }
import ./call_form { CallForm }
import ./count { Count }
import ./drop_list { DropList, LatestDrop }
import ./history
import ./mixer { Mixer }
import ./presenter { Presenter }
import ./race_menu { RaceMenu }
import ./scoreboard { Scoreboard }
import ./state
import ./store
import ./where_table { WhereTable }

// Only the count's screen, the Race menu, and Undo and Redo can change the count. Every other
// handler has to save through one of the first three here, which are proved to leave it alone. The
// fourth only takes up the desk that another tab has saved.
claim never uses Storage.set except [
  store.change_scenarios,
  state.confirm_call,
  state.withdraw_call,
  store.give_way_to,
  Count,
  RaceMenu,
  UndoButtons,
  run_shortcut,
]

// A form has no way to save but `change_race`, which refuses one that's out of date, unless it
// replaces the whole desk or only withdraws a call.
claim never uses Storage.set except [
  store.change_scenarios,
  state.change_race,
  state.open_desk,
  history.restore,
  store.give_way_to,
  state.withdraw_call,
]

// Only the form that shows the figures can confirm them.
claim never uses state.confirm_call except [CallForm]

const config = site.Config { base: "./" }

table Screen | label: Str {
  scenarios  | "Scenarios"
  count      | "The count"
}

type Command = undo | redo

const commands = [
  shortcuts.Command { id: Command.undo, label: "Undo", keys: "mod+z" },
  shortcuts.Command { id: Command.redo, label: "Redo", keys: "mod+shift+z" },
]

var screen = Screen.scenarios

view Page() {
  if store.is_out_of_date {
    <main>
      <p class="alert danger" role="alert">
        "This tab is out of date, and can't read the race that another tab has saved. Reload it."
      </p>
    </main>
  } else {
    <OpenDesk/>
  }
}

view OpenDesk() {
  var listener = shortcuts.Listener()

  fn press(key: KeyEvent) {
    if @listener.press(key, commands) is some(command) { run_shortcut(command) }
  }

  <div on.keydown={press(event)}>
    <header class="masthead">
      <h1>"What the " <em>"Uncounted"</em> " Must Do"</h1>
      <tabs.Tabs
        id="screens"
        class="screens dark"
        aria-label="Screens"
        items={Screen.all}
        selected={@screen}
        on.select={@screen = value}
      >
        view label(choice) { {choice.label} }
      </tabs.Tabs>
      <div class="tools"><UndoButtons/> <RaceMenu on.started={@screen = :count}/></div>
    </header>
    <main>
      if store.is_unreadable {
        <p class="alert warning" role="alert">
          "The race saved in this browser couldn't be read, so this is the sample."
        </p>
      }
      <Scoreboard/>
      <tabs.Panel id="screens">
        <div class="screen">
          match @screen {
            :scenarios => {
              <LatestDrop/>
              <Scenarios/>
            }
            :count => {
              <Count/>
              <DropList/>
            }
          }
        </div>
      </tabs.Panel>
    </main>
    if store.has_unsaved_changes {
      <p id="unsaved" class="alert danger" role="alert">
        "Your changes couldn't be saved on this device, and will be lost if you reload or another tab saves. Each new change tries again, and the Race menu can download them."
      </p>
    }
    <dialog.ConfirmDialog/>
    <toasts.ToastList/>
    <tooltips.Tooltips/>
  </div>
}

fn run_shortcut(command: Command) {
  match command {
    :undo => history.undo_step()
    :redo => history.redo_step()
  }
}

view Scenarios() {
  if state.race.piles.is_empty() {
    <div class="empty">
      <p>"There's nothing to project until the race has a pile of ballots."</p>
      <button class="primary" on.click={@screen = :count}>"Enter the count"</button>
    </div>
  } else {
    <div class="pair"><BreakEven/> <Mixer/></div>
    <Presenter/>
    <WhereTable/>
  }
}

view UndoButtons() {
  <button
    class="ghost icon dark"
    aria-label="Undo"
    data-tip="Undo"
    disabled={not history.can_undo}
    on.click={history.undo_step()}
  >
    <Icon name={icons.undo_2}/>
  </button>
  <button
    class="ghost icon dark"
    aria-label="Redo"
    data-tip="Redo"
    disabled={not history.can_redo}
    on.click={history.redo_step()}
  >
    <Icon name={icons.redo_2}/>
  </button>
}
