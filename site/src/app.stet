// An election night desk, for working out what the uncounted ballots would have to do.
import icons { Icon }
import site
import widgets/dialog
import widgets/shortcuts
import widgets/tabs
import widgets/toasts
import widgets/tooltips
import ./break_even { BreakEven }
import ./call_form { CallForm }
import ./commands
import ./count { Count }
import ./drop_list { DropList, LatestDrop }
import ./history
import ./mixer { Mixer }
import ./presenter { Presenter }
import ./race_menu { RaceMenu }
import ./scoreboard { Scoreboard }
import ./state
import ./store
import ./where_table { WhereTable }

// Only the count's screen, the Race menu, and Undo and Redo can change the count.
claim never uses Storage.set except [
  // Any handler may save through these, whose changes are proved to leave the count alone.
  store.change_scenarios,
  commands.confirm_call,
  commands.withdraw_call,

  // Any step may begin with this. It takes up another tab's save, or saves this tab's desk again.
  store.give_way_to,

  // These may change the count. The last is Undo and Redo by their keys.
  Count,
  RaceMenu,
  UndoButtons,
  run_shortcut,
]

// A form that's out of date can't change the race.
claim never uses Storage.set except [
  // The forms save through this, which refuses one if the title or the candidates have changed.
  commands.change_race,

  // This can't change the race, so the race that was shown doesn't matter.
  store.change_scenarios,

  // Withdrawing a call is safe whatever another tab has done.
  commands.withdraw_call,

  // This replaces the whole desk with a new race, the sample or a file, after a warning.
  commands.open_desk,

  // This is Undo and Redo, which check for themselves that no other tab has saved.
  history.restore,

  // This takes up another tab's save, or saves this tab's desk again, and nothing from a form.
  store.give_way_to,
]

// Only the form that shows the figures can confirm them.
claim never uses commands.confirm_call except [CallForm]

const config = site.Config { base: "./" }

table Screen | label: Str {
  scenarios  | "Scenarios"
  count      | "The count"
}

type Command = undo | redo

const undo_keys = [
  shortcuts.Command { id: Command.undo, label: "Undo", keys: "mod+z" },
  shortcuts.Command { id: Command.redo, label: "Redo", keys: "mod+shift+z" },
]

var screen = Screen.scenarios

view Page() {
  if store.is_out_of_date {
    <main>
      <p class="alert danger" role="alert">
        "This tab is out of date, and can't read the race that another tab has saved. Reload it."
      </p>
    </main>
  } else {
    <OpenDesk/>
  }
}

view OpenDesk() {
  var listener = shortcuts.Listener()

  fn press(key: KeyEvent) {
    if @listener.press(key, undo_keys) is some(command) { run_shortcut(command) }
  }

  <div on.keydown={press(event)}>
    <header class="masthead">
      <h1>"What the " <em>"Uncounted"</em> " Must Do"</h1>
      <tabs.Tabs
        id="screens"
        class="screens dark"
        aria-label="Screens"
        items={Screen.all}
        selected={@screen}
        on.select={@screen = value}
      >
        view label(choice) { {choice.label} }
      </tabs.Tabs>
      <div class="tools"><UndoButtons/> <RaceMenu on.started={@screen = :count}/></div>
    </header>
    <main>
      if store.is_unreadable {
        <p class="alert warning" role="alert">
          "The race saved in this browser couldn't be read, so this is the sample."
        </p>
      }
      <Scoreboard/>
      <tabs.Panel id="screens">
        <div class="screen">
          match @screen {
            :scenarios => {
              <LatestDrop/>
              <Scenarios/>
            }
            :count => {
              <Count/>
              <DropList/>
            }
          }
        </div>
      </tabs.Panel>
    </main>
    if store.has_unsaved_changes {
      <p id="unsaved" class="alert danger" role="alert">
        "Your changes couldn't be saved on this device, and will be lost if you reload or another tab saves. Each new change tries again, and the Race menu can download them."
      </p>
    }
    <dialog.ConfirmDialog/>
    <toasts.ToastList/>
    <tooltips.Tooltips/>
  </div>
}

fn run_shortcut(command: Command) {
  match command {
    :undo => history.undo_step()
    :redo => history.redo_step()
  }
}

view Scenarios() {
  if state.race.piles.is_empty() {
    <div class="empty">
      <p>"There's nothing to project until the race has a pile of ballots."</p>
      <button class="primary" on.click={@screen = :count}>"Enter the count"</button>
    </div>
  } else {
    <div class="pair"><BreakEven/> <Mixer/></div>
    <Presenter/>
    <WhereTable/>
  }
}

view UndoButtons() {
  <button
    class="ghost icon dark"
    aria-label="Undo"
    data-tip="Undo"
    disabled={not history.can_undo}
    on.click={history.undo_step()}
  >
    <Icon name={icons.undo_2}/>
  </button>
  <button
    class="ghost icon dark"
    aria-label="Redo"
    data-tip="Redo"
    disabled={not history.can_redo}
    on.click={history.redo_step()}
  >
    <Icon name={icons.redo_2}/>
  </button>
}
