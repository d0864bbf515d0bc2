// An election night desk, for working out what the uncounted ballots would have to do.
import icons { Icon }
import site
import widgets/shortcuts
import widgets/toasts
import widgets/tooltips
import ./break_even { BreakEven }
import ./mixer { Mixer }
import ./presenter { Presenter }
import ./scoreboard { Scoreboard }
import ./state
import ./where_table { WhereTable }

const config = site.Config { base: "./" }

type Command = undo | redo

const commands = [
  shortcuts.Command { id: Command.undo, label: "Undo", keys: "mod+z" },
  shortcuts.Command { id: Command.redo, label: "Redo", keys: "mod+shift+z" },
]

view Page() {
  var listener = shortcuts.Listener()

  fn press(key: KeyEvent) {
    match @listener.press(key, commands) {
      some(:undo) => state.undo_change()
      some(:redo) => state.redo_change()
      none => {}
    }
  }

  <div on.keydown={press(event)}>
    <header class="masthead dark">
      <h1>"What the " <em>"Uncounted"</em> " Must Do"</h1>
      <div class="tools"><UndoButtons/></div>
    </header>
    <main>
      <Scoreboard/>
      <div class="pair"><BreakEven/> <Mixer/></div>
      <Presenter/>
      <WhereTable/>
    </main>
    <toasts.ToastList/>
    <tooltips.Tooltips/>
  </div>
}

view UndoButtons() {
  <button
    class="ghost icon"
    aria-label="Undo"
    data-tip="Undo"
    disabled={not state.can_undo}
    on.click={state.undo_change()}
  >
    <Icon name={icons.undo_2}/>
  </button>
  <button
    class="ghost icon"
    aria-label="Redo"
    data-tip="Redo"
    disabled={not state.can_redo}
    on.click={state.redo_change()}
  >
    <Icon name={icons.redo_2}/>
  </button>
}
