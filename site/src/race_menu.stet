// The commands that concern the race as a whole.
import icons { Icon }
import widgets/menus
import ./race { Race }
import ./race_form { RaceForm }
import ./state

type Form = start | change(Race)

// `on.started` says that a new, empty race has been opened.
pub view RaceMenu(on.started) {
  var form: Form? = none

  <menus.Menu class="ghost dark" popup_label="Race">
    view label() { "Race" <Icon name={icons.chevron_down}/> }
    <menus.MenuItem on.click={@form = :change(state.race)}>"Title and candidates…"</menus.MenuItem>
    <menus.MenuItem on.click={@form = :start}>"New race…"</menus.MenuItem>
  </menus.Menu>
  match @form {
    some(:start) => <RaceForm
      key="start"
      original={none}
      on.started={on.started()}
      on.close={@form = none}
    />
    some(:change(race)) => <RaceForm key="change" original={race} on.close={@form = none}/>
    none => {}
  }
}
