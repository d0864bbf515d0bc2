// The commands that concern the race as a whole.
import browser
import icons { Icon }
import json
import uploads
import widgets/dialog
import widgets/menus
import ./commands
import ./desk_file { read_desk }
import ./race { Race }
import ./race_form { RaceForm, replacement_warning }
import ./sample
import ./state
import ./store

type Form = start | change(Race) | open

// `on.started` says that a new, empty race has been opened.
pub view RaceMenu(on.started) {
  var form: Form? = none

  <menus.Menu class="ghost dark" popup_label="Race">
    view label() { "Race" <Icon name={icons.chevron_down}/> }
    <menus.MenuItem on.click={@form = :change(state.race)}>"Title and candidates…"</menus.MenuItem>
    <menus.MenuItem on.click={@form = :start}>"New race…"</menus.MenuItem>
    <menus.MenuItem on.click={load_sample()}>"Load the sample…"</menus.MenuItem>
    <menus.MenuItem on.click={@form = :open}>"Open a file…"</menus.MenuItem>
    <menus.MenuItem on.click={download()}>"Download as a file"</menus.MenuItem>
  </menus.Menu>
  match @form {
    some(:start) => <RaceForm
      key="start"
      original={none}
      on.started={on.started()}
      on.close={@form = none}
    />
    some(:change(race)) => <RaceForm key="change" original={race} on.close={@form = none}/>
    some(:open) => <OpenDialog on.close={@form = none}/>
    none => {}
  }
}

action load_sample() {
  skip if running

  if await dialog.confirm(
    "Load the sample race?",
    detail: replacement_warning,
    accept: "Load the sample",
  ) {
    commands.open_desk(sample.desk())
  }
}

fn download() {
  Files.download(File([json.encode(store.whole_desk)], "election-desk.json"))
}

view OpenDialog(on.close) {
  var has_failed = false

  action open_file(files: List<File>) {
    restart if running

    file = files.first() else return
    if await Files.read_text(file) is some(text) and read_desk(text) is some(desk) {
      commands.open_desk(desk)
      await on.close()
    } else {
      @has_failed = true
    }
  }

  <dialog.Dialog aria-labelledby="open-title" on.close={on.close()}>
    <h2 id="open-title">"Open a file"</h2>
    <div class="stack">
      <uploads.DropZone class="empty" on.files={open_file(value)}>
        <p>"Drop a race that was downloaded from this page."</p>
        <uploads.FileButton accept=".json" multiple={false} on.files={open_file(value)}>
          "Choose a file"
        </uploads.FileButton>
      </uploads.DropZone>
      <p class="muted">{replacement_warning}</p>
      if @has_failed {
        <p class="alert danger" role="alert">
          "That file isn't a race from this page, or it has been damaged."
        </p>
      }
      <div class="row"><button class="end" on.click={on.close()}>"Cancel"</button></div>
    </div>
  </dialog.Dialog>
}
