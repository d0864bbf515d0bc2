// A race's title and candidates, for the race that's open or for a new one.
import icons { Icon }
import unicode
import widgets/dialog
import ./commands
import ./desk { Desk }
import ./form_footer { Alert, FormFooter }
import ./lineup { Entrant, problem_with }
import ./names { single_spaced }
import ./race { Race, max_candidates }

pub const replacement_warning = "This replaces the open race and its saved scenarios. Undo brings them back until you reload or another tab makes a change."

pub view RaceForm(original: Race?, on.started, on.close) {
  var title: Text = original?.title else ""
  var entrants = first_lineup(original)
  var alert = Alert()

  fn submit() {
    name = unicode.trim(@title)
    trimmed = @entrants.map(entrant => Entrant { ..entrant, name: single_spaced(entrant.name) })
    if problem_with(name, trimmed) is some(problem) { return @alert.say(problem) }

    if original is some(seen) {
      commands.set_lineup(seen, name, trimmed) catch refusal { return @alert.refuse(refusal) }
    } else {
      candidates = trimmed.map(entrant => entrant.name)
      commands.open_desk(Desk { race: Race { title: name, candidates } })
      on.started()
    }

    on.close()
  }

  fn add_entrant() {
    @entrants.push(Entrant {})
    Window.focus("entrant-{@entrants.size - 1}")
  }

  <dialog.AlertDialog aria-labelledby="race-title" on.close={on.close()}>
    <h2 id="race-title">
      if original is none { "A new race" } else { "Title and candidates" }
    </h2>
    <form on.submit={submit()}>
      <label>"Title" <input maxlength="80" autocomplete="off" value={edit @title}/></label>
      <fieldset>
        <legend>"Candidates, as the presenter names them"</legend>
        for at in 0..@entrants.size {
          <div class="entrant candidate-{at}">
            <input
              id="entrant-{at}"
              aria-label="Candidate {at + 1}"
              maxlength="30"
              autocomplete="off"
              value={edit @entrants[at].name}
            />
            <button
              type="button"
              class="ghost icon"
              aria-label="Remove candidate {at + 1}"
              disabled={@entrants.size <= 2}
              on.click={_ = @entrants.remove(at)}
            >
              <Icon name={icons.x}/>
            </button>
          </div>
        }
        <button
          type="button"
          class="small"
          disabled={@entrants.size >= max_candidates}
          on.click={add_entrant()}
        >
          "Add a candidate"
        </button>
      </fieldset>
      <p class="muted">
        if original is none {
          {replacement_warning}
        } else {
          "Removing a candidate also removes their counted votes."
        }
      </p>
      <FormFooter
        alert={@alert}
        submit_label={if original is none { "Start race" } else { "Save race" }}
        on.cancel={on.close()}
      />
    </form>
  </dialog.AlertDialog>
}

fn first_lineup(original: Race?) -> List<Entrant> {
  names = original?.candidates else return [Entrant {}, Entrant {}]
  List.filled_by(names.size, at => Entrant { name: names[at], was: at })
}
