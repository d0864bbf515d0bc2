// Takes a pasted table of running totals, and shows what it would do before it's applied.
import widgets/dialog
import ./commands
import ./entry { Refusal }
import ./form_footer { Alert, FormFooter }
import ./returns_match { read_table }
import ./returns_preview { Preview }
import ./returns_table { changes_in }
import ./state

// The preview stays as it was when another tab changes the race, so that no figure can change just
// before the press.
pub view ReturnsForm(on.close) {
  var shown = state.race
  var text = ""
  var accepts_corrections = false
  var alert = Alert()

  live pasted = read_table(@text, @shown)
  live corrected_lines = changes_in(@shown, @pasted)
    .filter(change => change.effect() == :correction)
    .map(change => "{change.line}")

  // A tick is for the corrections that were shown, and these may be others.
  fn preview_afresh() {
    (@shown, @accepts_corrections) = (state.race, false)
    @alert.clear()
  }

  fn submit() {
    commands.apply_table(@shown, @text, @accepts_corrections) catch refusal {
      // The withdrawal is this form's own change, so it doesn't put the preview out of date.
      if refusal == :rise_withdrew_call { @shown.is_confirmed = false }
      return @alert.refuse(refusal, words: "Nothing was applied. {explain(refusal)}")
    }

    on.close()
  }

  <dialog.AlertDialog class="returns" aria-labelledby="returns-title" on.close={on.close()}>
    <h2 id="returns-title">"Paste returns"</h2>
    // The preview is outside the form, so that none of its table's controls can apply it.
    <div class="stack">
      <label>
        "Running totals"
        <textarea
          spellcheck="false"
          placeholder="District,Type,{@shown.candidates.join(",")}"
          aria-describedby="returns-help"
          value={edit @text}
          on.input={preview_afresh()}
        ></textarea>
      </label>
      <p id="returns-help" class="muted">
        "One row for each pile, split by commas or tabs, under the headings District, Type and every candidate. Add Lowest and Highest for new estimates, and Area for a new district."
      </p>
      if not @text.is_blank() { <Preview race={@shown} pasted={@pasted}/> }
    </div>
    <form on.submit={submit()}>
      if state.race != @shown and not @text.is_blank() {
        <div id="stale" class="alert warning" role="alert">
          "Another tab has changed the race, so this preview is out of date."
          <button type="button" class="small" on.click={preview_afresh()}>"Preview again"</button>
        </div>
      }
      if not @corrected_lines.is_empty() {
        <div>
          <label>
            <input
              type="checkbox"
              aria-describedby="corrections-help"
              checked={edit @accepts_corrections}
              on.change={@alert.clear()}
            />
            "Accept corrections"
          </label>
          <p id="corrections-help" class="muted">
            if @corrected_lines.size == 1 {
              "A total falls on line "
            } else {
              "Totals fall on lines "
            }
            "{@corrected_lines.join(", ")}, so check that this isn't an old table."
          </p>
        </div>
      }
      <FormFooter
        alert={@alert}
        submit_label="Apply"
        can_submit={not @text.is_blank()}
        on.cancel={on.close()}
      />
    </form>
  </dialog.AlertDialog>
}

// Unlike the other forms, this one needn't be canceled to catch up.
fn explain(refusal: Refusal) -> Str {
  if refusal == :changed_elsewhere { "Preview the table again first." } else { refusal.reason }
}
