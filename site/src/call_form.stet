// Where the analyst confirms a call, or withdraws it.
import widgets/dialog
import ./commands
import ./figures { ballots_at_most }
import ./form_footer { Alert, FormFooter }
import ./state

pub view CallButton() {
  var is_asking = false

  live is_called = state.call_status == :called

  // It's one button for both, so that the focus has somewhere to return to.
  if state.call_status != :open {
    <button
      class="small"
      on.click={if @is_called { commands.withdraw_call() } else { @is_asking = true }}
    >
      if @is_called { "Withdraw the call" } else { "Confirm the call…" }
    </button>
  }
  if @is_asking { <CallForm on.close={@is_asking = false}/> }
}

// Its figures stay as they were when it opened, so that none can change just before the press.
pub view CallForm(on.close) {
  var shown = state.race
  var alert = Alert()

  live piles = @shown.piles.size.with_noun("pile", "piles")
  live most = ballots_at_most(@shown.most_remaining())

  fn submit() {
    commands.confirm_call(@shown) catch refusal { return @alert.refuse(refusal) }
    on.close()
  }

  <dialog.AlertDialog aria-labelledby="call-title" on.close={on.close()}>
    <h2 id="call-title">"Call the race?"</h2>
    <form on.submit={submit()}>
      <p id="call-figures">
        "The count has "
        <strong>{@piles}</strong>
        ", with "
        <strong>{@most}</strong>
        " thought to remain."
      </p>
      <p>
        "Confirm only if every pile is entered and every highest estimate is still right. The presenter will then say that the lead is unreachable."
      </p>
      <FormFooter alert={@alert} submit_label="Confirm" on.cancel={on.close()}/>
    </form>
  </dialog.AlertDialog>
}
