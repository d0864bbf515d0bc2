// Takes a batch of newly counted votes for one pile.
import widgets/dialog
import ./commands
import ./entry { with_batch }
import ./figures { ballot_range, vote_count }
import ./form_footer { Alert, FormFooter }
import ./race { Pile, Votes }
import ./state
import ./vote_fields { VoteFields, blanks_as_zero }

pub view BatchForm(pile: Pile, on.close) {
  var shown = state.race
  var typed = List<Votes?>.filled(pile.counted.size, none)
  var alert = Alert()

  live batch = blanks_as_zero(@typed)

  fn submit() {
    commands.add_batch(@shown, pile, @batch) catch refusal { return @alert.refuse(refusal) }
    on.close()
  }

  <dialog.AlertDialog aria-labelledby="batch-title" on.close={on.close()}>
    <h2 id="batch-title">"A batch from {pile.name()}"</h2>
    <form on.submit={submit()} on.input={@alert.clear()}>
      <VoteFields legend="New votes in this batch" names={@shown.candidates} votes={edit @typed}/>
      <p id="batch-effect" class="muted">{describe_effect(pile, @batch)}</p>
      <FormFooter
        alert={@alert}
        submit_label="Add to the count"
        can_submit={@batch.sum() > 0}
        on.cancel={on.close()}
      />
    </form>
  </dialog.AlertDialog>
}

fn describe_effect(pile: Pile, batch: [Int]) -> Text {
  now: Text = if pile.remaining.high == 0 {
    "This pile is thought to have no ballots left."
  } else {
    "This pile has an estimated {ballot_range(pile.remaining.low, pile.remaining.high)} left."
  }

  if batch.sum() == 0 { return now }

  after = with_batch(pile, batch) catch _ {
    return "{now} It can't take {vote_count(batch.sum())}."
  }

  "{now} Counting {vote_count(batch.sum())} leaves {ballot_range(after.remaining.low, after.remaining.high)}."
}
