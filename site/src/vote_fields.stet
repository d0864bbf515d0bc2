// A field for each candidate's votes, in a pile or in a batch.
import ./number_field { CountField }
import ./race { Votes }

pub view VoteFields(legend: Str, names: [Text], edit votes: List<Votes?>) {
  <fieldset class="fields">
    <legend>{legend}</legend>
    for candidate, name in names key candidate {
      <CountField
        id="votes-{candidate}"
        label={name}
        placeholder="0"
        count={edit @votes[candidate]}
      />
    }
  </fieldset>
}

pub fn blanks_as_zero(votes: [Votes?]) -> List<Int> { votes.map(count => Int(count else 0)) }
