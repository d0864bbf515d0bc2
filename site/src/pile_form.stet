// Adds a pile, or corrects or removes one.
import text_search
import widgets/combobox
import widgets/dialog
import ./commands
import ./district { first_pile_in, spelling_asked_for }
import ./figures { vote_count }
import ./form_footer { Alert, FormFooter }
import ./names { single_spaced }
import ./number_field { CountField }
import ./race { Area, Estimate, Kind, Pile, Votes, max_district_size }
import ./remaining { highest_after_edit }
import ./state
import ./vote_fields { VoteFields, blanks_as_zero }

const too_large_a_fall =
  "That fall would take the highest estimate past 999,999,999. Enter a new one."

pub view PileForm(original: Pile?, on.close) {
  var shown = state.race
  var district: Text = original?.district else ""
  var area = original?.area else Area.city
  var chosen_area = @area
  var kind = original?.kind else Kind.election_day
  var counted = first_counts(original)
  var low = original?.remaining.low
  var high = original?.remaining.high
  var alert = Alert()

  live suggestions = state.race.districts()
    .filter(name => text_search.contains(single_spaced(name), single_spaced(@district)))

  // A name may match a district's only on its way to a longer one, so the area can go back.
  fn set_district(name: Str) {
    @district = name
    @area = first_pile_in(state.race, name)?.area else @chosen_area
  }

  fn submit() {
    (some(fewest), some(entered)) = (@low, @high)
      else return @alert.say("Enter both estimates. If nothing is left to count, enter 0.")
    most = highest_for(entered) else return @alert.say(too_large_a_fall)
    if fewest > most {
      return @alert.say("The lowest estimate can't be above the highest.")
    }

    name = spelling_asked_for(state.race, original, @district)
    if name.is_empty() { return @alert.say("Give the district a name.") }

    remaining = Estimate { low: fewest, high: most }
    pile = Pile {
      id: 0,
      district: name,
      area: @area,
      kind: @kind,
      counted: blanks_as_zero(@counted),
      remaining,
    }

    commands.put_pile(@shown, original, pile) catch refusal { return @alert.refuse(refusal) }
    on.close()
  }

  fn highest_for(entered: Votes) -> Votes? {
    highest_after_edit(original else return entered, blanks_as_zero(@counted), entered)
  }

  fn remove(pile: Pile) {
    commands.remove_pile(@shown, pile) catch refusal { return @alert.refuse(refusal) }
    on.close()
  }

  <dialog.AlertDialog aria-labelledby="pile-title" on.close={on.close()}>
    <h2 id="pile-title">
      if original is some(pile) { {pile.name()} } else { "A new pile" }
    </h2>
    <form on.submit={submit()}>
      <label>
        "District"
        <combobox.Combobox
          maxlength={max_district_size}
          text={@district}
          options={@suggestions}
          no_options=""
          on.input={set_district(value)}
          on.pick={set_district(value)}
        >
          view row(name) { {name} }
        </combobox.Combobox>
      </label>
      <div class="fields">
        <label>
          "Ballot type"
          <select value={edit @kind}>
            for choice in Kind.all { <option value={choice.name}>{choice.label}</option> }
          </select>
        </label>
        <label>
          "Area"
          <select value={edit @area} on.change={@chosen_area = @area}>
            for choice in Area.all { <option value={choice.name}>{choice.label}</option> }
          </select>
        </label>
      </div>
      <VoteFields legend="Votes counted so far" names={@shown.candidates} votes={edit @counted}/>
      <fieldset class="fields">
        <legend>"Ballots left to count"</legend>
        <CountField id="lowest" label="Lowest estimate" count={edit @low}/>
        <CountField id="highest" label="Highest estimate" count={edit @high}/>
      </fieldset>
      if @high is some(entered) and highest_for(entered) is some(most) and most > entered {
        <p id="pile-effect">
          "The count falls by {vote_count(most - entered)}, so the highest estimate will be {most.with_commas()}."
        </p>
      }
      <FormFooter alert={@alert} submit_label="Save pile" on.cancel={on.close()}>
        if original is some(pile) {
          <button type="button" class="ghost danger" on.click={remove(pile)}>"Remove pile"</button>
        }
      </FormFooter>
    </form>
  </dialog.AlertDialog>
}

fn first_counts(original: Pile?) -> List<Votes?> {
  pile = original else return List.filled(state.race.candidates.size, none)
  pile.counted.map(count => Votes.of(count))
}
