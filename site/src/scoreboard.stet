// The state of the count, and where the working scenario would take it.
import ./call { Status }
import ./call_form { CallButton }
import ./figures { ballot_range, extent }
import ./race { Candidate, Race }
import ./sentence { headline }
import ./standing { contest }
import ./state

pub view Scoreboard() {
  <section class="scoreboard" aria-label="The count so far">
    <div>
      <p class="eyebrow">{state.race.title}</p>
      <h2 id="headline">{headline(state.race)}</h2>
      <div id="standing">
        <Badge status={state.call_status}/>
        <CallButton/>
        <span>{what_remains(state.race)}</span>
      </div>
    </div>
    <div class="totals">
      <p class="key" aria-hidden="true">
        <span>"Counted"</span> <span>"Projected"</span> <span>"Finish"</span>
      </p>
      <ul>
        for candidate, name in state.race.candidates key candidate {
          <Total candidate={candidate} name={name}/>
        }
      </ul>
    </div>
  </section>
}

pub view Badge(status: Status) {
  <span class="badge {tone_of(status)}">{status.label}</span>
}

table tone_of(status: Status) -> Literal {
  :open        => "warning"
  :unconfirmed => "danger"
  :called      => "success"
}

view Total(candidate: Candidate, name: Str) {
  live counted = state.outlook.counted[candidate]
  live projected = state.outlook.projected_for(candidate)
  live finish = state.outlook.final_for(candidate)

  <li class="total candidate-{candidate}">
    <strong>{name}</strong>
    <div class="bar">
      <div class="counted" style.width="{bar_width(state.race, @counted)}%"></div>
      <div class="projected" style.width="{bar_width(state.race, @projected)}%"></div>
    </div>
    <span>{@counted.with_commas()} <i class="sr-only">" counted"</i></span>
    <span class="muted">"+{@projected.with_commas()}" <i class="sr-only">" projected"</i></span>
    <span class="finish">{@finish.with_commas()} <i class="sr-only">" at the finish"</i></span>
  </li>
}

// The scale is the most that anyone could finish with, so that no slider moves a counted bar.
fn bar_width(race: Race, votes: Int) -> F64 {
  extent(votes, race.counted_for(contest(race).leader) + race.most_remaining())
}

fn what_remains(race: Race) -> Text {
  if race.piles.is_empty() { return "No estimates have been entered." }
  if race.most_remaining() == 0 { return "There are thought to be no ballots left to count." }
  "An estimated {ballot_range(race.fewest_remaining(), race.most_remaining())} left to count."
}
