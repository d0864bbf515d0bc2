// The panel that says what the chaser needs from all the uncounted ballots together.
import ./chart { Chart }
import ./figures { ballot_count, percent, share_of, vote_count }
import ./gesture
import ./state

pub view BreakEven() {
  <section class="panel" aria-labelledby="break-even-title">
    <header>
      <h2 id="break-even-title">"What {state.chaser_name} needs"</h2>
      if state.race.candidates.size > 2 { <ChaserChoice/> }
    </header>
    if state.race.most_remaining() == 0 {
      <p class="empty">"No ballots are thought to remain."</p>
    } else {
      <Figures/>
      <Chart/>
    }
    <div class="row">
      <button
        disabled={state.even_swing is none}
        on.click={gesture.slide(:break_even(state.chase))}
      >
        "Swing to break-even"
      </button>
      <button
        class="ghost"
        disabled={state.scenario.is_untouched()}
        on.click={gesture.slide(:reset)}
      >
        "Reset sliders"
      </button>
    </div>
  </section>
}

view ChaserChoice() {
  <div class="segmented end" role="group" aria-label="Trailing candidate">
    for candidate, name in state.race.candidates key candidate {
      if candidate == state.chase.leader { continue }
      <button
        class="small"
        aria-label="Follow {name}"
        aria-pressed={candidate == state.chase.chaser}
        on.click={state.follow(candidate)}
      >
        {name}
      </button>
    }
  </div>
}

view Figures() {
  live ballots = state.outlook.ballots()
  live given = state.outlook.projected_for(state.chase.chaser)
  live ahead_by = state.outlook.gain(state.chase) - state.chase.lead

  <dl class="figures">
    <div id="needed">
      <dt>"Needs"</dt>
      if state.need is some(need) {
        <dd>{percent(need.share)}</dd>
        <dd>
          {vote_count(need.votes)}
          if need.others > 0 { ", if others take {need.others.with_commas()}" }
        </dd>
      } else {
        <dd>"Too many"</dd>
        <dd>"This scenario leaves only {ballot_count(@ballots)}"</dd>
      }
    </div>
    <div id="given">
      <dt>"Would get"</dt>
      <dd>{percent(share_of(@given, @ballots))}</dd>
      <dd>"{@given.with_commas()} of {ballot_count(@ballots)}"</dd>
    </div>
    <div
      id="outcome"
      class="candidate-{if @ahead_by > 0 { state.chase.chaser } else { state.chase.leader }}"
    >
      <dt>"Would finish"</dt>
      if @ahead_by == 0 {
        <dd>"Level"</dd>
        <dd>"with {state.leader_name}"</dd>
      } else if @ahead_by > 0 {
        <dd>"{@ahead_by.with_commas()} ahead"</dd>
        <dd>"of {state.leader_name}"</dd>
      } else {
        <dd>"{(-@ahead_by).with_commas()} short"</dd>
        <dd>"of {state.leader_name}"</dd>
      }
    </div>
  </dl>
}
