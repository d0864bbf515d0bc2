// The sliders for one pile's turnout and shares.
import widgets/toasts
import ./figures { ballots_within, extent, percent, tenths }
import ./gesture
import ./moves { Echo }
import ./needs { share_needed_alone }
import ./number_field { finish_typing, read_percentage, read_votes }
import ./projection { Projection }
import ./race { Candidate, Pile }
import ./scenario { Basis, Turnout, full_turnout, nearest_count }
import ./shares { Share, whole }
import ./stacks { Stacks }
import ./state

pub view Mixer() {
  <section class="panel" aria-labelledby="mixer-title">
    <header>
      <h2 id="mixer-title">"The uncounted piles"</h2>
      <p>"Pick a pile, and trade its turnout and its shares."</p>
    </header>
    if state.race.piles.get(state.picked_position) is some(pile) {
      <Stacks picked={pile}/>
      <Sliders key={pile.id} pile={pile} projection={state.outlook.piles[state.picked_position]}/>
    }
  </section>
}

view Sliders(pile: Pile, projection: Projection) {
  live needed = share_needed_alone(state.outlook, state.chase, state.picked_position)

  <div id="sliders" class="sliders" role="group" aria-labelledby="pile-name" tabindex="-1">
    <div class="heading">
      <h3 id="pile-name">{pile.name()}</h3>
      <p id="basis" class="muted">
        if state.scenario.shares.has(pile.id) {
          "Shares are set by you"
        } else {
          {describe(nearest_count(state.race, pile).0)}
        }
      </p>
    </div>
    <TurnoutSlider pile={pile} ballots={projection.ballots}/>
    for candidate in 0..state.race.candidates.size {
      <ShareSlider
        pile={pile}
        projection={projection}
        candidate={candidate}
        mark={if candidate == state.chase.chaser { @needed } else { none }}
      />
    }
    <EchoChoice pile={pile}/>
    <p id="pile-need" class="need">{explain_need(projection, @needed)}</p>
  </div>
}

view TurnoutSlider(pile: Pile, ballots: Int) {
  fn set_turnout(turnout: Int) {
    gesture.slide(:turnout(pile.id, Turnout.of(turnout) else return, state.echo))
  }

  live turnout: Int = state.scenario.turnout_of(pile)
  live in_words = ballots_within(ballots, pile.remaining.high)

  <div class="slider">
    <label for="turnout">"Turnout"</label>
    <div class="track">
      <input
        id="turnout"
        type="range"
        min="0"
        max={full_turnout}
        aria-valuetext={@in_words}
        disabled={pile.remaining.low == pile.remaining.high}
        style.--filled="{@turnout}%"
        value={@turnout}
        on.pointerdown={finish_typing("turnout")}
        on.input={set_turnout(value)}
      />
      <div class="ends">
        <span>{pile.remaining.low.with_commas()}</span> <span>
          {pile.remaining.high.with_commas()}
        </span>
      </div>
    </div>
    <BallotsField pile={pile} ballots={ballots}/>
  </div>
}

view BallotsField(pile: Pile, ballots: Int) {
  fn set_ballots(typed: Str) {
    wanted = read_votes(typed)
    if wanted is some(number) { gesture.slide(:ballots(pile.id, number, state.echo)) }

    // The move went by the latest estimate, which another tab may just have changed.
    estimate = state.race.piles[state.race.position_of(pile.id) else return].remaining
    if wanted is some(number) and estimate.allows(number) { return }

    range = "{estimate.low.with_commas()} to {estimate.high.with_commas()}"
    toasts.show(
      "Ballots in this scenario: Enter a whole number from {range}, which is this pile's estimate.",
      kind: :error,
    )
  }

  <span class="ballots">
    <input
      inputmode="numeric"
      aria-label="Ballots in this scenario"
      disabled={pile.remaining.low == pile.remaining.high}
      value={ballots.with_commas()}
      on.change={set_ballots(value)}
    />
    if pile.remaining.high == 0 {
      "no ballots"
    } else if ballots == 1 {
      "ballot"
    } else {
      "ballots"
    }
  </span>
}

// `mark` is the share at which this candidate would pass the leader.
view ShareSlider(pile: Pile, projection: Projection, candidate: Candidate, mark: Int?) {
  live name = state.race.candidates[candidate]
  live share = projection.shares.parts[candidate]

  fn set_share(wanted: Int) {
    gesture.slide(:share(pile.id, candidate, Share.of(wanted) else return, state.echo))
  }

  fn set_percentage(typed: Str) {
    match read_percentage(typed) {
      some(wanted) => set_share(wanted)
      none => toasts.show(
        "{@name}'s percentage: Enter a percentage from 0 to 100, with at most one decimal place.",
        kind: :error,
      )
    }
  }

  <div class="slider candidate-{candidate}">
    <strong>{@name}</strong>
    <div class="track">
      <input
        id="share-{candidate}"
        type="range"
        min="0"
        max={whole}
        aria-label="{@name}'s share"
        aria-valuetext={percent(@share)}
        disabled={pile.remaining.high == 0}
        style.--filled="{extent(@share, whole)}%"
        value={@share}
        on.pointerdown={finish_typing("share-{candidate}")}
        on.input={set_share(value)}
      />
      if mark is some(needed) {
        <div class="marks"><i class="mark" style.left="{extent(needed, whole)}%"></i></div>
      }
    </div>
    <span class="percentage">
      <input
        inputmode="decimal"
        aria-label="{@name}'s percentage"
        disabled={pile.remaining.high == 0}
        value={tenths(@share)}
        on.change={set_percentage(value)}
      />
      "%"
    </span>
    <span class="votes">{projection.votes[candidate].with_commas()}</span>
  </div>
}

view EchoChoice(pile: Pile) {
  <div class="echo" role="group" aria-labelledby="echo-label">
    <span id="echo-label">"Echo to"</span>
    <div>
      for echo in Echo.all {
        <button class="small" aria-pressed={state.echo == echo} on.click={state.choose_echo(echo)}>
          {echo_label(echo, pile)}
        </button>
      }
    </div>
  </div>
}

fn echo_label(echo: Echo, pile: Pile) -> Text {
  match echo {
    :alone => "No others"
    :same_kind => "All {pile.kind.label.lower_ascii()}"
    :same_area => "All {pile.area.adjective}"
    :same_district => "All of {pile.district}"
    :everywhere => "Every pile"
  }
}

table describe(basis: Basis) -> Str {
  :own_count      => "Shares follow this pile's count"
  :district_count => "Shares follow the rest of the district"
  :race_count     => "Shares follow the whole race's count"
  :even_split     => "Shares are even until votes are counted"
}

fn explain_need(projection: Projection, needed: Int?) -> Text {
  (chaser, leader) = (state.chaser_name, state.leader_name)
  match needed {
    _ if projection.ballots == 0 => "This scenario leaves no ballots to count here."
    none => "This pile alone can't put {chaser} ahead of {leader}, even at 100%."
    some(0) => "{chaser} passes {leader} on the other piles, even at 0% of this one."
    some(share) =>
      "With the other piles as they are, {chaser} passes {leader} at {percent(share)} of this one."
  }
}
