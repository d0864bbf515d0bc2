// Draws each uncounted pile as a stack of paper, which can be picked. A stack's height is its
// ballots and its colors are the shares, so a color's area is that candidate's votes.
import ./figures { ballots_within, extent }
import ./projection { Projection }
import ./race { Pile }
import ./shares { whole }
import ./state

pub view Stacks(picked: Pile) {
  task show_picked {
    restart on picked.id

    await next_draw()
    Window.scroll_into_view("room-{picked.id}")
  }

  <div class="stacks">
    for district in state.race.districts() {
      <div class="district" role="group" aria-label={district}>
        <div class="piles">
          for position, pile in state.race.piles {
            if pile.district != district { continue }
            <Stack pile={pile} projection={state.outlook.piles[position]} picked={picked}/>
          }
        </div>
        <p>{district}</p>
      </div>
    }
  </div>
}

view Stack(pile: Pile, projection: Projection, picked: Pile) {
  live tallest = state.race.piles.map(other => Int(other.remaining.high)).max() else 0

  <button
    id="stack-{pile.id}"
    class="plain pile"
    class.echoed={pile.id != picked.id and state.echo.reaches(picked, pile)}
    aria-label={pile.name()}
    aria-pressed={pile.id == picked.id}
    data-tip="{pile.name()}: {ballots_within(projection.ballots, pile.remaining.high)}"
    on.click={state.pick_pile(pile.id)}
  >
    <span id="room-{pile.id}" class="room">
      <span class="ceiling" style.height="{extent(pile.remaining.high, @tallest)}%"></span>
      <span class="paper" style.height="{extent(projection.ballots, @tallest)}%">
        for candidate, share in projection.shares.parts key candidate {
          <span class="candidate-{candidate}" style.width="{extent(share, whole)}%"></span>
        }
      </span>
    </span>
    <span class="kind">{pile.kind.short_label}</span>
  </button>
}
