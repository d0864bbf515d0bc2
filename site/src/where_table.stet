// Where the chaser's votes would have to come from, pile by pile.
import extra/data_table { column }
import ./figures { extent, percent, signed, tenths }
import ./needs { PileNeed, pile_needs }
import ./state

pub view WhereTable() {
  live columns = [
    column("name", "Pile"),
    column("ballots", "Ballots"),
    column("gain", "Net votes on {state.leader_name}"),
    column("so_far", "Share so far"),
    column("share", "In this scenario"),
    column("with_even_swing", "Needs, if all swing"),
    column("alone", "Needs, here alone"),
  ]

  live rows = pile_needs(state.race, state.outlook, state.chase, state.even_swing)
  live table = data_table.table(@rows, row => "{row.id}", @columns, default_sort: "-gain")
  live largest_gain = @rows.map(row => row.gain.abs()).max() else 0

  <section id="where" class="panel" aria-labelledby="where-title">
    <header>
      <h2 id="where-title">"Where {state.chaser_name} would find the votes"</h2>
      <p id="swing">{describe_swing()}</p>
    </header>
    <data_table.Table table={@table} label="What's needed in each pile">
      view cell(row, field) {
        match field {
          "name" => <button class="link" aria-label="Adjust {row.name}" on.click={adjust(row)}>
            {row.name}
          </button>
          "ballots" => "{row.ballots.with_commas()}"
          "gain" => <Gain gain={row.gain} largest={@largest_gain}/>
          "so_far" => <ShareCell share={row.so_far} otherwise="No count"/>
          _ if row.ballots == 0 => <span class="muted">"None left"</span>
          "share" => "{percent(row.share)}"
          "with_even_swing" => <ShareCell share={row.with_even_swing} otherwise="Not enough"/>
          else => <ShareCell share={row.alone} otherwise="Not enough"/>
        }
      }
    </data_table.Table>
    if @table.page_count > 1 { <data_table.Footer table={@table}/> }
  </section>
}

fn adjust(row: PileNeed) {
  state.pick_pile(row.id)
  Window.scroll_into_view("stack-{row.id}")
  Window.focus("sliders")
}

view ShareCell(share: Int?, otherwise: Str) {
  if share is some(known) { {percent(known)} } else { <span class="muted">{otherwise}</span> }
}

view Gain(gain: Int, largest: Int) {
  <span class="gain candidate-{if gain > 0 { state.chase.chaser } else { state.chase.leader }}">
    <span class="scale"><i style.width="{extent(gain.abs(), largest)}%"></i></span>
    <b>{signed(gain)}</b>
  </span>
}

fn describe_swing() -> Text {
  (chaser, leader) = (state.chaser_name, state.leader_name)
  match state.even_swing {
    none => "At this turnout, no swing puts {chaser} ahead of {leader}."
    some(0) => "{chaser} passes {leader} with no share to spare."
    some(swing) if swing > 0 and state.outlook.gain(state.chase) > state.chase.lead => "{chaser} passes {leader} only by rounding. Another {tenths(swing)} points in every pile would make it firm."
    some(swing) if swing > 0 =>
      "Another {tenths(swing)} points in every pile would put {chaser} ahead of {leader}."
    some(swing) =>
      "{chaser} could lose {tenths(-swing)} points in every pile and still pass {leader}."
  }
}
