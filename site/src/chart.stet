// The break-even line, with the working scenario as a dot above or below it. Only the shapes are
// SVG. The words and the dots are laid over them, so that they keep their size on a phone.
import ./figures { signed }
import ./frame { Frame, margin, ticks }
import ./projection { Outlook, project }
import ./scenario { Scenario }
import ./state

pub view Chart() {
  live untouched = project(state.race, Scenario {})
  live frame = frame_for([@untouched, state.outlook])

  <figure class="chart">
    <figcaption>
      "{state.chaser_name}'s margin over {state.leader_name} in the uncounted ballots, in points"
    </figcaption>
    <div id="plot">
      <Zones frame={@frame}/>
      <Axes frame={@frame}/>
      <div
        id="dot"
        style.left="{@frame.x(state.outlook.ballots())}%"
        style.top="{@frame.y(margin_in(state.outlook))}%"
      ></div>
    </div>
    <p class="axis-title">"Uncounted ballots that come in"</p>
  </figure>
}

fn margin_in(outlook: Outlook) -> F64 { margin(outlook.gain(state.chase), outlook.ballots()) }

fn frame_for(outlooks: [Outlook]) -> Frame {
  (low, high) = (state.race.fewest_remaining(), state.race.most_remaining())
  Frame.around(state.chase.lead, low, high, outlooks.map(outlook => margin_in(outlook)))
}

view Zones(frame: Frame) {
  live line = frame.break_even_line(state.chase.lead)
  live points = @line.map(((x, y)) => "{x.to_fixed(2)},{y.to_fixed(2)}").join(" ")
  live can_pass = state.chase.lead < state.race.most_remaining()

  <svg viewBox="0 0 100 100" preserveAspectRatio="none" role="img" aria-label="The break-even line">
    <rect class="zone candidate-{state.chase.leader}" width="100" height="100"/>
    if @line.first() is some((start, _)) {
      <polygon class="zone candidate-{state.chase.chaser}" points="{start},0 {@points} 100,0"/>
      <polyline id="break-even-line" points={@points}/>
    }
  </svg>
  <div class="beyond below" style.width="{frame.x(state.race.fewest_remaining())}%">
    <span>"Lowest estimate"</span>
  </div>
  <div class="beyond above" style.left="{frame.x(state.race.most_remaining())}%">
    <span>"Highest estimate"</span>
  </div>
  <span class="zone-name passes candidate-{state.chase.chaser}">
    if @can_pass {
      "{state.chaser_name} passes {state.leader_name}"
    } else {
      "Even +100 isn't enough"
    }
  </span>
  <span class="zone-name holds candidate-{state.chase.leader}">
    "{state.leader_name} holds off {state.chaser_name}"
  </span>
  if @can_pass and @line.get(@line.size / 3) is some((x, y)) {
    <span class="line-name" style.left="{x}%" style.top="{y}%">"Break-even"</span>
  }
}

view Axes(frame: Frame) {
  for points in ticks(frame.bottom, frame.top) {
    <div class="level" style.top="{frame.y(F64(points))}%" aria-hidden="true">
      <span>{signed(points)}</span>
    </div>
  }
  for ballots in ticks(frame.left, frame.right) {
    <span class="tick" style.left="{frame.x(ballots)}%" aria-hidden="true">
      {ballots.with_commas()}
    </span>
  }
}
