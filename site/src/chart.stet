// The break-even line, with the working scenario as a dot above or below it. Only the shapes are
// SVG. The words and the dots are laid over them, so that they keep their size on a phone.
import ./commands
import ./figures { signed }
import ./frame { Frame, margin, ticks }
import ./gesture
import ./number_field { finish_typing }
import ./projection { Outlook, project }
import ./scenario { Scenario }
import ./state

// How far an arrow key moves the dot: a point of share, or a twentieth of each pile's range.
const key_swing = 10
const key_turnout = 5

// The frame is held still during a drag, or it would slide away under the pointer. It's none until
// the first move, since the press may have entered a typed number, which is no part of the drag.
data Drag { pointer: Int, frame: Frame? = none }

pub view Chart() {
  var drag: Drag? = none

  live untouched = project(state.race, Scenario {})
  live pinned = state.saved.map(saved => project(state.race, saved.scenario))
  live frame = @drag?.frame else frame_for(@pinned + [@untouched, state.outlook])

  fn grab(pointer: PointerEvent) {
    if pointer.button != 0 { return }
    finish_typing("dot")
    @drag = Drag { pointer: pointer.id }
  }

  fn drag_to(pointer: PointerEvent) {
    if @drag?.pointer != pointer.id { return }
    if @drag?.frame is none {
      gesture.end()
      @drag = Drag { pointer: pointer.id, frame: @frame }
    }

    ballots = @frame.ballots_at(pointer.x / pointer.width)
    gesture.slide(:aim(state.chase, ballots, @frame.points_at(pointer.y / pointer.height)))
  }

  fn drop() {
    @drag = none
    gesture.end()
  }

  fn cancel() {
    if @drag?.frame is not none { gesture.cancel() }
    @drag = none
  }

  <figure class="chart">
    <figcaption>
      "{state.chaser_name}'s margin over {state.leader_name} in the uncounted ballots, in points"
    </figcaption>
    <div id="plot" on.pointermove={drag_to(event)}>
      <Zones frame={@frame}/>
      <Axes frame={@frame}/>
      <Pins frame={@frame} outlooks={@pinned}/>
      <button
        id="dot"
        class="plain"
        aria-label="This scenario. Drag it, or use the arrow keys."
        style.left="{@frame.x(state.outlook.ballots())}%"
        style.top="{@frame.y(margin_in(state.outlook))}%"
        on.pointerdown={grab(event)}
        on.pointermove={}
        on.pointerup={drop()}
        on.pointercancel={cancel()}
        on.keydown={if event.key == "Escape" { cancel() } else if @drag is none { nudge(event) }}
      >
        if state.scenario.is_untouched() { <span>"Drag me"</span> }
      </button>
    </div>
    <p class="axis-title">"Uncounted ballots that come in"</p>
  </figure>
}

fn nudge(key: KeyEvent) {
  (swing, turnout_steps) = match key.key {
    "ArrowUp" => (key_swing, 0)
    "ArrowDown" => (-key_swing, 0)
    "ArrowRight" => (0, key_turnout)
    "ArrowLeft" => (0, -key_turnout)
    else => return
  }

  key.prevent_default()
  gesture.slide(:nudge(state.chase.chaser, swing, turnout_steps))
}

fn margin_in(outlook: Outlook) -> F64 { margin(outlook.gain(state.chase), outlook.ballots()) }

fn frame_for(outlooks: [Outlook]) -> Frame {
  (low, high) = (state.race.fewest_remaining(), state.race.most_remaining())
  Frame.around(state.chase.lead, low, high, outlooks.map(outlook => margin_in(outlook)))
}

view Zones(frame: Frame) {
  live line = frame.break_even_line(state.chase.lead)
  live points = @line.map(((x, y)) => "{x.to_fixed(2)},{y.to_fixed(2)}").join(" ")
  live can_pass = state.chase.lead < state.race.most_remaining()

  <svg viewBox="0 0 100 100" preserveAspectRatio="none" role="img" aria-label="The break-even line">
    <rect class="zone candidate-{state.chase.leader}" width="100" height="100"/>
    if @line.first() is some((start, _)) {
      <polygon class="zone candidate-{state.chase.chaser}" points="{start},0 {@points} 100,0"/>
      <polyline id="break-even-line" points={@points}/>
    }
  </svg>
  <div class="beyond below" style.width="{frame.x(state.race.fewest_remaining())}%">
    <span>"Lowest estimate"</span>
  </div>
  <div class="beyond above" style.left="{frame.x(state.race.most_remaining())}%">
    <span>"Highest estimate"</span>
  </div>
  <span class="zone-name passes candidate-{state.chase.chaser}">
    if @can_pass {
      "{state.chaser_name} passes {state.leader_name}"
    } else if state.chase.lead == state.race.most_remaining() {
      "Even +100 only ties"
    } else {
      "Even +100 isn't enough"
    }
  </span>
  <span class="zone-name holds candidate-{state.chase.leader}">
    "{state.leader_name} holds off {state.chaser_name}"
  </span>
  if @can_pass and @line.get(@line.size / 3) is some((x, y)) {
    <span class="line-name" style.left="{x}%" style.top="{y}%">"Break-even"</span>
  }
}

view Axes(frame: Frame) {
  for points in ticks(frame.bottom, frame.top) {
    <div class="level" style.top="{frame.y(F64(points))}%" aria-hidden="true">
      <span>{signed(points)}</span>
    </div>
  }
  for ballots in ticks(frame.left, frame.right) {
    <span class="tick" style.left="{frame.x(ballots)}%" aria-hidden="true">
      {ballots.with_commas()}
    </span>
  }
}

// `outlooks` has one for each saved scenario.
view Pins(frame: Frame, outlooks: [Outlook]) {
  for position, saved in state.saved {
    <button
      class="plain pin"
      aria-label="Go to {saved.name}"
      data-tip={saved.name}
      style.left="{frame.x(outlooks[position].ballots())}%"
      style.top="{frame.y(margin_in(outlooks[position]))}%"
      on.click={commands.open_scenario(saved.name)}
    >
      {position + 1}
    </button>
  }
}
