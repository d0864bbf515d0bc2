// The drops so far, and the line that says how each one ran.
import icons { Icon }
import ./drop { Drop }
import ./presenter
import ./state

pub view DropList() {
  <section id="drops" class="panel" aria-labelledby="drops-title">
    <header>
      <h2 id="drops-title">"Drops"</h2>
      <p>"A drop is one table's batches, or a batch that's entered by hand."</p>
    </header>
    if state.drops.is_empty() {
      <p class="muted">"There have been no drops yet."</p>
    } else {
      <ol reversed>
        for position, drop in reverse state.drops key position {
          <li>
            <Line number={position + 1} drop={drop}/>
            <dl aria-label="New votes">
              for candidate, name in drop.names key candidate {
                <div><dt>{name}</dt> <dd>"+{drop.votes[candidate].with_commas()}"</dd></div>
              }
            </dl>
          </li>
        }
      </ol>
    }
  </section>
}

pub view LatestDrop() {
  if state.drops.last() is some(drop) {
    <section id="latest-drop" class="panel" aria-label="The latest drop">
      <Line number={state.drops.size} drop={drop}/>
    </section>
  }
}

view Line(number: Int, drop: Drop) {
  live line = drop.line(number)

  <div class="drop-line">
    <p>{@line}</p>
    <button
      class="small ghost"
      aria-label="Copy line for drop {number}"
      on.click={presenter.copy_words(@line, "line")}
    >
      <Icon name={icons.clipboard}/>"Copy line"
    </button>
  </div>
}
