// The working scenario's sentence, and the scenarios that have been saved. Every sentence is
// written afresh from the latest count, so that the presenter is never handed a stale one.
import icons { Icon }
import unicode
import widgets/toasts
import ./commands
import ./desk { Saved }
import ./projection { project }
import ./sentence { for_presenter }
import ./state

pub view Presenter() {
  <section id="presenter" aria-labelledby="presenter-title" tabindex="-1">
    <div class="prompter dark">
      <div>
        <h2 id="presenter-title" class="eyebrow">"For the presenter"</h2>
        <p id="sentence">{for_presenter(state.race, state.scenario)}</p>
      </div>
      <SaveForm/>
    </div>
    if state.saved.is_empty() {
      <p class="muted">
        "No scenarios are saved yet. Name this one to keep it, with its sentence."
      </p>
    } else {
      <ol aria-label="Saved scenarios">
        for position, saved in state.saved { <Card number={position + 1} saved={saved}/> }
      </ol>
    }
  </section>
}

view SaveForm() {
  var typed = ""

  live name = unicode.trim(@typed)

  fn save() {
    commands.save_scenario(@name)
    @typed = ""
  }

  <form on.submit={save()}>
    <label>"Scenario name" <input maxlength="60" autocomplete="off" value={edit @typed}/></label>
    <button class="primary" disabled={@name.is_empty()}>
      if state.saved.any(saved => saved.name == @name) {
        "Replace scenario"
      } else {
        "Save scenario"
      }
    </button>
  </form>
}

view Card(number: Int, saved: Saved) {
  live finals = project(state.race, saved.scenario).finals()
  live sentence = for_presenter(state.race, saved.scenario)
  live is_open = saved.scenario == state.scenario

  <li class="panel" class.open={@is_open}>
    <h3><span class="pin">{number}</span> <span>{saved.name}</span></h3>
    <dl aria-label="Projected finish">
      for candidate, name in state.race.candidates key candidate {
        <div class="candidate-{candidate}">
          <dt>{name}</dt> <dd>{@finals[candidate].with_commas()}</dd>
        </div>
      }
    </dl>
    <blockquote><Script sentence={@sentence}/></blockquote>
    <div class="row">
      <button class="small" aria-label="Open {saved.name}" on.click={open_on_chart(saved)}>
        <Icon name={icons.sliders_horizontal}/>"Open"
      </button>
      <button
        class="small ghost"
        aria-label="Copy sentence for {saved.name}"
        on.click={copy_words(@sentence, "sentence")}
      >
        <Icon name={icons.clipboard}/>"Copy sentence"
      </button>
      <button
        class="small ghost icon end"
        aria-label="Delete {saved.name}"
        data-tip="Delete"
        on.click={commands.delete_scenario(saved.name)}
      >
        <Icon name={icons.trash_2}/>
      </button>
    </div>
  </li>
}

// Every scenario's sentence opens with the same facts, so those are dimmed to bring out the rest.
view Script(sentence: Str) {
  match sentence.cut_text("; ") {
    (facts, some(supposition)) => {
      <span class="muted">"{facts}; "</span>
      {supposition}
    }
    else => "{sentence}"
  }
}

fn open_on_chart(saved: Saved) {
  commands.open_scenario(saved.name)
  Window.focus("dot")
}

// `noun` is what the toast calls them.
pub action copy_words(words: Text, noun: Text) {
  queue if running

  if await Clipboard.write(words) {
    toasts.show("The {noun} is copied.", kind: :success)
  } else {
    toasts.show("This browser wouldn't copy the {noun}.", kind: :error)
  }
}
