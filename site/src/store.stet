// The desk as the browser stores it, and what happens when a save fails or another tab saves.
import storage
import widgets/toasts
import ./desk { Desk }
import ./desk_file { read_stored_desk }
import ./history
import ./sample

const desk_key = "desk"

// Earlier versions of the page saved here. It stands in until the first save in `slot`.
live earlier_slot = storage.slot(desk_key, sample.desk(), from_text: read_stored_desk)

// Only the `:unsent` area keeps its latest saves when the browser crashes.
live slot = storage.slot(
  desk_key,
  @earlier_slot.value,
  from_text: read_stored_desk,
  area: :unsent,
  shows_notice: false,
  on.outside_change: history.forget(),
)

pub live whole_desk = @slot.value

pub live is_unreadable =
  @slot.is_unreadable or (@slot.found is none and @earlier_slot.is_unreadable)

// The claims in app.stet say who may save through each of these two.
pub fn change<E>(make_change: pure fn(edit Desk) fails E) fails E { @slot.change(make_change) }

pub fn change_scenarios(make_change: pure fn(edit Desk)) {
  @slot.change(desk => desk.change_scenarios(make_change))
}

// When a save fails, the slot keeps the changed desk, and tries again at each new change.
pub live has_unsaved_changes = @slot.has_failed

// Until then it ignores other tabs, and won't save over them either. So this tab listens too, and
// keeps the text that was stored when it last caught up.
live other_tabs = storage.watch(desk_key, on.outside_change: catch_up())
var known_text: Text? = none

// Whether another tab has saved a desk that this one can't take up. Only a reload ends that.
pub var is_out_of_date = false

// A tab hears of another's save a moment late. A step that began from the desk before that save
// would take it back, either at once or when it's undone. So every step begins here.
pub fn catch_up() {
  text = Storage.get(:unsent, desk_key)
  if @has_unsaved_changes and text != @known_text and not @is_out_of_date { give_way_to(text) }
  @known_text = text
  @slot.read_again()
}

// What's `stored` has changed while this tab had unsaved changes, and the saved race wins.
fn give_way_to(stored: Text?) {
  text = stored else {
    // The storage has only been emptied, so there's no race to give way to, and this one is saved.
    @slot.set(@slot.value)
    return
  }

  history.forget()
  theirs = read_stored_desk(text) else {
    @is_out_of_date = true
    return
  }

  @slot.set(theirs)
  toasts.show(
    "Another tab has saved the race, so this tab's unsaved changes were dropped.",
    kind: :warning,
    duration: 0s,
  )
}
