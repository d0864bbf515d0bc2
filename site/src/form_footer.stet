// How each form ends: why it was last refused, and its buttons.
import ./entry { Refusal }

// `refusal` is the desk's, if the form got as far as asking it.
pub type Alert { text: Text? = none, refusal: Refusal? = none }

pub fn Alert.new() -> Alert { Alert {} }

pub fn Alert.clear(edit self) { self = Alert() }

// This is for a mistake that the form has found by itself.
pub fn Alert.say(edit self, text: Str) { self = Alert { text } }

// This gives the refusal's own reason, unless the form has other `words` for it.
pub fn Alert.refuse(edit self, refusal: Refusal, words: Str? = none) {
  if @refusal is some(shown) and outlasts(shown, refusal) { return }
  self = Alert { text: words else refusal.reason, refusal }
}

// A second press mustn't hide that the first withdrew the call. A batch's form has no other way to
// say that it's out of date, so that still gets through. The table's form has a notice for it.
table outlasts(shown: Refusal, later: Refusal) -> Bool {
  :call_withdrawn     | :batch_too_large => true
  :rise_withdrew_call | _                => true
  _                   | _                => false
}

// `children` is any button that goes before Cancel.
pub view FormFooter(
  alert: Alert,
  submit_label: Str,
  can_submit: Bool = true,
  on.cancel,
  children: view(),
) {
  if alert.text is some(text) {
    <p id="refusal" class="alert danger" role="alert">{text}</p>
  }
  <footer>
    children()
    <button type="button" class="end" on.click={on.cancel()}>"Cancel"</button>
    <button class="primary" disabled={not can_submit}>{submit_label}</button>
  </footer>
}
