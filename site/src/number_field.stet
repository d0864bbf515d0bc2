// How the page reads the numbers that are typed, and what it says of one that it can't take.
import unicode
import ./race { Votes }
import ./shares { Share }

type Percentage = Decimal(1)

// Text that isn't a count stops the form, and the style sheet then shows what the field takes. That
// stands in for the browser's bubble, which would only say "This isn't valid."
pub view CountField(id: HtmlName, label: Str, edit count: Votes?, placeholder: Str = "") {
  // "1,000" isn't a count until its last key, so the message waits for the typing to end.
  var is_typing = false

  // The message would move a button from under the press that's leaving the field. Any button here
  // closes the form or submits it, and a submission shows the message.
  fn leave() {
    if Window.find("form button:enabled:active", "").is_empty() { @is_typing = false }
  }

  fn stay_here(invalid: BasicEvent) {
    invalid.prevent_default()
    @is_typing = false
    Window.focus(id)
  }

  <div class="count-field" class.typing={@is_typing}>
    <label>
      {label}
      <input
        id={id}
        inputmode="numeric"
        placeholder={placeholder}
        aria-describedby="{id}-help"
        value={edit @count}
        on.input={@is_typing = true}
        on.blur={leave()}
        on.keydown.enter={@is_typing = false}
        on.invalid={stay_here(event)}
      />
    </label>
    <small id="{id}-help" role="alert">"Enter a whole number from 0 to 999,999,999."</small>
  </div>
}

// Call this as the control with this id is pressed, so that a typed number is taken first. A mouse
// would move a slider before it left the field, and a finger wouldn't leave the field at all.
//
// For a slider that's only half of the job. The number may move the thumb from under the press,
// which the browser would still take for a grab of it, and the click would be lost. So a rule in
// mixer.css lets presses through the thumb while a field has the focus, by the same selector.
pub fn finish_typing(id: Str) {
  if not Window.find("[inputmode]:focus", "").is_empty() { Window.focus(id) }
}

// Reads a table's cell as a CountField reads what's typed in English. Stet doesn't offer that
// reader by itself, so a test compares the two.
pub fn read_votes(cell: Str) -> Votes? {
  trimmed = unicode.trim(cell)
  var plain = ""
  for character in (trimmed.strip_prefix("+") else trimmed).chars {
    if character == ',' {
      plain.add(",")
    } else {
      plain.add("{try unicode.digit_value(character)}")
    }
  }

  if plain.has(',') and not is_well_grouped(plain) { return none }
  Votes.of(try plain.replace(",", "").to_int())
}

// As in 1,000,000 or India's 10,00,000, and not as in 12,5 or 0,100, which may be fractions.
fn is_well_grouped(digits: Str) -> Bool {
  sizes = digits.split(',').list().map(group => Int(group.size))
  later = sizes[1..]
  1 <= sizes[0] <= 3
    and not digits.starts_with("0")
    and later == later.sorted()
    and later[0] >= 2
    and later.last() == 3
}

// Like Stet's own number fields, this takes any language's digits and decimal mark. It takes only
// one decimal place, so "1,000" is never read as 1.
pub fn read_percentage(typed: Str) -> Share? {
  trimmed = unicode.trim(typed)
  var plain = ""
  for character in unicode.trim(trimmed.strip_suffix("%") else trimmed).chars {
    match unicode.digit_value(character) {
      some(digit) => plain.add("{digit}")
      none if character is ',' | '٫' => plain.add(".")
      none => plain.push_char(character)
    }
  }

  if plain.cut('.').1 is some(decimals) and decimals.size > 1 { return none }
  Share.of((try Percentage.read(plain)).units)
}
