// How the page reads the numbers that are typed, and what it says of one that it can't take.
import unicode
import ./race { Votes }
import ./shares { Share }

type Percentage = Decimal(1)

// Text that isn't a count stops the form, and the style sheet then shows what the field takes. That
// stands in for the browser's bubble, which would only say "This isn't valid."
pub view CountField(id: HtmlName, label: Str, edit count: Votes?, placeholder: Str = "") {
  fn stay_here(invalid: BasicEvent) {
    invalid.prevent_default()
    Window.focus(id)
  }

  <div class="count-field">
    <label>
      {label}
      <input
        id={id}
        inputmode="numeric"
        placeholder={placeholder}
        aria-describedby="{id}-help"
        value={edit @count}
        on.invalid={stay_here(event)}
      />
    </label>
    <small id="{id}-help" role="alert">"Enter a whole number from 0 to 999,999,999."</small>
  </div>
}

// Like Stet's own number fields, this takes any language's digits and decimal mark. It takes only
// one decimal place, so "1,000" is never read as 1.
pub fn read_percentage(typed: Str) -> Share? {
  trimmed = unicode.trim(typed)
  var plain = ""
  for character in unicode.trim(trimmed.strip_suffix("%") else trimmed).chars {
    match unicode.digit_value(character) {
      some(digit) => plain.add("{digit}")
      none if character is ',' | '٫' => plain.add(".")
      none => plain.push_char(character)
    }
  }

  if plain.cut('.').1 is some(decimals) and decimals.size > 1 { return none }
  Share.of((try Percentage.read(plain)).units)
}
