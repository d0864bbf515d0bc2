// When two names that people type are the same.
import unicode

// Trims a name, and makes each run of spaces one ordinary space, even if they're no-break ones.
pub fn single_spaced(name: Str) -> Text { unicode.words(name).join(" ") }

// Names have the same key if they differ only in case and spacing.
pub fn name_key(name: Str) -> Text { unicode.name_key(single_spaced(name)) }

pub fn is_same_name(first: Str, second: Str) -> Bool { name_key(first) == name_key(second) }

// Earlier versions told names apart by the spaces inside them, and their files still have to open.
pub fn is_same_in_a_file(first: Str, second: Str) -> Bool {
  unicode.name_key(first) == unicode.name_key(second)
}
