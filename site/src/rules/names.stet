// What makes a name usable, whether it was typed in a form or read from a file.
import unicode

pub fn is_name(text: Str) -> Bool { not unicode.trim(text).is_empty() }

pub type Name = Text where is_name(it)

// Returns none if nothing but spaces was typed.
pub fn read_name(typed: Str) -> Name? { Name.of(unicode.trim(typed)) }

// Names that differ only in case, or in the spaces around them, are the same.
pub fn is_same_name(one: Str, other: Str) -> Bool {
  unicode.name_key(one) == unicode.name_key(other)
}
