// What makes a name usable, whether it was typed in a form or read from a file.
import unicode

pub fn is_name(text: Str) -> Bool { not unicode.trim(text).is_empty() }

pub type Name = Text where is_name(it)

// A run of spaces of any kind becomes one space, and those that have no width are dropped.
pub fn tidied(text: Str) -> Text {
  // Pasting compares every need with every feature, so the usual name takes a shortcut.
  if text.bytes.all(byte => byte is ' '..='~') and not text.contains("  ") { return text.trim() }

  visible = text.replace("\u{200b}", "").replace("\u{2060}", "").replace("\u{feff}", "")
  unicode.words(visible).join(" ")
}

// Returns none if nothing but spaces was typed. A name that the form `offered` is kept as it is,
// since an older study may have two that only their spaces tell apart.
pub fn read_name(typed: Str, offered: [Text] = []) -> Name? {
  if offered.has(typed) { Name.of(typed) } else { Name.of(tidied(typed)) }
}

// Names that differ only in case, or in the spaces around them, are the same.
pub fn is_same_name(one: Str, other: Str) -> Bool {
  unicode.name_key(one) == unicode.name_key(other)
}

// What a reader can tell a name by, which is neither its case nor how it's spaced.
pub fn look(name: Str) -> Text { tidied(unicode.name_key(name)) }

// No edit makes two names look alike. Older studies have such names and still have to open, so a
// Study's own rules only use `is_same_name`.
pub fn looks_like(one: Str, other: Str) -> Bool { look(one) == look(other) }
