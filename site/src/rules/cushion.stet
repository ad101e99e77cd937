// An allowance for people who pay less than they said.

// The percentage by which every budget is supposed to be lower.
pub type Cushion = Int where 0 <= it <= 50

pub const usual_cushion: Cushion = 10

// Reads what was typed, such as "15" or "15%".
pub fn read_cushion(typed: Str) -> Cushion? {
  text = typed.trim()
  digits = text.strip_suffix("%") else text
  Cushion.of(try digits.trim().parse_digits(10))
}
