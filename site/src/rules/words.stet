// How amounts and lists are put into words.
import ./forecast { Forecast }
import ./money { Money }

// Cents are left out when there are none.
pub fn dollars(amount: Money) -> Text {
  (whole, cents) = (amount.units.abs() / 100, amount.units.abs() % 100)
  sign = if amount < 0 { "−" } else { "" }
  if cents == 0 {
    "{sign}${whole.with_commas()}"
  } else {
    "{sign}${whole.with_commas()}.{cents.zero_pad(2)}"
  }
}

pub fn signed_dollars(amount: Money) -> Text {
  if amount > 0 { "+{dollars(amount)}" } else { dollars(amount) }
}

// Revenue is only ever one figure when it's certain.
pub fn revenue_text(revenue: Forecast) -> Text {
  claim (result == dollars(revenue.least)) == (revenue.least == revenue.most)
  claim revenue.least == revenue.most
    or result == "{dollars(revenue.least)}–{dollars(revenue.most)}"

  if revenue.is_certain() { return dollars(revenue.least) }
  "{dollars(revenue.least)}–{dollars(revenue.most)}"
}

// A long list is cut short, as in "Ada, Bo, Cy and 2 others".
pub fn listed(names: [Text]) -> Text {
  if names.size > 4 { return "{names[..3].join(", ")} and {names.size - 3} others" }
  listed_in_full(names)
}

pub fn listed_in_full(names: [Text]) -> Text {
  last = names.last() else return ""
  if names.size == 1 { last } else { "{names[..names.size - 1].join(", ")} and {last}" }
}
