import ./money { Price }

expect dollars(0) == "$0"
expect dollars(1234.05) == "$1,234.05"
expect dollars(-0.50) == "−$0.50"

expect revenue_text(Forecast { least: 10, likely: 10, most: 40 }) == "$10–$40"
expect revenue_text(Forecast { least: 40, likely: 40, most: 40 }) == "$40"

expect listed(["Ada"]) == "Ada"
expect listed(["Ada", "Bo", "Cy", "Di"]) == "Ada, Bo, Cy and Di"
expect listed(["Ada", "Bo", "Cy", "Di", "Ed"]) == "Ada, Bo, Cy and 2 others"

test "an amount that's written reads back as itself" (price: Price, is_loss: Bool) {
  amount = if is_loss { -Money(price) } else { Money(price) }
  digits = dollars(amount).replace("−", "-").replace("$", "").replace(",", "")
  expect Money.read(digits) == amount
}
