// Every amount on the page is in dollars a month.

pub type Money = Decimal(2)

// What a plan costs, or the most that a prospect would pay.
pub type Price = Money where 0 <= it <= 1_000_000, "Enter an amount from 0 to 1,000,000."
