// One plan's side of the search for prices. A dearer plan is no cheaper for anyone, so a prospect
// takes the lowest plan that fits them or none, and each plan's price can be judged alone.
import ./money { Money, Price }

// `budgets` has the lower budget of everyone whose lowest fit is this plan.
pub data Market { today: Price, is_kept: Bool, budgets: List<Price> }

pub fn Market.allows(self, price: Price) -> Bool {
  price == @today or (not @is_kept and price.units % 100 == 0)
}

// Whether a plan at one price may be just below a plan at the other.
pub fn is_step(lower: Price, higher: Price, are_both_kept: Bool) -> Bool {
  lower < higher and (are_both_kept or lower.units * 5 <= higher.units * 4)
}

// The dearest price in whole dollars that's a quarter under this one.
pub fn step_below(price: Price) -> Price { Money.units(price.units * 4 / 500 * 100) }

// The cheapest price in whole dollars that's a step over this one, if that's not too dear.
pub fn step_above(price: Price) -> Price? {
  Price.of(Money.units(max(1, (price.units * 5 + 399) / 400) * 100))
}

pub fn whole_dollars(budget: Price) -> Price { Money.units(budget.units / 100 * 100) }

// The allowed prices at which a rising price has reason to stop: today's, the last before someone
// is lost, and the `limits` that the plan above may set.
pub fn Market.stops(self, limits: [Price]) -> List<Price> {
  if @is_kept { return [@today] }
  [@today] + @budgets.map(whole_dollars) + limits
}

// A price, and how it does. `distance` is from today's.
pub data Trial { price: Price, revenue: Money, customers: Int, distance: Money }

pub fn Market.trial(self, price: Price) -> Trial {
  customers = @budgets.count(budget => price <= budget)
  Trial {
    price,
    revenue: Money(price) * customers,
    customers,
    distance: (Money(price) - @today).abs(),
  }
}

pub fn Trial.beats(self, other: Trial) -> Bool {
  if @revenue != other.revenue { return @revenue > other.revenue }
  if @customers != other.customers { return @customers > other.customers }
  if @distance != other.distance { @distance < other.distance } else { @price < other.price }
}
