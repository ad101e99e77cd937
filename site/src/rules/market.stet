// One plan's side of the search for prices. A dearer plan is no cheaper for anyone, so a prospect
// takes the lowest plan that fits them or none, and each plan's price can be judged alone.
import ./money { Money, Price }

// `budgets` has the lower budget of everyone whose lowest fit is this plan.
pub data Market { today: Price, is_kept: Bool, budgets: List<Price> }

pub spec fn Market.allows(self, price: Price) -> Bool {
  price == @today or (not @is_kept and price.units % 100 == 0)
}

pub spec fn Market.buyers(self, price: Price) -> Int { @budgets.count(budget => price <= budget) }

pub spec fn Market.income(self, price: Price) -> Int { price.units * @buyers(price) }

pub spec fn Market.distance(self, price: Price) -> Int { (price.units - @today.units).abs() }

pub spec fn Market.is_nearer(self, one: Price, other: Price) -> Bool {
  @distance(one) < @distance(other) or (@distance(one) == @distance(other) and one < other)
}

pub spec fn Market.prefers(self, one: Price, other: Price) -> Bool {
  if @income(one) != @income(other) { return @income(one) > @income(other) }
  if @buyers(one) != @buyers(other) {
    @buyers(one) > @buyers(other)
  } else {
    @is_nearer(one, other)
  }
}

// Whether a plan at one price may be just below a plan at the other.
pub fn is_step(lower: Price, higher: Price, are_both_kept: Bool) -> Bool {
  lower < higher and (are_both_kept or lower.units * 5 <= higher.units * 4)
}

// The dearest price in whole dollars that's a quarter under this one.
pub fn step_below(price: Price) -> Price { Money.units(price.units * 4 / 500 * 100) }

// The cheapest price in whole dollars that's a step over this one, if that's not too dear.
pub fn step_above(price: Price) -> Price? {
  Price.of(Money.units(max(1, (price.units * 5 + 399) / 400) * 100))
}

fn whole_dollars(budget: Price) -> Price { Money.units(budget.units / 100 * 100) }

pub spec fn Market.has_stops(self, stops: [Price]) -> Bool {
  stops.has(@today)
    and (every stop in stops { @allows(stop) })
    and (@is_kept or every budget in @budgets { stops.has(whole_dollars(budget)) })
}

// The allowed prices at which a rising price has reason to stop: today's, the last before someone
// is lost, and the `limits` that the plan above may set.
pub fn Market.stops(self, limits: [Price]) -> List<Price> {
  proved require every limit in limits { limit.units % 100 == 0 }
  claim @has_stops(result)
  claim @is_kept or every limit in limits { result.has(limit) }

  if @is_kept { return [@today] }
  [@today] + @budgets.map(whole_dollars) + limits
}

// The lowest stop that's no lower than the price.
pub spec fn next_stop(stops: [Price], price: Price) -> Price {
  claim price <= result and every stop in stops { stop < price or result <= stop }
  claim stops.has(result) or (result == 1_000_000 and every stop in stops { stop < price })

  if stops.is_empty() { return 1_000_000 }
  later = next_stop(stops[1..], price)
  if price <= stops[0] <= later { stops[0] } else { later }
}

// Nobody is lost on the way to the next stop. So it's a better price, unless there are no customers
// and it's farther from today's.
pub proof fn Market.raising_loses_nobody(self, stops: [Price], price: Price) {
  require @has_stops(stops), @allows(price)

  spec raised = next_stop(stops, price)
  claim @buyers(raised) == @buyers(price) and @income(raised) >= @income(price)
  claim raised == price or @prefers(raised, price) or (@buyers(price) == 0 and price > @today)
}

// A price, and how it does. `distance` is from today's.
pub data Trial { price: Price, revenue: Money, customers: Int, distance: Money }

pub spec fn Market.has_tried(self, trial: Trial) -> Bool {
  trial.revenue.units == @income(trial.price)
    and trial.customers == @buyers(trial.price)
    and trial.distance.units == @distance(trial.price)
}

pub fn Market.trial(self, price: Price) -> Trial {
  claim result.price == price and @has_tried(result)

  customers = @budgets.count(budget => price <= budget)
  Trial {
    price,
    revenue: Money(price) * customers,
    customers,
    distance: (Money(price) - @today).abs(),
  }
}

pub fn Trial.beats(self, other: Trial) -> Bool {
  if @revenue != other.revenue { return @revenue > other.revenue }
  if @customers != other.customers { @customers > other.customers } else { @is_nearer(other) }
}

pub fn Trial.is_nearer(self, other: Trial) -> Bool {
  if @distance != other.distance { @distance < other.distance } else { @price < other.price }
}
