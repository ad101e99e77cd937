// The search for the best three prices, which only has to try a few for each prospect.
import ./market { Market, Trial, is_step, next_stop, step_above, step_below }
import ./money { Price }

part proofs/price_search

pub data Markets { low: Market, middle: Market, top: Market }

pub data Prices { low: Price, middle: Price, top: Price }

pub spec fn Markets.allow(self, prices: Prices) -> Bool {
  @low.allows(prices.low)
    and @middle.allows(prices.middle)
    and @top.allows(prices.top)
    and is_step(prices.low, prices.middle, @low.is_kept and @middle.is_kept)
    and is_step(prices.middle, prices.top, @middle.is_kept and @top.is_kept)
}

pub spec fn Markets.income(self, prices: Prices) -> Int {
  @low.income(prices.low) + @middle.income(prices.middle) + @top.income(prices.top)
}

pub spec fn Markets.buyers(self, prices: Prices) -> Int {
  @low.buyers(prices.low) + @middle.buyers(prices.middle) + @top.buyers(prices.top)
}

pub spec fn Markets.prefer(self, one: Prices, other: Prices) -> Bool {
  if @income(one) != @income(other) { return @income(one) > @income(other) }
  if @buyers(one) != @buyers(other) { return @buyers(one) > @buyers(other) }
  if one.low != other.low { return @low.is_nearer(one.low, other.low) }
  if one.middle != other.middle { return @middle.is_nearer(one.middle, other.middle) }
  @top.is_nearer(one.top, other.top)
}

data Trio { low: Trial, middle: Trial, top: Trial }

fn Trio.prices(self) -> Prices {
  Prices { low: @low.price, middle: @middle.price, top: @top.price }
}

spec fn Markets.have_tried(self, trio: Trio) -> Bool {
  @low.has_tried(trio.low) and @middle.has_tried(trio.middle) and @top.has_tried(trio.top)
}

fn Trio.beats(self, other: Trio) -> Bool {
  revenue = @low.revenue + @middle.revenue + @top.revenue
  other_revenue = other.low.revenue + other.middle.revenue + other.top.revenue
  if revenue != other_revenue { return revenue > other_revenue }
  customers = @low.customers + @middle.customers + @top.customers
  other_customers = other.low.customers + other.middle.customers + other.top.customers
  if customers != other_customers { return customers > other_customers }
  if @low.price != other.low.price { return @low.is_nearer(other.low) }
  if @middle.price != other.middle.price { return @middle.is_nearer(other.middle) }
  @top.is_nearer(other.top)
}

data Shortlist { lows: List<Price>, middles: List<Price>, tops: List<Price> }

spec fn Shortlist.has(self, prices: Prices) -> Bool {
  @lows.has(prices.low) and @middles.has(prices.middle) and @tops.has(prices.top)
}

// The shortlist has allowed prices that are at least as good as these.
spec fn Markets.is_matched(self, shortlist: Shortlist, prices: Prices) -> Bool {
  any listed: Prices {
    shortlist.has(listed) and @allow(listed) and not @prefer(prices, listed)
  }
}

// A price that has customers is best raised to its next stop. One that has none is best as near to
// today's as it can get, which is a stop too, unless the plan below pushes it higher.
fn Markets.shortlist(self) -> Shortlist {
  claim every price in result.lows { @low.allows(price) }
  claim every price in result.middles { @middle.allows(price) }
  claim every price in result.tops { @top.allows(price) }
  claim every prices: Prices {
    if @allow(prices) { @is_matched(result, prices) }
  }

  top_stops = @top.stops([1_000_000])
  middle_stops = @middle.stops(top_stops.map(step_below))
  lows = @low.stops(middle_stops.map(step_below))
  middles = with_pushed_up(@middle, middle_stops, lows)
  shortlist = Shortlist { lows, middles, tops: with_pushed_up(@top, top_stops, middles) }
  prove every prices: Prices {
    if @allow(prices) { @is_matched(shortlist, prices) }
  } by {
    nothing_is_missed(self, shortlist, middle_stops, top_stops, prices)
  }

  shortlist
}

// The list has the plan's stops, and each price that one of those below could push it up to.
spec fn has_pushed_up(market: Market, list: [Price], stops: [Price], below: [Price]) -> Bool {
  (every stop in stops { list.has(stop) }) and every lower in below {
    if not market.is_kept and step_above(lower) is some(price) { list.has(price) }
  }
}

fn with_pushed_up(market: Market, stops: [Price], below: [Price]) -> List<Price> {
  claim has_pushed_up(market, result, stops, below)
  claim every price in result { stops.has(price) or market.allows(price) }

  if market.is_kept { stops } else { stops + below.filter_map(step_above) }
}

fn best_where(trials: [Trial], fits: fn(Price) -> Bool) -> Trial? {
  claim if result is some(best) { trials.has(best) and fits(best.price) }
  claim every trial in trials {
    if fits(trial.price) { result is some(best) and not trial.beats(best) }
  }

  var best: Trial? = none
  for trial in trials {
    if fits(trial.price) and not (best is some(leader) and not trial.beats(leader)) { best = trial }
  }

  best
}

spec fn are_trials(market: Market, trials: [Trial], prices: [Price]) -> Bool {
  (every trial in trials { market.has_tried(trial) and prices.has(trial.price) })
    and every price in prices {
      any trial in trials { trial.price == price }
    }
}

fn trials(market: Market, prices: [Price]) -> List<Trial> {
  claim are_trials(market, result, prices)

  prices.map(price => market.trial(price))
}

// Once the middle price is fixed, neither of the others limits the other.
fn Markets.best_around(self, middle: Price, lows: [Trial], tops: [Trial]) -> Trio? {
  low = try best_where(lows, lower => is_step(lower, middle, @low.is_kept and @middle.is_kept))
  top = try best_where(tops, higher => is_step(middle, higher, @middle.is_kept and @top.is_kept))
  Trio { low, middle: @middle.trial(middle), top }
}

pub fn Markets.best(self) -> Prices? {
  claim if result is some(best) { @allow(best) }
  claim every prices: Prices {
    if @allow(prices) { result is some(best) and not @prefer(prices, best) }
  }

  shortlist = @shortlist()
  (lows, tops) = (trials(@low, shortlist.lows), trials(@top, shortlist.tops))
  var best: Trio? = none
  for at, middle in shortlist.middles {
    invariant if best is some(leader) { @have_tried(leader) and @allow(leader.prices()) }
    invariant every prices: Prices {
      if @allow(prices) and shortlist.has(prices) and shortlist.middles[..at].has(prices.middle) {
        best is some(leader) and not @prefer(prices, leader.prices())
      }
    }

    trio = @best_around(middle, lows, tops) else continue
    if not (best is some(leader) and not trio.beats(leader)) { best = trio }
  }

  best?.prices()
}
