// The search for the best three prices, which only has to try a few for each prospect.
import ./market { Market, Trial, is_step, step_above, step_below }
import ./money { Price }

pub data Markets { low: Market, middle: Market, top: Market }

pub data Trio { low: Trial, middle: Trial, top: Trial }

fn Trio.beats(self, other: Trio) -> Bool {
  revenue = @low.revenue + @middle.revenue + @top.revenue
  other_revenue = other.low.revenue + other.middle.revenue + other.top.revenue
  if revenue != other_revenue { return revenue > other_revenue }
  customers = @low.customers + @middle.customers + @top.customers
  other_customers = other.low.customers + other.middle.customers + other.top.customers
  if customers != other_customers { return customers > other_customers }
  (@low.distance, @low.price, @middle.distance, @middle.price, @top.distance, @top.price)
    < (
      other.low.distance,
      other.low.price,
      other.middle.distance,
      other.middle.price,
      other.top.distance,
      other.top.price,
    )
}

data Shortlist { lows: List<Price>, middles: List<Price>, tops: List<Price> }

// A price that has customers is best raised to its next stop. One that has none is best as near to
// today's as it can get, which is a stop too, unless the plan below pushes it higher.
fn Markets.shortlist(self) -> Shortlist {
  top_stops = @top.stops([1_000_000])
  middle_stops = @middle.stops(top_stops.map(step_below))
  lows = @low.stops(middle_stops.map(step_below))
  middles = middle_stops + pushed_up(@middle, lows)
  Shortlist { lows, middles, tops: top_stops + pushed_up(@top, middles) }
}

fn pushed_up(market: Market, below: [Price]) -> List<Price> {
  if market.is_kept { [] } else { below.filter_map(step_above) }
}

fn best_where(trials: [Trial], fits: fn(Price) -> Bool) -> Trial? {
  var best: Trial? = none
  for trial in trials {
    if fits(trial.price) and not (best is some(leader) and not trial.beats(leader)) { best = trial }
  }

  best
}

// This is none if no prices are allowed.
pub fn Markets.best(self) -> Trio? {
  shortlist = @shortlist()
  lows = shortlist.lows.map(price => @low.trial(price))
  tops = shortlist.tops.map(price => @top.trial(price))

  // Once the middle price is fixed, neither of the others limits the other.
  var best: Trio? = none
  for price in shortlist.middles {
    low = best_where(lows, lower => is_step(lower, price, @low.is_kept and @middle.is_kept))
      else continue
    top = best_where(tops, higher => is_step(price, higher, @middle.is_kept and @top.is_kept))
      else continue
    trio = Trio { low, middle: @middle.trial(price), top }
    if not (best is some(leader) and not trio.beats(leader)) { best = trio }
  }

  best
}
