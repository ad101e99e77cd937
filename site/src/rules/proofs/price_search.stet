// Why the best prices are always on the shortlist.
part of price_search

spec fn stays_below(market: Market, stops: [Price], above: [Price]) -> Bool {
  market.is_kept or every higher in above { stops.has(step_below(higher)) }
}

// When a price goes up to a stop, the one below can go up to its next stop too.
proof fn room_below(
  market: Market,
  stops: [Price],
  price: Price,
  above: [Price],
  higher: Price,
  are_both_kept: Bool,
) {
  require market.has_stops(stops), stays_below(market, stops, above), market.allows(price)
  require above.has(higher), is_step(price, higher, are_both_kept)
  require market.is_kept or not are_both_kept

  spec raised = next_stop(stops, price)
  claim stops.has(raised) and market.allows(raised) and is_step(raised, higher, are_both_kept)
}

// The price that's nearest today's, from today's up, among those that are a step over `lower`.
spec fn settled(market: Market, lower: Price) -> Price {
  if is_step(lower, market.today, false) { market.today } else { step_above(lower) else 1_000_000 }
}

proof fn settling(
  market: Market,
  list: [Price],
  stops: [Price],
  below: [Price],
  lower: Price,
  price: Price,
) {
  require market.has_stops(stops), has_pushed_up(market, list, stops, below), below.has(lower)
  require market.allows(price), is_step(lower, price, false)
  require market.buyers(price) == 0, price > market.today

  spec nearest = settled(market, lower)
  claim list.has(nearest) and market.allows(nearest) and is_step(lower, nearest, false)
  claim nearest == price or (nearest < price and market.prefers(nearest, price))
}

proof fn is_matched_by(markets: Markets, shortlist: Shortlist, prices: Prices, listed: Prices) {
  require shortlist.has(listed), markets.allow(listed), not markets.prefer(prices, listed)
  claim markets.is_matched(shortlist, prices)
}

// Take the first price that isn't on the shortlist. One that is does better, and raising those
// above it to their next stops makes room for that and loses nobody.
proof fn nothing_is_missed(
  markets: Markets,
  shortlist: Shortlist,
  middle_stops: [Price],
  top_stops: [Price],
  prices: Prices,
) {
  require markets.top.has_stops(top_stops), markets.top.is_kept or top_stops.has(1_000_000)
  require markets.middle.has_stops(middle_stops), markets.low.has_stops(shortlist.lows)
  require stays_below(markets.middle, middle_stops, top_stops)
  require stays_below(markets.low, shortlist.lows, middle_stops)
  require has_pushed_up(markets.middle, shortlist.middles, middle_stops, shortlist.lows)
  require has_pushed_up(markets.top, shortlist.tops, top_stops, shortlist.middles)
  require markets.allow(prices)
  claim markets.is_matched(shortlist, prices)

  Markets { low, middle, top } = markets
  Shortlist { lows, middles, tops } = shortlist
  raised = Prices {
    low: next_stop(lows, prices.low),
    middle: next_stop(middle_stops, prices.middle),
    top: next_stop(top_stops, prices.top),
  }

  room_below(
    middle,
    middle_stops,
    prices.middle,
    top_stops,
    raised.top,
    middle.is_kept and top.is_kept,
  )

  // The middle price, once raised, makes room for the lowest in turn.
  room_below(low, lows, prices.low, middle_stops, raised.middle, low.is_kept and middle.is_kept)
  prove shortlist.has(raised) and markets.allow(raised)
  low.raising_loses_nobody(lows, prices.low)
  middle.raising_loses_nobody(middle_stops, prices.middle)
  top.raising_loses_nobody(top_stops, prices.top)

  if raised.low != prices.low {
    if low.prefers(raised.low, prices.low) {
      is_matched_by(markets, shortlist, prices, raised)
    } else {
      is_matched_by(markets, shortlist, prices, Prices { ..raised, low: low.today })
    }
  } else if middle.prefers(raised.middle, prices.middle) {
    // The middle plan has customers, or is under today's price.
    is_matched_by(markets, shortlist, prices, raised)
  } else if not middles.has(prices.middle) {
    // It has no customers, so it comes down toward today's price.
    settling(middle, middles, middle_stops, lows, prices.low, prices.middle)
    is_matched_by(markets, shortlist, prices, Prices {
      ..raised,
      middle: settled(middle, prices.low),
    })
  } else if raised.top == prices.top or top.prefers(raised.top, prices.top) {
    is_matched_by(markets, shortlist, prices, Prices { ..prices, top: raised.top })
  } else {
    settling(top, tops, top_stops, middles, prices.middle, prices.top)
    is_matched_by(markets, shortlist, prices, Prices { ..prices, top: settled(top, prices.middle) })
  }
}
