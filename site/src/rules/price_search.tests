import random

fn market(today: Price, budgets: List<Price>) -> Market {
  Market { today, is_kept: false, budgets }
}

fn kept(today: Price) -> Market { Market { today, is_kept: true, budgets: [] } }

fn found(low: Market, middle: Market, top: Market) -> List<Price> {
  best = Markets { low, middle, top }.best() else return []
  [best.low, best.middle, best.top]
}

test "a price that has customers pushes the plans above it, as far as the limit" {
  expect found(market(29, [400]), market(79, []), market(199, [])) == [400, 500, 625]
  expect found(market(29, [1_000_000]), market(79, []), market(199, []))
    == [640_000, 800_000, 1_000_000]
}

test "a plan above a free one costs at least a dollar, or today's cents" {
  expect found(market(5, []), market(6, []), market(7, [2])) == [0, 1, 2]
  expect found(market(5, []), market(6, []), market(7, [1.99])) == [5, 7, 9]
  expect found(market(0, []), market(0.5, []), market(7, [1.99])) == [0, 0.5, 1]
}

test "only two neighbors that are both kept are excused the quarter" {
  expect found(kept(90), kept(91), market(92, [])) == [90, 91, 114]
  expect found(kept(29), market(35, []), kept(40)) == []
  expect found(kept(0), kept(900_000), market(950_000, [])) == []
}

// The model tries every allowed price up to this many dollars, and shares no code with the search.
// No drawn amount is over $10, so nothing is gained above two quarters more than that.
const model_dollars = 18

fn every_price(market: Market) -> List<Int> {
  dollars = List.filled_by(model_dollars + 1, n => n * 100)
  if market.is_kept { [market.today.units] } else { dollars + [market.today.units] }
}

fn best_by_trying_all(markets: [Market]) -> List<Int> {
  var best_rank = List<Int>(), best = List<Int>()
  for low in every_price(markets[0]) {
    for middle in every_price(markets[1]) {
      for top in every_price(markets[2]) {
        cents: List<Int> = [low, middle, top]
        is_allowed = [0, 1].all(at => {
          rise = cents[at + 1] - cents[at]
          rise > 0 and (rise * 4 >= cents[at] or (markets[at].is_kept and markets[at + 1].is_kept))
        })

        if not is_allowed { continue }

        var rank: List<Int> = [0, 0]
        for at, price in cents {
          for budget in markets[at].budgets {
            if budget.units >= price { (rank[0], rank[1]) = (rank[0] + price, rank[1] + 1) }
          }

          rank.extend([-(price - markets[at].today.units).abs(), -price])
        }

        if best.is_empty() or rank > best_rank { (best_rank, best) = (rank, cents) }
      }
    }
  }

  best
}

// Amounts are in half dollars, or a cent to either side, so ties and near misses are common.
fn drawn_amount(edit dice: random.Rng) -> Price {
  Price.units(max(0, dice.below(20) * 50 + [0, 0, 0, 1, -1][dice.below(5)]))
}

test "the search finds what trying every allowed price does, ties and all" {
  set_time_limit(120s)
  var dice = random.new(1)
  for _ in 0..5000 {
    todays = List.filled_by(3, _ => drawn_amount(edit dice)).sorted()
    markets = todays.map(today => Market {
      today,
      is_kept: dice.below(4) == 0,
      budgets: List.filled_by(dice.below(4), _ => drawn_amount(edit dice)),
    })

    expect found(markets[0], markets[1], markets[2]).map(price => price.units)
      == best_by_trying_all(markets)
  }
}
