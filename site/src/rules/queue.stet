// The order in which undecided features are dealt.
import ./choice { Prospect }
import ./money { Price }
import ./plans { FeatureId }
import ./study { Feature, Study }

// How many more prospects fall on one side of a line than on the other.
spec fn imbalance(prospects: [Prospect], line: Price) -> Int {
  above = prospects.count(prospect => prospect.budget >= line)
  below = prospects.count(prospect => prospect.budget < line)
  max(above - below, below - above)
}

// The least that a big spender would pay. It's the budget that comes closest to cutting the
// prospects in half, so equal budgets stay together, and one huge budget doesn't drag it up.
pub fn big_spender_line(prospects: [Prospect]) -> Price {
  claim prospects.is_empty() or any prospect in prospects { prospect.budget == result }
  claim every line: Price { imbalance(prospects, result) <= imbalance(prospects, line) }

  // Whoever is exactly in the middle counts as big.
  claim every prospect in prospects {
    if prospect.budget < result {
      imbalance(prospects, result) < imbalance(prospects, prospect.budget)
    }
  }

  budgets = prospects.map(prospect => prospect.budget).sorted()
  prove every line: Price {
    imbalance(prospects, line) == (2 * budgets.count(budget => budget >= line) - budgets.size).abs()
  } by {
    imbalance_from_budgets(prospects, budgets, line)
  }

  prove every line: Price {
    prospects.is_empty() or any prospect in prospects {
      imbalance(prospects, prospect.budget) == imbalance(prospects, line)
    }
  } by {
    some_budget_cuts_as_evenly(prospects, line)
  }

  budgets.min_by(line => (2 * budgets.count(budget => budget >= line) - budgets.size).abs()) else 0
}

proof fn imbalance_from_budgets(prospects: [Prospect], budgets: [Price], line: Price) {
  require is_permutation(budgets, prospects.map(prospect => prospect.budget))
  claim imbalance(prospects, line)
    == (2 * budgets.count(budget => budget >= line) - budgets.size).abs()
}

// Only budgets need trying, since a line cuts as the next budget up from it does.
proof fn some_budget_cuts_as_evenly(prospects: [Prospect], line: Price) {
  claim prospects.is_empty() or any prospect in prospects {
    imbalance(prospects, prospect.budget) == imbalance(prospects, line)
  }

  if prospects.filter(each => each.budget >= line).min_by(each => each.budget) is some(next) {
    count_same(prospects, each => each.budget >= line, each => each.budget >= next.budget)
  } else if prospects.min_by(each => each.budget) is some(lowest) {
    // Everyone is below the line, which is as uneven as everyone being above it.
    prove imbalance(prospects, lowest.budget) == imbalance(prospects, line)
  }
}

pub data Share { needing: Size, of: Size }

// How many of the big and the small spenders need one feature.
pub data Demand { big: Share, small: Share }

spec fn big_needers(prospects: [Prospect], line: Price, id: FeatureId) -> Int {
  prospects.count(each => each.budget >= line and each.needs.has(id))
}

spec fn small_needers(prospects: [Prospect], line: Price, id: FeatureId) -> Int {
  prospects.count(each => each.budget < line and each.needs.has(id))
}

// The gap between the shares of each half that need a feature, in either direction. The shares are
// put over one denominator, which is the same for every feature, so it's left out.
spec fn gap(prospects: [Prospect], line: Price, id: FeatureId) -> Int {
  of_big = big_needers(prospects, line, id) * prospects.count(each => each.budget < line)
  of_small = small_needers(prospects, line, id) * prospects.count(each => each.budget >= line)
  max(of_big - of_small, of_small - of_big)
}

// The order that README.md gives for features that weren't put off.
spec fn may_precede(
  prospects: [Prospect],
  line: Price,
  first: FeatureId,
  second: FeatureId,
) -> Bool {
  if gap(prospects, line, first) == gap(prospects, line, second) {
    big_needers(prospects, line, first) >= big_needers(prospects, line, second)
  } else {
    gap(prospects, line, first) > gap(prospects, line, second)
  }
}

pub fn demand(prospects: [Prospect], line: Price, id: FeatureId) -> Demand {
  claim result.big.of == prospects.count(each => each.budget >= line)
  claim result.small.of == prospects.count(each => each.budget < line)
  claim result.big.needing == big_needers(prospects, line, id)
  claim result.small.needing == small_needers(prospects, line, id)

  big = prospects.filter(prospect => prospect.budget >= line)
  small = prospects.filter(prospect => prospect.budget < line)
  Demand { big: share(big, id), small: share(small, id) }
}

fn share(group: [Prospect], id: FeatureId) -> Share {
  Share { needing: group.count(prospect => prospect.needs.has(id)), of: group.size }
}

// The big spenders' share less the small ones', multiplied by the size of each half to keep it
// whole.
pub fn Demand.lean(self) -> Int {
  Int(@big.needing) * @small.of - Int(@small.needing) * @big.of
}

pub fn Demand.separation(self) -> Int { @lean().abs() }

pub data Card { feature: Feature, demand: Demand }

pub fn queue(study: Study) -> List<Card> {
  // It holds every undecided feature once, and nothing else.
  claim is_permutation(
    result.map(card => card.feature),
    study.features.filter(feature => not study.verdicts.has(feature.id)),
  )
  claim every card in result {
    card.demand == demand(study.prospects, big_spender_line(study.prospects), card.feature.id)
  }

  // Only a feature that was put off can come after one that separates less well.
  claim every later in 0..result.size {
    study.postponed.has(result[later].feature.id) or every earlier in 0..later {
      result[earlier].demand.separation() >= result[later].demand.separation()
    }
  }

  // The same, measured from the interviews and not by the cards, and with ties broken.
  claim every later in 0..result.size {
    study.postponed.has(result[later].feature.id) or every earlier in 0..later {
      may_precede(
        study.prospects,
        big_spender_line(study.prospects),
        result[earlier].feature.id,
        result[later].feature.id,
      )
    }
  }

  // Those that were put off come last, in the order that they were put off.
  claim every later in 0..result.size {
    every earlier in 0..later {
      if study.postponed.find(result[earlier].feature.id) is some(turn) {
        study.postponed.find(result[later].feature.id) is some(later_turn) and turn <= later_turn
      }
    }
  }

  line = big_spender_line(study.prospects)
  undecided = study.features.filter(feature => not study.verdicts.has(feature.id))
  var cards =
    undecided.map(feature => Card { feature, demand: demand(study.prospects, line, feature.id) })
  cards.sort_by(card => dealing_key(study, card))
  cards
}

// Of two features that separate equally well, the one that more big spenders need goes first.
fn dealing_key(study: Study, card: Card) -> (Int, Int, Int, Int) {
  put_off = study.postponed.find(card.feature.id) else -1
  (put_off, -card.demand.separation(), -card.demand.big.needing, card.feature.id)
}

pub proof fn an_empty_queue_leaves_nothing_undecided(study: Study) {
  require queue(study).is_empty()
  claim study.prospects.all(prospect => prospect.is_decided(study.verdicts))
}
