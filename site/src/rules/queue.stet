// The order in which undecided features are dealt.
import ./choice { Prospect }
import ./money { Price }
import ./plans { FeatureId }
import ./study { Feature, Study }

// The least that a big spender would pay. It's the budget that comes closest to cutting the
// prospects in half, so equal budgets stay together, and one huge budget doesn't drag it up.
pub fn big_spender_line(prospects: [Prospect]) -> Price {
  budgets = prospects.map(prospect => prospect.budget).sorted()
  budgets.min_by(line => (2 * budgets.count(budget => budget >= line) - budgets.size).abs()) else 0
}

pub data Share { needing: Size, of: Size }

// How many of the big and the small spenders need one feature.
pub data Demand { big: Share, small: Share }

pub fn demand(prospects: [Prospect], line: Price, id: FeatureId) -> Demand {
  big = prospects.filter(prospect => prospect.budget >= line)
  small = prospects.filter(prospect => prospect.budget < line)
  Demand { big: share(big, id), small: share(small, id) }
}

fn share(group: [Prospect], id: FeatureId) -> Share {
  Share { needing: group.count(prospect => prospect.needs.has(id)), of: group.size }
}

// The big spenders' share less the small ones', multiplied by `full_lean` to keep it whole.
pub fn Demand.lean(self) -> Int {
  Int(@big.needing) * @small.of - Int(@small.needing) * @big.of
}

// The lean of a feature that every big spender needs, and no small one.
pub fn Demand.full_lean(self) -> Int { Int(@big.of) * @small.of }

pub fn Demand.separation(self) -> Int { @lean().abs() }

pub data Card { feature: Feature, demand: Demand }

pub fn queue(study: Study) -> List<Card> {
  // It holds every undecided feature once, and nothing else.
  claim is_permutation(
    result.map(card => card.feature),
    study.features.filter(feature => not study.verdicts.has(feature.id)),
  )
  claim every card in result {
    card.demand == demand(study.prospects, big_spender_line(study.prospects), card.feature.id)
  }

  // Only a feature that was put off can come after one that separates less well.
  claim every later in 0..result.size {
    study.postponed.has(result[later].feature.id) or every earlier in 0..later {
      result[earlier].demand.separation() >= result[later].demand.separation()
    }
  }

  line = big_spender_line(study.prospects)
  undecided = study.features.filter(feature => not study.verdicts.has(feature.id))
  var cards =
    undecided.map(feature => Card { feature, demand: demand(study.prospects, line, feature.id) })
  cards.sort_by(card => dealing_key(study, card))
  cards
}

// Of two features that separate equally well, the one that more big spenders need goes first.
fn dealing_key(study: Study, card: Card) -> (Int, Int, Int, Int) {
  put_off = study.postponed.find(card.feature.id) else -1
  (put_off, -card.demand.separation(), -card.demand.big.needing, card.feature.id)
}

pub proof fn an_empty_queue_leaves_nothing_undecided(study: Study) {
  require queue(study).is_empty()
  claim study.prospects.all(prospect => prospect.is_decided(study.verdicts))
}
