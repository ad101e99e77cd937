// A search for the table that earns most, which may take several changes that only pay together.
import ./choice { bill, cheapest_that_will_do }
import ./forecast { follows, forecast, outlook, revenue }
import ./money { Money }
import ./plans { FeatureId, Tier, Verdicts }
import ./study { Study }

// The best table so far. There are 3 to the power of the number of features, so a large study may
// run out of steps, and then `is_complete` is false.
data Search { verdicts: Verdicts, earnings: Money, steps_left: Int, is_complete: Bool = true }

// The table leaves no feature undecided that the study has decided.
spec fn reopens_nothing(table: Verdicts, study: Study) -> Bool {
  every feature in study.features { table.has(feature.id) or not study.verdicts.has(feature.id) }
}

spec fn earns(study: Study, verdicts: Verdicts) -> Money {
  study.prospects.sum(each => bill(study.plans, cheapest_that_will_do(study.plans, verdicts, each)))
}

// Tries each way to decide `open`, apart from those whose forecast can't beat the best so far.
fn Search.explore(edit self, study: Study, decided: Verdicts, open: [FeatureId]) {
  proved require @earnings == earns(study, @verdicts)
  proved require every feature in study.features { decided.has(feature.id) or open.has(feature.id) }

  claim @earnings == earns(study, @verdicts) and @earnings >= old @earnings
  claim if reopens_nothing(old @verdicts, study) { reopens_nothing(@verdicts, study) }
  claim if @is_complete { old @is_complete }
  claim every table: Verdicts {
    if @is_complete and follows(table, decided) and open.all(id => table.has(id)) {
      earns(study, table) <= @earnings
    }
  }

  if @steps_left <= 0 {
    @is_complete = false
    return
  }

  @steps_left -= 1
  range = forecast(study.plans, decided, study.prospects)
  prove every table: Verdicts {
    if follows(table, decided) { earns(study, table) <= range.most }
  } by {
    prove every each in study.prospects {
      bill(study.plans, cheapest_that_will_do(study.plans, table, each))
        <= bill(study.plans, outlook(study.plans, decided, each).best)
    }
  }

  if range.most <= @earnings { return }

  id = open.first() else {
    (@verdicts, @earnings) = (decided, range.likely)
    return
  }

  @explore(study, adding(decided, id, :middle), open[1..])
  @explore(study, adding(decided, id, :low), open[1..])
  @explore(study, adding(decided, id, :top), open[1..])
}

fn adding(verdicts: Verdicts, id: FeatureId, tier: Tier) -> Verdicts {
  var more = copy verdicts
  more[id] = tier
  more
}

// Makes the best single change for as long as one helps. That gives a search that runs out of steps
// a good answer, and one that doesn't a higher bar to prune by.
fn Search.climb(edit self, study: Study) {
  proved require @earnings == earns(study, @verdicts)
  claim @earnings == earns(study, @verdicts) and @earnings >= old @earnings
  claim if reopens_nothing(old @verdicts, study) { reopens_nothing(@verdicts, study) }

  for _ in study.features {
    start = copy @verdicts
    for feature in study.features {
      for tier in Tier.all { @consider(study, adding(start, feature.id, tier)) }
    }

    if @verdicts == start { return }
  }
}

fn Search.consider(edit self, study: Study, table: Verdicts) {
  earnings = revenue(study.plans, table, study.prospects)
  if earnings > @earnings { (@verdicts, @earnings) = (table, earnings) }
}

// Takes back each change that the earnings don't depend on.
fn Search.keep_what_works(edit self, study: Study) {
  proved require @earnings == earns(study, @verdicts)
  claim @earnings == earns(study, @verdicts) and @earnings == old @earnings
  claim if reopens_nothing(old @verdicts, study) { reopens_nothing(@verdicts, study) }
  claim @is_complete == old @is_complete

  for id, tier in study.verdicts {
    restored = adding(@verdicts, id, tier)
    if revenue(study.plans, restored, study.prospects) == @earnings { @verdicts = restored }
  }
}

fn best_table(study: Study, max_steps: Int) -> Search {
  claim result.earnings == earns(study, result.verdicts)
  claim result.earnings >= earns(study, study.verdicts)
  claim reopens_nothing(result.verdicts, study)
  claim every table: Verdicts {
    if result.is_complete and study.features.all(feature => table.has(feature.id)) {
      earns(study, table) <= result.earnings
    }
  }

  // Deciding the most wanted features first narrows the forecast soonest.
  open = study.features
    .map(feature => feature.id)
    .sorted_by(id => -study.prospects.count(prospect => prospect.needs.has(id)))
  earnings = revenue(study.plans, study.verdicts, study.prospects)
  var search = Search { verdicts: study.verdicts, earnings, steps_left: max_steps }
  search.climb(study)
  search.explore(study, Map(), open)
  search.keep_what_works(study)
  search
}

// A step reads every need of every prospect, so a larger study gets fewer in the same time.
fn affordable_steps(study: Study) -> Int {
  500_000 / (1 + study.prospects.sum(prospect => 1 + prospect.needs.size))
}

pub data Change { key id: FeatureId, to: Tier }

fn Search.changes(self, study: Study) -> List<Change> {
  // Each is a real change, to the plan that the search chose, and none is missing.
  claim every change in result {
    study.features.any(feature => feature.id == change.id)
      and @verdicts.get(change.id) == change.to
      and study.verdicts.get(change.id) != change.to
  }

  claim every feature in study.features {
    if @verdicts.has(feature.id) and @verdicts.get(feature.id) != study.verdicts.get(feature.id) {
      result.any(change => change.id == feature.id)
    }
  }

  study.features.filter_map(feature => {
    to = try @verdicts.get(feature.id)
    if study.verdicts.get(feature.id) == to { none } else { Change { id: feature.id, to } }
  })
}

pub fn with_changes(study: Study, changes: [Change]) -> Study {
  claim result.plans == study.plans and identical(result.prospects, study.prospects)
  claim every feature in study.features {
    if changes.any(change => change.id == feature.id) {
      changes.any(
        change => change.id == feature.id and result.verdicts.get(feature.id) == change.to
      )
    } else {
      result.verdicts.get(feature.id) == study.verdicts.get(feature.id)
    }
  }

  var changed = copy study
  for change in changes { changed.place(change.id, change.to) }
  changed
}

proof fn only_listed_features_count(study: Study, one: Verdicts, other: Verdicts) {
  require every feature in study.features { one.get(feature.id) == other.get(feature.id) }
  claim earns(study, one) == earns(study, other)

  prove every prospect in study.prospects {
    cheapest_that_will_do(study.plans, one, prospect)
      == cheapest_that_will_do(study.plans, other, prospect)
  }
}

// What the page says of the best table, and the changes that "Use this table" makes.
pub data TableOffer { earnings: Money, gain: Money, changes: List<Change>, is_complete: Bool }

pub fn table_offer(study: Study) -> TableOffer {
  claim if with_changes(study, result.changes) returns changed {
    earns(changed, changed.verdicts) == result.earnings
  }

  claim result.gain == result.earnings - earns(study, study.verdicts) and result.gain >= 0
  claim every change in result.changes { study.verdicts.get(change.id) != change.to }
  claim every table: Verdicts {
    if result.is_complete and study.features.all(feature => table.has(feature.id)) {
      earns(study, table) <= result.earnings
    }
  }

  best = best_table(study, affordable_steps(study))
  changes = best.changes(study)
  prove every table: Verdicts {
    if every feature in study.features { table.get(feature.id) == best.verdicts.get(feature.id) } {
      earns(study, table) == best.earnings
    }
  } by {
    only_listed_features_count(study, table, best.verdicts)
  }

  TableOffer {
    earnings: best.earnings,
    gain: best.earnings - revenue(study.plans, study.verdicts, study.prospects),
    changes,
    is_complete: best.is_complete,
  }
}
