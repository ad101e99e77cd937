// A search for the table that earns most, which may take several changes that only pay together.
import ./forecast { follows, forecast, forecast_holds, revenue }
import ./money { Money }
import ./plans { FeatureId, Tier, Verdicts }
import ./study { Study }

// The best table so far. There are 3 to the power of the number of features, so a large study may
// run out of steps, and then `is_complete` is false.
pub data Search { verdicts: Verdicts, earnings: Money, steps_left: Int, is_complete: Bool = true }

spec fn earns(study: Study, verdicts: Verdicts) -> Money {
  revenue(study.plans, verdicts, study.prospects)
}

// Tries each way to decide `open`, apart from those whose forecast can't beat the best so far.
fn Search.explore(edit self, study: Study, decided: Verdicts, open: [FeatureId]) {
  proved require @earnings == earns(study, @verdicts)
  proved require every prospect in study.prospects {
    every need in prospect.needs { decided.has(need) or open.has(need) }
  }

  claim @earnings == earns(study, @verdicts) and @earnings >= old @earnings
  claim if @is_complete { old @is_complete }
  claim every table: Verdicts {
    if @is_complete and follows(table, decided) and open.all(id => table.has(id)) {
      earns(study, table) <= @earnings
    }
  }

  if @steps_left <= 0 {
    @is_complete = false
    return
  }

  @steps_left -= 1
  range = forecast(study.plans, decided, study.prospects)
  prove every table: Verdicts {
    if follows(table, decided) { earns(study, table) <= range.most }
  } by {
    if follows(table, decided) { forecast_holds(study.plans, decided, study.prospects, table) }
  }

  if range.most <= @earnings { return }

  id = open.first() else {
    (@verdicts, @earnings) = (decided, range.likely)
    return
  }

  @explore(study, adding(decided, id, :middle), open[1..])
  @explore(study, adding(decided, id, :low), open[1..])
  @explore(study, adding(decided, id, :top), open[1..])
}

fn adding(verdicts: Verdicts, id: FeatureId, tier: Tier) -> Verdicts {
  var more = copy verdicts
  more[id] = tier
  more
}

// Makes the best single change for as long as one helps. That gives a search that runs out of steps
// a good answer, and one that doesn't a higher bar to prune by.
fn Search.climb(edit self, study: Study) {
  proved require @earnings == earns(study, @verdicts)
  claim @earnings == earns(study, @verdicts) and @earnings >= old @earnings

  for _ in study.features {
    start = copy @verdicts
    for feature in study.features {
      for tier in Tier.all { @consider(study, adding(start, feature.id, tier)) }
    }

    if @verdicts == start { return }
  }
}

fn Search.consider(edit self, study: Study, table: Verdicts) {
  earnings = revenue(study.plans, table, study.prospects)
  if earnings > @earnings { (@verdicts, @earnings) = (table, earnings) }
}

// Takes back each change that the earnings don't depend on.
fn Search.keep_what_works(edit self, study: Study) {
  proved require @earnings == earns(study, @verdicts)
  claim @earnings == earns(study, @verdicts) and @earnings == old @earnings
  claim @is_complete == old @is_complete

  for id, tier in study.verdicts {
    restored = adding(@verdicts, id, tier)
    if revenue(study.plans, restored, study.prospects) == @earnings { @verdicts = restored }
  }
}

pub fn best_table(study: Study, max_steps: Int) -> Search {
  claim result.earnings == earns(study, result.verdicts)
  claim result.earnings >= earns(study, study.verdicts)
  claim every table: Verdicts {
    if result.is_complete and study.features.all(feature => table.has(feature.id)) {
      earns(study, table) <= result.earnings
    }
  }

  // Deciding the most wanted features first narrows the forecast soonest.
  open = study.features
    .map(feature => feature.id)
    .sorted_by(id => -study.prospects.count(prospect => prospect.needs.has(id)))
  earnings = revenue(study.plans, study.verdicts, study.prospects)
  var search = Search { verdicts: study.verdicts, earnings, steps_left: max_steps }
  search.climb(study)
  search.explore(study, Map(), open)
  search.keep_what_works(study)
  search
}

// A step reads every need of every prospect, so a larger study gets fewer in the same time.
pub fn affordable_steps(study: Study) -> Int {
  500_000 / (1 + study.prospects.sum(prospect => 1 + prospect.needs.size))
}

pub data Change { key id: FeatureId, to: Tier }

pub fn Search.changes(self, study: Study) -> List<Change> {
  study.features.filter_map(feature => {
    to = try @verdicts.get(feature.id)
    if study.verdicts.get(feature.id) == to { none } else { Change { id: feature.id, to } }
  })
}

pub fn with_changes(study: Study, changes: [Change]) -> Study {
  var changed = copy study
  for change in changes { changed.place(change.id, change.to) }
  changed
}
