import ./forecast { revenue }
import ./helpers { Sketch, SmallId, study_from }

test "a plan's takings add up to the revenue, and are only given once they are sure" (
  sketches: List<Sketch>,
  made: List<(SmallId, Tier)>,
) {
  var study = study_from(sketches)
  ids = study.features.map(feature => feature.id)
  for (at, tier) in made { study.place(ids[at], tier) }
  shown = Tier.all.map(tier => takings(study, tier))
  for tier in Tier.all {
    var finished = copy study
    for id in ids {
      if not study.verdicts.has(id) { finished.place(id, tier) }
    }

    in_the_end = Tier.all.map(each => takings(finished, each))
    expect shown == [none, none, none] or shown == in_the_end
    expect in_the_end.sum(amount => amount else panic("it's all decided"))
      == revenue(finished.plans, finished.verdicts, finished.prospects)
  }
}
