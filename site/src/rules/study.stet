// Everything that the founders have entered or decided, and each way that it can change.
import json { Json }
import ./choice { Prospect }
import ./cushion { Cushion, usual_cushion }
import ./money { Price }
import ./names { Name, is_name, is_same_name, look, looks_like, read_name }
import ./plans { FeatureId, Kept, NamedPlans, Plans, Tier, Verdicts, are_named, includes }

pub data Feature { key id: FeatureId, name: Text, summary: Text = "" }

// A prospect as people write one down, with needs by name.
pub data Interview {
  name: Name,
  company: Text = "",
  quote: Text = "",
  budget: Price,
  needs: List<Name>,
}

// A prospect who's in a study, with the names that their needs have there.
pub data Transcript { prospect: Prospect, needs: List<Text> }

pub data NameTaken {}

pub type Study {
  pub readonly plans: Plans,
  // The features that a plan adds are shown in this order.
  pub readonly features: List<Feature> = [],
  pub readonly prospects: List<Prospect> = [],
  pub readonly verdicts: Verdicts = Map(),
  // The features that were sent to the back of the queue, earliest first.
  pub readonly postponed: List<FeatureId> = [],
  pub readonly next_id: Int = 1,
  pub readonly cushion: Cushion = usual_cushion,
  pub readonly kept: Kept = Kept {},
}
  // Every need is a listed feature, so the queue gets round to it.
  // allow(slow-guard): A study has dozens of features and prospects.
  claim every prospect in @prospects {
    every need in prospect.needs { @features.any(feature => feature.id == need) }
  }
  // An id is never used twice, so a new feature can't inherit a verdict.
  claim every feature in @features { feature.id < @next_id }
  claim every prospect in @prospects { prospect.id < @next_id }
  claim every id, _ in @verdicts { id < @next_id }
  // Only a listed feature is put off, so a new one can't inherit that either.
  // allow(slow-guard): As above.
  claim every id in @postponed { @features.any(feature => feature.id == id) }
  // allow(slow-guard): As above.
  claim every i in 0..@features.size {
    every j in 0..i { @features[i].id != @features[j].id }
  }
  // allow(slow-guard): As above.
  claim every i in 0..@prospects.size {
    every j in 0..i { @prospects[i].id != @prospects[j].id }
  }
  // Everything has a name, and the name of a plan or a feature picks out just one. The interview
  // form relies on that, since it finds a need's feature by name.
  claim are_named(@plans.low, @plans.middle, @plans.top)
  claim every prospect in @prospects { is_name(prospect.name) }
  claim every feature in @features { is_name(feature.name) }
  // allow(slow-guard): As above.
  claim not @features.any(
    one => @features.any(other => one.id < other.id and is_same_name(one.name, other.name))
  )
  // allow(slow-guard): A prospect has a few needs.
  claim every prospect in @prospects {
    every i in 0..prospect.needs.size {
      every j in 0..i { prospect.needs[i] != prospect.needs[j] }
    }
  }

pub Study is Json

pub fn Study.new(plans: NamedPlans) -> Study { Study { plans } }

pub fn Study.priced_at(take self, plans: NamedPlans) -> Study {
  claim identical(result, Study { ..old self, plans })

  Study { ..self, plans }
}

pub fn Study.set_cushion(edit self, cushion: Cushion) {
  claim identical(self, Study { ..old self, cushion })

  @cushion = cushion
}

pub fn Study.set_kept(edit self, tier: Tier, is_kept: Bool) {
  claim every each: Tier {
    @kept.has(each) == if each == tier { is_kept } else { (old @kept).has(each) }
  }

  claim identical(self, Study { ..old self, kept: @kept })

  match tier {
    :low => @kept.low = is_kept
    :middle => @kept.middle = is_kept
    :top => @kept.top = is_kept
  }
}

pub fn Study.feature(self, id: FeatureId) -> read Feature? {
  @features.first_where(feature => feature.id == id)
}

// The feature that has this very name, but for its case and the spaces around it.
fn Study.feature_spelled(self, name: Str) -> read Feature? {
  @features.first_where(feature => is_same_name(feature.name, name))
}

// The feature that a need stands for when it's saved. That's the one that's spelled so, or else the
// first that looks like it. Only an older study has look-alikes, so one pass is usually enough.
pub fn Study.feature_named(self, name: Str) -> read Feature? {
  wanted = look(name)
  first = try @features.first_where(feature => look(feature.name) == wanted)
  if is_same_name(first.name, name) { return first }
  @feature_spelled(name) else first
}

// The same, for words in the needs field. A pasted need is tidied first, but these are tried as
// they stand, so that a chip that's being corrected finds its own feature, however that's spaced.
pub fn Study.feature_typed(self, typed: Str) -> read Feature? {
  @feature_spelled(typed) else @feature_named(try read_name(typed))
}

// The features that this plan has and those below it don't.
pub fn Study.added_by(self, tier: Tier) -> List<Feature> {
  claim every feature in @features {
    result.has(feature)
      == (includes(@verdicts, tier, feature.id) and every lower: Tier {
        Int(lower) >= Int(tier) or not includes(@verdicts, lower, feature.id)
      })
  }

  @features.filter(feature => @verdicts.get(feature.id) == tier)
}

// Gives a feature to a plan, where it's listed just before another feature, or else last.
pub fn Study.place(edit self, id: FeatureId, tier: Tier, before: FeatureId? = none) {
  claim if old @features.any(feature => feature.id == id) { @verdicts.get(id) == tier }
  claim every other: FeatureId {
    other == id or @verdicts.get(other) == (old @verdicts).get(other)
  }

  claim identical(@prospects, old @prospects) and is_permutation(@features, old @features)
  claim @plans == old @plans

  from = @features.find_where(feature => feature.id == id) else return
  moved = @features.remove(from)
  to = @features.find_where(feature => feature.id == before) else @features.size
  @features.insert(to, moved)
  @verdicts[id] = tier
  @postponed.retain(other => other != id)
}

pub fn Study.reopen(edit self, id: FeatureId) {
  claim is_without(@verdicts, old @verdicts, id)
  claim identical(self, Study { ..old self, verdicts: @verdicts })

  _ = @verdicts.swap_remove(id)
}

// The verdicts are as they were, except that one feature has none.
spec fn is_without(now: Verdicts, before: Verdicts, id: FeatureId) -> Bool {
  not now.has(id) and every other: FeatureId { other == id or now.get(other) == before.get(other) }
}

pub fn Study.reopen_all(edit self) {
  claim @verdicts.is_empty()
  claim identical(self, Study { ..old self, verdicts: @verdicts, postponed: [] })

  @verdicts.clear()
  @postponed.clear()
}

pub fn Study.postpone(edit self, id: FeatureId) {
  claim if @features.any(feature => feature.id == id) {
    @postponed == (old @postponed).filter(other => other != id) + [id]
  } else {
    @postponed == old @postponed
  }

  claim identical(self, Study { ..old self, postponed: @postponed })

  if @feature(id) is none { return }
  @postponed.retain(other => other != id)
  @postponed.push(id)
}

pub fn Study.add_feature(edit self, name: Name, summary: Str) {
  claim fails == (old @features).any(feature => looks_like(feature.name, name))
  claim if succeeds {
    @features.last() is some(added)
      and @features == old @features + [added]
      and added.name == name
      and added.summary == summary
      and not @verdicts.has(added.id)
      and not @postponed.has(added.id)
  } else {
    @features == old @features
  }

  claim identical(self, Study { ..old self, features: @features, next_id: @next_id })

  if @feature_named(name) is not none { fail NameTaken {} }
  _ = @list_feature(name, summary)
}

pub fn Study.revise_feature(edit self, id: FeatureId, name: Name, summary: Str) {
  // A feature can always keep its name, even beside an older study's look-alike.
  spec keeps_name = (old @features).any(own => own.id == id and is_same_name(own.name, name))
  spec is_taken = (old @features).any(other => other.id != id and looks_like(other.name, name))
  claim fails == (is_taken and not keeps_name)
  claim @features.size == old @features.size and every at, before in old @features {
    @features[at]
      == if succeeds and before.id == id { Feature { id, name, summary } } else { before }
  }

  claim identical(self, Study { ..old self, features: @features })

  is_renamed = not (@feature(id) is some(own) and is_same_name(own.name, name))
  if is_renamed and @features.any(other => other.id != id and looks_like(other.name, name)) {
    fail NameTaken {}
  }

  at = @features.find_where(feature => feature.id == id) else return
  @features[at] = Feature { id, name, summary }
}

// The feature is also taken off everyone's needs.
pub fn Study.remove_feature(edit self, id: FeatureId) {
  claim @features == (old @features).filter(feature => feature.id != id)
  claim is_without(@verdicts, old @verdicts, id)
  claim @prospects.size == old @prospects.size and every at, before in old @prospects {
    @prospects[at] == Prospect { ..before, needs: @prospects[at].needs }
      and @prospects[at].needs == before.needs.filter(need => need != id)
  }

  claim @plans == old @plans

  for edit prospect in @prospects { prospect.needs.retain(need => need != id) }
  @features.retain(feature => feature.id != id)
  @postponed.retain(other => other != id)
  _ = @verdicts.swap_remove(id)
}

// Adds a prospect, or rewrites the one who has this id. A need that's new joins the queue.
pub fn Study.record(edit self, interview: Interview, replacing: Int? = none) {
  // Nobody else's interview changes, and no verdict.
  claim every other in old @prospects { other.id == replacing or @prospects.has(other) }
  claim @prospects.size
    == old @prospects.size
      + if (old @prospects).any(other => other.id == replacing) { 0 } else { 1 }
  claim identical(@verdicts, old @verdicts)
  claim @plans == old @plans and every feature in old @features { @features.has(feature) }

  // A need is only listed as a new feature if none looks like it.
  claim adds_no_look_alike(@features, old @features)
  claim every feature in @features {
    (old @features).has(feature) or interview.needs.any(name => name == feature.name)
  }

  // The prospect is kept with those notes and that budget, and with just the needs that were
  // written down.
  claim every at, before in old @prospects {
    if before.id == replacing { is_kept_as(@prospects[at], interview, @features) }
  }

  claim if not (old @prospects).any(other => other.id == replacing) {
    @prospects.last() is some(added)
      and @prospects == old @prospects + [added]
      and is_kept_as(added, interview, @features)
  }

  needs = @ids_for(interview.needs)
  Interview { name, company, quote, budget, .. } = interview
  if @prospects.find_where(prospect => prospect.id == replacing) is some(at) {
    @prospects[at] = Prospect { id: @prospects[at].id, name, company, quote, budget, needs }
  } else {
    @prospects.push(Prospect { id: @next_id, name, company, quote, budget, needs })
    @next_id += 1
  }
}

spec fn is_kept_as(saved: Prospect, interview: Interview, features: [Feature]) -> Bool {
  saved.name == interview.name
    and saved.company == interview.company
    and saved.quote == interview.quote
    and saved.budget == interview.budget
    and stand_for(saved.needs, interview.needs, features)
}

pub fn Study.remove_prospect(edit self, id: Int) {
  claim @prospects == (old @prospects).filter(prospect => prospect.id != id)
  claim identical(self, Study { ..old self, prospects: @prospects })

  @prospects.retain(prospect => prospect.id != id)
}

pub fn Study.needs_of(self, prospect: Prospect) -> List<Feature> {
  prospect.needs.filter_map(need => @feature(need))
}

pub fn Study.transcript(self, prospect: Prospect) -> Transcript {
  Transcript { prospect, needs: @needs_of(prospect).map(need => need.name) }
}

pub fn Study.has_transcript(self, transcript: Transcript) -> Bool {
  @prospects.has(transcript.prospect) and @transcript(transcript.prospect) == transcript
}

spec fn adds_no_look_alike(now: [Feature], before: [Feature]) -> Bool {
  every feature in now {
    before.has(feature) or every other in now {
      other.id == feature.id or not looks_like(other.name, feature.name)
    }
  }
}

pub spec fn looks_called(id: FeatureId, name: Str, features: [Feature]) -> Bool {
  any feature in features { feature.id == id and looks_like(feature.name, name) }
}

// A name stands for the feature that has it, and only if there's none for one that looks like it.
spec fn is_called(id: FeatureId, name: Str, features: [Feature]) -> Bool {
  looks_called(id, name, features)
    and every feature in features { feature.id == id or not is_same_name(feature.name, name) }
}

// Each name has its feature among the ids, and each id is there for one of the names.
spec fn stand_for(ids: [FeatureId], names: [Name], features: [Feature]) -> Bool {
  (every name in names {
    any id in ids { is_called(id, name, features) }
  })
    and every id in ids {
      any name in names { is_called(id, name, features) }
    }
}

fn Study.ids_for(edit self, names: [Name]) -> List<FeatureId> {
  claim stand_for(result, names, @features)
  claim adds_no_look_alike(@features, old @features)
  claim every feature in @features {
    (old @features).has(feature) or names.any(name => name == feature.name)
  }

  claim every feature in old @features { @features.has(feature) }
  claim every id in result { @features.any(feature => feature.id == id) }
  claim every i in 0..result.size {
    every j in 0..i { result[i] != result[j] }
  }

  claim identical(@prospects, old @prospects)
    and identical(@verdicts, old @verdicts)
    and @plans == old @plans

  var ids = List<FeatureId>()
  for at, name in names {
    invariant stand_for(ids, names[..at], @features)

    id = @feature_named(name)?.id else @list_feature(name, "")
    prove is_called(id, name, @features)
    prove stand_for(ids, names[..at], @features)
    if not ids.has(id) { ids.push(id) }
  }

  ids
}

fn Study.list_feature(edit self, name: Name, summary: Str) -> FeatureId {
  proved require every feature in @features { not is_same_name(feature.name, name) }
  proved require every feature in @features { not looks_like(feature.name, name) }

  id = @next_id
  @features.push(Feature { id, name, summary })
  @next_id += 1
  id
}
