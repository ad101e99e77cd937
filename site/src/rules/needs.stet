// What the interview form's needs field holds, and what each thing that's done there makes of it.
import text_search
import ./dividing { divided, is_digit_at }
import ./names { Name, is_same_name, look, looks_like, read_name, tidied }
import ./plans { FeatureId }
import ./study { Feature, Study }

// `feature` is the one that had this name when the need was entered, if any did.
pub data Need { name: Name, feature: FeatureId? = none }

pub fn need_for(feature: Feature) -> Need { Need { name: feature.name, feature: feature.id } }

pub fn Need.is_new(self, study: Study) -> Bool {
  @feature is none and study.feature_named(@name) is none
}

// The need has those words for its name, but for their case and spacing.
spec fn is_named_by(need: Need, words: Str) -> Bool {
  is_same_name(need.name, words) or need.name == words or looks_like(need.name, tidied(words))
}

spec fn is_written_in(need: Need, typed: Str) -> Bool {
  is_named_by(need, typed) or any part in divided(typed, :field) { is_named_by(need, part) }
}

// The feature of that name, or else a new one. It's none if nothing but spaces was typed.
fn need_named(study: Study, typed: Str) -> Need? {
  claim if result is some(need) { is_named_by(need, typed) }

  if study.feature_typed(typed) is some(feature) { return need_for(feature) }
  Need { name: try read_name(typed) }
}

fn read_typed(study: Study, typed: Str) -> List<Need> {
  // A feature's name gives that feature and no other, whatever else is listed.
  claim every feature in study.features {
    if is_same_name(feature.name, typed) {
      result == [Need { name: feature.name, feature: feature.id }]
    }
  }

  claim every need in result { is_written_in(need, typed) }

  if study.feature_typed(typed) is some(feature) { return [need_for(feature)] }
  divided(typed, :field).filter_map(part => need_named(study, part))
}

// A comma or a semicolon ends a need at once, unless it may turn out to be in a number or a name.
fn is_ended(study: Study, typed: Str) -> Bool {
  if typed.is_empty() { return true }
  if divided(typed, :field).last() != "" { return false }
  if typed.ends_with(",") and is_digit_at(typed, typed.size - 2) { return false }
  start = look(typed)
  not study.features.any(feature => look(feature.name).starts_with(start))
}

fn needs_containing(study: Study, words: Str) -> List<Need> {
  study.features
    .filter(feature => text_search.contains(tidied(feature.name), tidied(words)))
    .map(need_for)
}

pub type NeedsDraft {
  entered: List<Need>,
  pub readonly typed: Text = "",
  // The needs that the words stood for when they were typed.
  pending: List<Need> = [],
  // An entered need that's back in the field. What's pending will take its place.
  pub readonly corrected: Need? = none,
}

spec fn NeedsDraft.holds(self, need: Need) -> Bool { @entered.has(need) or @pending.has(need) }

// Each need that the draft holds now, it held before.
spec fn gains_nothing(now: NeedsDraft, before: NeedsDraft) -> Bool {
  every need in now.entered + now.pending { before.holds(need) }
}

pub fn NeedsDraft.new(needs: [Feature]) -> NeedsDraft {
  NeedsDraft { entered: needs.map(need_for) }
}

pub fn NeedsDraft.chips(self) -> List<Need> { @entered.filter(need => need != @corrected) }

// What Save takes, which includes words that are still in the field.
pub fn NeedsDraft.needs(self) -> List<Need> {
  claim every need in result { @holds(need) }
  claim has_each_name(result, @pending)
    and has_each_name(result, @entered.filter(need => need != @corrected))

  at = @entered.find_where(need => need == @corrected) else @entered.size
  chips = @chips()
  without_repeats(chips[..at] + @pending + chips[at..])
}

fn without_repeats(needs: [Need]) -> List<Need> {
  claim every need in result { needs.has(need) }
  claim has_each_name(result, needs)

  var kept = List<Need>()
  for need in needs {
    if not kept.any(other => is_same_name(other.name, need.name)) { kept.push(need) }
  }

  kept
}

spec fn has_each_name(kept: [Need], needs: [Need]) -> Bool {
  every need in needs {
    kept.has(need) or any other in kept { is_same_name(other.name, need.name) }
  }
}

pub fn NeedsDraft.set_typed(edit self, study: Study, typed: Str) {
  claim every need in @entered + @pending { (old @entered).has(need) or is_written_in(need, typed) }

  claim every feature in study.features {
    if is_same_name(feature.name, typed) {
      has_each_name(@entered + @pending, [Need { name: feature.name, feature: feature.id }])
    }
  }

  @typed = typed
  @pending = read_typed(study, typed)
  if is_ended(study, typed) { @enter() }
}

pub fn NeedsDraft.enter(edit self) {
  claim gains_nothing(self, old self) and has_each_name(@entered, old @pending)

  needs = @needs()
  self = NeedsDraft { entered: needs }
}

// All that's typed is one need if it's part of a feature's name. The last need is the unfinished
// one.
fn NeedsDraft.parts(self, study: Study) -> List<Text> {
  if needs_containing(study, @typed).is_empty() { divided(@typed, :field) } else { [@typed] }
}

pub fn NeedsDraft.suggestions(self, study: Study) -> List<Need> {
  parts = @parts(study)
  chips = @chips()
  needs_containing(study, parts[parts.size - 1])
    .filter(need => not chips.any(chip => is_same_name(chip.name, need.name)))
}

// The suggestion takes the place of the words that found it.
pub fn NeedsDraft.pick(edit self, study: Study, need: Need) {
  claim every other in @entered + @pending {
    other == need or (old @entered).has(other) or is_written_in(other, old @typed)
  }

  parts = @parts(study)
  @pending = parts[..parts.size - 1].filter_map(part => need_named(study, part)) + [need]
  @enter()
}

pub fn NeedsDraft.remove(edit self, need: Need) {
  claim gains_nothing(self, old self) and not @holds(need)

  @enter()
  @entered.retain(other => other != need)
}

pub fn NeedsDraft.correct(edit self, need: Need) {
  claim if (old self).holds(need) { gains_nothing(self, old self) }

  @enter()
  self = NeedsDraft { entered: @entered, typed: need.name, pending: [need], corrected: need }
}

pub fn NeedsDraft.put_back(edit self) {
  claim gains_nothing(self, old self)

  self = NeedsDraft { entered: @entered }
}
