// What the interview form's needs field holds, and what each thing that's done there makes of it.
import text_search
import ./dividing { divided, is_digit_at }
import ./names { Name, is_same_name, look, read_name, tidied }
import ./plans { FeatureId }
import ./study { Feature, Study }

// `feature` is the one that had this name when the need was entered, if any did.
pub data Need { name: Name, feature: FeatureId? = none }

fn need_for(feature: Feature) -> Need { Need { name: feature.name, feature: feature.id } }

pub fn Need.is_new(self, study: Study) -> Bool {
  @feature is none and study.feature_named(@name) is none
}

// Whether its feature has been renamed or removed since.
pub fn Need.is_outdated(self, study: Study) -> Bool {
  @feature is some(id) and not study.lists(id, @name)
}

// Of an older study's look-alikes, this is the one that's spelled so, or else the plainly spaced
// one.
fn feature_typed(study: Study, typed: Str) -> Feature? {
  exact = study.features.first_where(feature => is_same_name(feature.name, typed))
  if exact is none { study.feature_named(try read_name(typed)) } else { exact }
}

// The feature of that name, or else a new one. It's none if nothing but spaces was typed.
fn need_named(study: Study, typed: Str) -> Need? {
  if feature_typed(study, typed) is some(feature) { return need_for(feature) }
  Need { name: try read_name(typed) }
}

fn read_typed(study: Study, typed: Str) -> List<Need> {
  // A feature's name gives that feature and no other, whatever else is listed.
  claim every feature in study.features {
    if is_same_name(feature.name, typed) {
      result == [Need { name: feature.name, feature: feature.id }]
    }
  }

  if feature_typed(study, typed) is some(feature) { return [need_for(feature)] }
  divided(typed, :field).filter_map(part => need_named(study, part))
}

// A comma or a semicolon ends a need at once, unless it may turn out to be in a number or a name.
fn is_ended(study: Study, typed: Str) -> Bool {
  if typed.is_empty() { return true }
  if divided(typed, :field).last() != "" { return false }
  if typed.ends_with(",") and is_digit_at(typed, typed.size - 2) { return false }
  start = look(typed)
  not study.features.any(feature => look(feature.name).starts_with(start))
}

fn features_having(study: Study, words: Str) -> List<Need> {
  study.features
    .filter(feature => text_search.contains(tidied(feature.name), tidied(words)))
    .map(need_for)
}

pub type NeedsDraft {
  entered: List<Need>,
  pub readonly typed: Text = "",
  // The needs that the words stood for when they were typed.
  pending: List<Need> = [],
  // An entered need that's back in the field. What's pending will take its place.
  pub readonly corrected: Need? = none,
}

pub fn NeedsDraft.new(needs: [Feature]) -> NeedsDraft {
  NeedsDraft { entered: needs.map(need_for) }
}

pub fn NeedsDraft.chips(self) -> List<Need> { @entered.filter(need => need != @corrected) }

// What Save takes, which includes words that are still in the field.
pub fn NeedsDraft.needs(self) -> List<Need> {
  at = @entered.find_where(need => need == @corrected) else @entered.size
  chips = @chips()
  var needs = List<Need>()
  for need in chips[..at] + @pending + chips[at..] {
    if not needs.any(other => is_same_name(other.name, need.name)) { needs.push(need) }
  }

  needs
}

pub fn NeedsDraft.set_typed(edit self, study: Study, typed: Str) {
  @typed = typed
  @pending = read_typed(study, typed)
  if is_ended(study, typed) { @enter() }
}

pub fn NeedsDraft.enter(edit self) {
  needs = @needs()
  self = NeedsDraft { entered: needs }
}

// All that's typed is one need if it's part of a feature's name. The last need is the unfinished
// one.
fn NeedsDraft.parts(self, study: Study) -> List<Text> {
  if features_having(study, @typed).is_empty() { divided(@typed, :field) } else { [@typed] }
}

pub fn NeedsDraft.suggestions(self, study: Study) -> List<Need> {
  parts = @parts(study)
  chips = @chips()
  features_having(study, parts[parts.size - 1])
    .filter(need => not chips.any(chip => is_same_name(chip.name, need.name)))
}

// The suggestion takes the place of the words that found it.
pub fn NeedsDraft.pick(edit self, study: Study, need: Need) {
  parts = @parts(study)
  @pending = parts[..parts.size - 1].filter_map(part => need_named(study, part)) + [need]
  @enter()
}

pub fn NeedsDraft.remove(edit self, need: Need) {
  @enter()
  @entered.retain(other => other != need)
}

pub fn NeedsDraft.correct(edit self, need: Need) {
  @enter()
  self = NeedsDraft { entered: @entered, typed: need.name, pending: [need], corrected: need }
}

pub fn NeedsDraft.put_back(edit self) { self = NeedsDraft { entered: @entered } }
