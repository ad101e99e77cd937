// What the interview form's needs field holds, and what each thing that's done there makes of it.
import text_search
import ./dividing { divided, is_digit_at }
import ./names { Name, is_same_name, look, read_name, tidied }
import ./study { Feature, Study }

// Of an older study's look-alikes, this is the one that's spelled so, or else the plainly spaced
// one.
fn feature_typed(study: Study, typed: Str) -> Feature? {
  exact = study.features.first_where(feature => is_same_name(feature.name, typed))
  if exact is none { study.feature_named(try read_name(typed)) } else { exact }
}

// The feature of that name, or else a new one. It's none if nothing but spaces was typed.
fn need_named(study: Study, typed: Str) -> Name? {
  if feature_typed(study, typed) is some(feature) { Name(feature.name) } else { read_name(typed) }
}

fn read_typed(study: Study, typed: Str) -> List<Name> {
  // A feature's name gives that feature and no other, whatever else is listed.
  claim every feature in study.features {
    if is_same_name(feature.name, typed) { result == [feature.name] }
  }

  if feature_typed(study, typed) is some(feature) { return [feature.name] }
  divided(typed, :field).filter_map(part => need_named(study, part))
}

// A comma or a semicolon ends a need at once, unless it may turn out to be in a number or a name.
fn is_ended(study: Study, typed: Str) -> Bool {
  if typed.is_empty() { return true }
  if divided(typed, :field).last() != "" { return false }
  if typed.ends_with(",") and is_digit_at(typed, typed.size - 2) { return false }
  start = look(typed)
  not study.features.any(feature => look(feature.name).starts_with(start))
}

fn features_having(study: Study, words: Str) -> List<Name> {
  study.features
    .map(feature => Name(feature.name))
    .filter(name => text_search.contains(tidied(name), tidied(words)))
}

pub type NeedsDraft {
  entered: List<Name>,
  pub readonly typed: Text = "",
  // The needs that the typed words stand for.
  pending: List<Name> = [],
  // An entered need that's back in the field. What's pending will take its place.
  pub readonly corrected: Name? = none,
}

pub fn NeedsDraft.new(needs: [Name]) -> NeedsDraft { NeedsDraft { entered: needs } }

pub fn NeedsDraft.chips(self) -> List<Name> { @entered.filter(need => need != @corrected) }

// What Save takes, which includes words that are still in the field.
pub fn NeedsDraft.needs(self) -> List<Name> {
  at = @entered.find_where(need => need == @corrected) else @entered.size
  chips = @chips()
  var needs = List<Name>()
  for need in chips[..at] + @pending + chips[at..] {
    if not needs.any(other => is_same_name(other, need)) { needs.push(need) }
  }

  needs
}

pub fn NeedsDraft.set_typed(edit self, study: Study, typed: Str) {
  @typed = typed
  @pending = read_typed(study, typed)
  if is_ended(study, typed) { @enter() }
}

pub fn NeedsDraft.enter(edit self) {
  needs = @needs()
  self = NeedsDraft { entered: needs }
}

// All that's typed is one need if it's part of a feature's name. The last need is the unfinished
// one.
fn NeedsDraft.parts(self, study: Study) -> List<Text> {
  if features_having(study, @typed).is_empty() { divided(@typed, :field) } else { [@typed] }
}

pub fn NeedsDraft.suggestions(self, study: Study) -> List<Name> {
  parts = @parts(study)
  chips = @chips()
  features_having(study, parts[parts.size - 1])
    .filter(name => not chips.any(chip => is_same_name(chip, name)))
}

// The suggestion takes the place of the words that found it.
pub fn NeedsDraft.pick(edit self, study: Study, need: Name) {
  parts = @parts(study)
  @pending = parts[..parts.size - 1].filter_map(part => need_named(study, part)) + [need]
  @enter()
}

pub fn NeedsDraft.remove(edit self, need: Name) {
  @enter()
  @entered.retain(other => other != need)
}

pub fn NeedsDraft.correct(edit self, need: Name) {
  @enter()
  self = NeedsDraft { entered: @entered, typed: need, pending: [need], corrected: need }
}

pub fn NeedsDraft.put_back(edit self) { self = NeedsDraft(@entered) }
