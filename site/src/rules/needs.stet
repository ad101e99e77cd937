// What the interview form's needs field holds, and what each thing that's done there makes of it.
import ./dividing { divided }
import ./names { Name, is_same_name, read_name }
import ./study { Study }

// The feature of that name, or else a new one. It's none if nothing but spaces was typed.
fn need_named(study: Study, typed: Str) -> Name? {
  if study.features.first_where(feature => is_same_name(feature.name, typed)) is some(feature) {
    return feature.name
  }

  name = try read_name(typed)
  study.feature_named(name)?.name else name
}

fn read_typed(study: Study, typed: Str) -> List<Name> {
  // A feature's name gives that feature and no other, whatever else is listed.
  claim every feature in study.features {
    if is_same_name(feature.name, typed) { result == [feature.name] }
  }

  divided(typed).filter_map(part => need_named(study, part))
}

pub type NeedsDraft {
  entered: List<Name>,
  pub readonly typed: Text = "",
  // The needs that the typed words stand for.
  pending: List<Name> = [],
  // An entered need that's back in the field. What's pending will take its place.
  pub readonly corrected: Name? = none,
}

pub fn NeedsDraft.new(needs: [Name]) -> NeedsDraft { NeedsDraft { entered: needs } }

pub fn NeedsDraft.chips(self) -> List<Name> { @entered.filter(need => need != @corrected) }

// What Save takes, which includes words that are still in the field.
pub fn NeedsDraft.needs(self) -> List<Name> {
  at = @entered.find_where(need => need == @corrected) else @entered.size
  chips = @chips()
  var needs = List<Name>()
  for need in chips[..at] + @pending + chips[at..] {
    if not needs.any(other => is_same_name(other, need)) { needs.push(need) }
  }

  needs
}

pub fn NeedsDraft.set_typed(edit self, study: Study, typed: Str) {
  @typed = typed
  @pending = read_typed(study, typed)
  if typed.is_empty() { @enter() }
}

pub fn NeedsDraft.enter(edit self) {
  needs = @needs()
  self = NeedsDraft { entered: needs }
}

// The suggestion takes the place of the words that found it.
pub fn NeedsDraft.pick(edit self, need: Name) {
  @pending = [need]
  @enter()
}

pub fn NeedsDraft.remove(edit self, need: Name) {
  @enter()
  @entered.retain(other => other != need)
}

pub fn NeedsDraft.correct(edit self, need: Name) {
  @enter()
  self = NeedsDraft { entered: @entered, typed: need, pending: [need], corrected: need }
}

pub fn NeedsDraft.put_back(edit self) { self = NeedsDraft(@entered) }
