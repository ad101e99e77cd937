// Reads a study from a file, or from the browser's storage. Decoding a Study checks all its claims.
import json { Json }
import unicode
import ./choice { Prospect }
import ./cushion { Cushion, usual_cushion }
import ./names { is_name, is_same_name }
import ./plans { FeatureId, Kept, Plan, Plans, Verdicts }
import ./study { Feature, Study }

pub table Refusal | message: Str {
  not_a_study     | "That isn't a study that was saved from this page."
  breaks_rules    | "That study wasn't opened, because a name in it is blank or used twice, or a need is listed twice."
}

// The page counts ids up from 1, so no study that it saved comes near this.
const most_ids = 1_000_000_000_000

pub fn read_file(text: Str) -> Study fails Refusal {
  // Whatever is opened has more ids left than anyone could use.
  claim if succeeds { result.next_id + 1_000_000_000_000 <= Int.max_value() }

  study = json.try_decode<Study>(text) else read_older_file(text)
  if study.next_id > most_ids { fail Refusal.not_a_study }
  study
}

fn read_older_file(text: Str) -> Study fails Refusal {
  found = parsed(text) else fail Refusal.not_a_study
  checked(found)
    else fail if mended(found) is none { Refusal.not_a_study } else { Refusal.breaks_rules }
}

// The page used to open files without checking their names and needs, so a browser may hold work
// that began with one. That's mended, since refusing it would put the example in its place.
pub fn read_saved(text: Str) -> Study? {
  if json.try_decode<Study>(text) is some(study) { study } else { mended(try parsed(text)) }
}

// A Study without its claims, as it was read then. It needs every field, or mending would lose one.
data Unchecked {
  plans: Plans,
  features: List<Feature> = [],
  prospects: List<Prospect> = [],
  verdicts: Verdicts = Map(),
  postponed: List<FeatureId> = [],
  next_id: Int = 1,
  cushion: Cushion = usual_cushion,
  kept: Kept = Kept {},
}

Unchecked is Json

// An id that's put off but isn't a feature's means nothing, so it's dropped.
fn parsed(text: Str) -> Unchecked? {
  found = try json.try_decode<Unchecked>(text)
  postponed = found.postponed.filter(id => found.features.any(feature => feature.id == id))
  Unchecked { ..found, postponed }
}

fn checked(found: Unchecked) -> Study? { json.try_decode<Study>(json.encode(found)) }

// Changes only names and repeated needs, so nobody's choice changes.
fn mended(broken: Unchecked) -> Study? {
  var found = copy broken
  Plans { low, middle, top } = copy found.plans
  plan_names = told_apart([low.name, middle.name, top.name], "Unnamed plan")
  found.plans = Plans {
    low: Plan { ..low, name: plan_names[0] },
    middle: Plan { ..middle, name: plan_names[1] },
    top: Plan { ..top, name: plan_names[2] },
  }

  feature_names = told_apart(found.features.map(feature => feature.name), "Unnamed feature")
  for at, name in feature_names { found.features[at].name = name }
  for edit prospect in found.prospects {
    prospect.name = trimmed(prospect.name, "Unnamed prospect")
    prospect.needs = Set.of(prospect.needs).keys()
  }

  checked(found)
}

fn trimmed(name: Str, if_blank: Str) -> Text {
  if is_name(name) { unicode.trim(name) } else { if_blank }
}

// A name that's repeated gets a number that makes it unlike any other, as in "SSO 2".
fn told_apart(names: [Text], if_blank: Str) -> List<Text> {
  var usable = names.map(name => trimmed(name, if_blank))
  for at in 0..usable.size {
    name = copy usable[at]
    if not usable[..at].any(earlier => is_same_name(earlier, name)) { continue }
    var number = 2
    while usable.any(other => is_same_name(other, "{name} {number}")) { number += 1 }
    usable[at] = "{name} {number}"
  }

  usable
}
