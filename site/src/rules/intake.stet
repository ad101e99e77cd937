// Adds pasted interviews to a study, without counting anyone twice.
import ./choice { Prospect }
import ./names { Name, look, looks_like }
import ./study { Feature, Interview, Study, looks_called }

// The prospect has that name, that budget and just those needs, in any order.
spec fn is_account_of(interview: Interview, prospect: Prospect, features: [Feature]) -> Bool {
  prospect.budget == interview.budget
    and looks_like(prospect.name, interview.name)
    and are_just(interview.needs, prospect, features)
}

spec fn are_just(names: [Name], prospect: Prospect, features: [Feature]) -> Bool {
  (every name in names {
    any id in prospect.needs { looks_called(id, name, features) }
  })
    and every id in prospect.needs {
      any name in names { looks_called(id, name, features) }
    }
}

spec fn holds_all(study: Study, interviews: [Interview]) -> Bool {
  every interview in interviews {
    any prospect in study.prospects { is_account_of(interview, prospect, study.features) }
  }
}

spec fn are_looks_of(looks: [Text], prospects: [Prospect]) -> Bool {
  looks.size == prospects.size and every at, prospect in prospects {
    look(prospect.name) returns _ and looks[at] == look(prospect.name)
  }
}

// `looks` has how each prospect's name looks, which is too slow to work out for every line.
fn is_repeat(study: Study, looks: [Text], interview: Interview) -> Bool {
  proved require are_looks_of(looks, study.prospects)
  claim result
    == any prospect in study.prospects { is_account_of(interview, prospect, study.features) }

  wanted = look(interview.name)
  for at, prospect in study.prospects {
    if looks[at] != wanted or prospect.budget != interview.budget { continue }
    if needs_just(study, prospect, interview.needs) { return true }
  }

  false
}

fn needs_just(study: Study, prospect: Prospect, names: [Name]) -> Bool {
  proved require study.prospects.has(prospect)
  claim result == are_just(names, prospect, study.features)

  needs = study.features.filter(feature => prospect.needs.has(feature.id))
  names.all(name => needs.any(need => looks_like(need.name, name)))
    and needs.all(need => names.any(name => looks_like(need.name, name)))
}

// The names on the lines that were added and left out. `namesakes` are those of the added lines
// that someone else already had.
pub data Outcome { added: List<Text> = [], left_out: List<Text> = [], namesakes: List<Text> = [] }

pub data Intake { study: Study, outcome: Outcome }

pub fn take_in(study: Study, interviews: [Interview]) -> Intake {
  // Every line is someone's afterwards, and lines that are all someone's already change nothing.
  claim holds_all(result.study, interviews)
  claim if holds_all(study, interviews) { identical(result.study, study) }

  // Each line is reported one way or the other, and nothing that was there is lost.
  claim result.outcome.added.size + result.outcome.left_out.size == interviews.size
  claim result.study.prospects.size == study.prospects.size + result.outcome.added.size
  claim every prospect in study.prospects { result.study.prospects.has(prospect) }
  claim identical(result.study.verdicts, study.verdicts) and result.study.plans == study.plans

  var after = copy study, outcome = Outcome {}
  var looks = study.prospects.map(prospect => look(prospect.name))
  for at, interview in interviews {
    invariant holds_all(after, interviews[..at])
    invariant if holds_all(study, interviews) { identical(after, study) }

    if is_repeat(after, looks, interview) {
      outcome.left_out.push(interview.name)
    } else {
      if looks.has(look(interview.name)) { outcome.namesakes.push(interview.name) }
      after.record(interview)
      looks.push(look(interview.name))
      prove is_account_of(interview, after.prospects[after.prospects.size - 1], after.features)
      outcome.added.push(interview.name)
    }
  }

  Intake { study: after, outcome }
}

pub proof fn pasting_again_changes_nothing(study: Study, interviews: [Interview]) {
  claim if take_in(study, interviews) returns once
      and take_in(once.study, interviews) returns twice {
    identical(twice.study, once.study) and twice.outcome.added.is_empty()
  }
}
