// Adds pasted interviews to a study, without counting anyone twice.
import ./choice { Prospect }
import ./names { look, looks_like }
import ./study { Feature, Interview, Study }

// The prospect has that name, that budget and just those needs, in any order.
spec fn is_account_of(interview: Interview, prospect: Prospect, features: [Feature]) -> Bool {
  prospect.budget == interview.budget
    and looks_like(prospect.name, interview.name)
    and (every name in interview.needs {
      any feature in features {
        prospect.needs.has(feature.id) and looks_like(feature.name, name)
      }
    })
    and every feature in features {
      not prospect.needs.has(feature.id)
        or any name in interview.needs { looks_like(feature.name, name) }
    }
}

spec fn holds_all(study: Study, interviews: [Interview]) -> Bool {
  every interview in interviews {
    any prospect in study.prospects { is_account_of(interview, prospect, study.features) }
  }
}

// `looks` has how each prospect's name looks, which is too slow to work out for every line.
fn is_repeat(study: Study, looks: [Text], interview: Interview) -> Bool {
  proved require looks.size == study.prospects.size
    and every at, prospect in study.prospects { looks[at] == look(prospect.name) }
  claim result
    == any prospect in study.prospects { is_account_of(interview, prospect, study.features) }

  wanted = look(interview.name)
  for at, prospect in study.prospects {
    if looks[at] != wanted or prospect.budget != interview.budget { continue }
    needs = study.features.filter(feature => prospect.needs.has(feature.id))
    if interview.needs.all(name => needs.any(need => looks_like(need.name, name)))
        and needs.all(need => interview.needs.any(name => looks_like(need.name, name))) {
      return true
    }
  }

  false
}

// The names on the lines that were added and left out. `namesakes` are those of the added lines
// that someone else already had.
pub data Outcome { added: List<Text> = [], left_out: List<Text> = [], namesakes: List<Text> = [] }

pub data Intake { study: Study, outcome: Outcome }

pub fn take_in(study: Study, interviews: [Interview]) -> Intake {
  // Every line is someone's afterwards, and lines that are all someone's already change nothing.
  claim holds_all(result.study, interviews)
  claim if holds_all(study, interviews) { identical(result.study, study) }

  // Each line is reported one way or the other, and nothing that was there is lost.
  claim result.outcome.added.size + result.outcome.left_out.size == interviews.size
  claim result.study.prospects.size == study.prospects.size + result.outcome.added.size
  claim every prospect in study.prospects { result.study.prospects.has(prospect) }
  claim identical(result.study.verdicts, study.verdicts) and result.study.plans == study.plans

  var after = copy study, outcome = Outcome {}
  var looks = study.prospects.map(prospect => look(prospect.name))
  for interview in interviews {
    if is_repeat(after, looks, interview) {
      outcome.left_out.push(interview.name)
    } else {
      after.record(interview)
      outcome.added.push(interview.name)
      if looks.has(look(interview.name)) { outcome.namesakes.push(interview.name) }
      looks.push(look(interview.name))
    }
  }

  Intake { study: after, outcome }
}

pub proof fn pasting_again_changes_nothing(study: Study, interviews: [Interview]) {
  claim if take_in(study, interviews) returns once
      and take_in(once.study, interviews) returns twice {
    identical(twice.study, once.study) and twice.outcome.added.is_empty()
  }
}
