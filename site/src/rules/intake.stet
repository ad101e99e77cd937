// Adds pasted interviews to a study, without counting anyone twice.
import ./choice { Prospect }
import ./names { looks_like }
import ./study { Feature, Interview, Study }

// The prospect has that name, that budget and just those needs, in any order.
spec fn is_account_of(interview: Interview, prospect: Prospect, features: [Feature]) -> Bool {
  prospect.budget == interview.budget
    and looks_like(prospect.name, interview.name)
    and (every name in interview.needs {
      any feature in features {
        prospect.needs.has(feature.id) and looks_like(feature.name, name)
      }
    })
    and every feature in features {
      not prospect.needs.has(feature.id)
        or any name in interview.needs { looks_like(feature.name, name) }
    }
}

spec fn holds_all(study: Study, interviews: [Interview]) -> Bool {
  every interview in interviews {
    any prospect in study.prospects { is_account_of(interview, prospect, study.features) }
  }
}

pub fn with_notes(study: Study, interviews: [Interview]) -> Study {
  // Every line is someone's afterwards, and lines that are all someone's already change nothing.
  claim holds_all(result, interviews)
  claim if holds_all(study, interviews) { identical(result, study) }

  var after = copy study
  for interview in interviews { after.record(interview) }
  after
}

pub proof fn pasting_again_changes_nothing(study: Study, interviews: [Interview]) {
  claim if with_notes(study, interviews) returns once
      and with_notes(once, interviews) returns twice {
    identical(twice, once)
  }
}
