// Interviews as a form hands them over, with the features that their needs were when they were
// entered. If another tab has since renamed or removed one, saving would bring it back as new.
import ./money { Price }
import ./names { Name, looks_like }
import ./needs { Need, need_for }
import ./study { Feature, Interview, Study }

fn is_outdated(need: Need, study: Study) -> Bool {
  need.feature is some(id) and study.feature(id)?.name != need.name
}

// From the interview form, where each need knows its feature.
pub data EnteredInterview {
  name: Name,
  company: Text,
  quote: Text,
  budget: Price,
  needs: List<Need>,
}

pub fn EnteredInterview.interview(self) -> Interview {
  needs = @needs.map(need => need.name)
  Interview { name: @name, company: @company, quote: @quote, budget: @budget, needs }
}

pub fn EnteredInterview.has_outdated_need(self, study: Study) -> Bool {
  @needs.any(need => is_outdated(need, study))
}

// From pasted notes, whose needs are only words. `features` are those that were listed at the time.
pub data EnteredNotes { interviews: List<Interview>, features: List<Feature> }

pub fn EnteredNotes.has_outdated_need(self, study: Study) -> Bool {
  @features.map(need_for).any(need => is_outdated(need, study) and @mention(need))
}

fn EnteredNotes.mention(self, need: Need) -> Bool {
  @interviews.any(interview => interview.needs.any(name => looks_like(need.name, name)))
}
