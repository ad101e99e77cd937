import widgets/toasts
import ../rules/entered { EnteredNotes }
import ../rules/intake { Intake, take_in }
import ../rules/pasted { read_interviews }
import ../rules/pasted_rows { BadLine }
import ../rules/study { Feature, Interview }
import ../rules/words { listed, listed_in_full }
import ../session
import ./form_dialog { FormDialog, Problem }

type Reading = good(List<Interview>) | bad(BadLine)

fn read_all(text: Str, features: [Feature]) -> Reading {
  Reading.good(read_interviews(text, features: features)) catch bad_line { Reading.bad(bad_line) }
}

pub view PasteForm(on.close) {
  var text = ""
  var problem = ""
  var features_when_entered = copy session.study.features

  // A cell that's a feature's name is one need, even if another tab has just added that feature. It
  // stays one if that tab renames or removes the feature, so that it's refused and not cut up.
  live reading = read_all(@text, @features_when_entered + session.study.features)
  live interviews: List<Interview> = if @reading is :good(found) { found } else { [] }
  live intake = take_in(session.study, @interviews)

  // A refusal counts as entering the notes again, so that the next press adds what's then shown.
  fn enter_notes() { @features_when_entered = session.study.features }

  fn add() {
    seen = copy @intake.outcome
    entered = EnteredNotes { interviews: @interviews, features: @features_when_entered }
    session.record_all(seen, entered) catch session.Outdated(outdated) {
      @problem = outdated.message
      enter_notes()
      return
    }

    toasts.show("Added {seen.added.size.with_noun("interview", "interviews")}.", kind: :success)
    on.close()
  }

  <FormDialog title="Paste your notes" entries={@text} on.close={on.close()}>
    <form on.submit={add()}>
      <label for="notes">"A line for each prospect: name, budget, and then their needs"</label>
      <textarea
        id="notes"
        autofocus
        placeholder={"Ada, 250, Single sign-on, Audit log\nBo, 40, Export"}
        value={edit @text}
        on.input={enter_notes()}
      ></textarea>
      <div class="reading" role="status">
        if @reading is :bad(bad) {
          <span class="danger">"Line {bad.line} {bad.problem}."</span>
        } else if @interviews.is_empty() {
          <span class="muted">"Rows that are copied from a spreadsheet work too."</span>
        } else {
          <Summary intake={@intake}/>
        }
      </div>
      <Problem message={@problem}/>
      <footer>
        <button type="button" on.click={on.close()}>"Cancel"</button>
        <button class="primary" disabled={@intake.outcome.added.is_empty()}>"Add them"</button>
      </footer>
    </form>
  </FormDialog>
}

view Summary(intake: Intake) {
  outcome = intake.outcome

  // Counting the new features gives away a need that's been spelled in two ways.
  new_features = intake.study.features.size - session.study.features.size

  if outcome.added.is_empty() {
    <p>"Adds nobody."</p>
  } else {
    <p>
      "Adds {listed(outcome.added)}, with {new_features.with_noun("new feature", "new features")}."
    </p>
  }
  if not outcome.namesakes.is_empty() { <p>{namesakes_text(outcome.namesakes)}</p> }
  if not outcome.left_out.is_empty() { <p>{left_out_text(outcome.left_out)}</p> }
}

fn left_out_text(names: [Text]) -> Text {
  if names is [name] { return "1 line repeats someone, so {name} is left out." }

  "{names.size} lines repeat someone, so {listed_in_full(names)} are left out."
}

fn namesakes_text(names: [Text]) -> Text {
  if names is [name] {
    return "There's already someone called {name}, with another budget or other needs. This one is added too."
  }

  "There are already people called {listed_in_full(names)}, with other budgets or needs. These are added too."
}
