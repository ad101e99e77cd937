import widgets/toasts
import ../rules/intake { with_notes }
import ../rules/pasted { BadLine, read_interviews }
import ../rules/study { Interview }
import ../rules/words { listed }
import ../session
import ./form_dialog { FormDialog }

type Reading = good(List<Interview>) | bad(BadLine)

fn read_all(text: Str) -> Reading {
  Reading.good(read_interviews(text)) catch bad_line { Reading.bad(bad_line) }
}

pub view PasteForm(on.close) {
  var text = ""
  live reading = read_all(@text)
  live interviews: List<Interview> = if @reading is :good(found) { found } else { [] }

  fn add() {
    session.record_all(@interviews)
    toasts.show("Added {@interviews.size.with_noun("interview", "interviews")}.", kind: :success)
    on.close()
  }

  <FormDialog title="Paste your notes" entries={@text} on.close={on.close()}>
    <form on.submit={add()}>
      <label for="notes">"A line for each prospect: name, budget, and then their needs"</label>
      <textarea
        id="notes"
        autofocus
        placeholder={"Ada, 250, Single sign-on, Audit log\nBo, 40, Export"}
        value={edit @text}
      ></textarea>
      <p class="reading" role="status">
        if @reading is :bad(bad) {
          <span class="danger">"Line {bad.line} {bad.problem}."</span>
        } else if @interviews.is_empty() {
          <span class="muted">"Rows that are copied from a spreadsheet work too."</span>
        } else {
          {summary(@interviews)}
        }
      </p>
      <footer>
        <button type="button" on.click={on.close()}>"Cancel"</button>
        <button class="primary" disabled={@interviews.is_empty()}>"Add them"</button>
      </footer>
    </form>
  </FormDialog>
}

// Counting the new features gives away a need that's been spelled in two ways.
fn summary(interviews: [Interview]) -> Text {
  after = with_notes(session.study, interviews)
  new_features = after.features.size - session.study.features.size
  "Adds {listed(interviews.map(interview => interview.name))}, with {new_features.with_noun("new feature", "new features")}."
}
