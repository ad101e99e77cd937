import unicode
import widgets/toasts
import ../rules/entered { EnteredInterview }
import ../rules/money { Price }
import ../rules/names { read_name }
import ../rules/needs { NeedsDraft }
import ../rules/study { Transcript }
import ../session
import ./form_dialog { FormDialog, Problem }
import ./needs_field { NeedsField }

// Adds a prospect, or rewrites the one that it's given.
pub view InterviewForm(seen: Transcript?, on.close) {
  var name: Text = seen?.prospect.name else ""
  var company: Text = seen?.prospect.company else ""
  var quote: Text = seen?.prospect.quote else ""
  var budget: Price? = seen?.prospect.budget
  var draft =
    NeedsDraft(if seen is some(known) { session.study.needs_of(known.prospect) } else { [] })
  var problem = ""
  title = if seen is none { "New interview" } else { "Edit interview" }

  fn save() {
    new_name = read_name(@name, offered: [seen?.prospect.name else ""]) else {
      @problem = "Give the prospect a name."
      return
    }

    if @budget is some(budget) {
      entered = EnteredInterview {
        name: new_name,
        company: unicode.trim(@company),
        quote: unicode.trim(@quote),
        budget,
        needs: @draft.needs(),
      }

      session.record(seen, entered) catch session.Outdated(outdated) {
        @problem = outdated.message
        return
      }

      on.close()
    } else {
      @problem = "Say the most that they'd pay a month."
    }
  }

  fn remove(known: Transcript) {
    session.remove_prospect(known) catch session.Outdated(outdated) {
      @problem = outdated.message
      return
    }

    toasts.show("{known.prospect.name} was removed. Undo brings them back.")
    on.close()
  }

  <FormDialog
    title={title}
    entries={(@name, @budget, @draft, @company, @quote)}
    on.close={on.close()}
  >
    <form on.submit={save()}>
      <div class="pair">
        <label>"Name" <input autofocus maxlength="60" value={edit @name}/></label>
        <label>"Monthly budget, $" <input inputmode="decimal" value={edit @budget}/></label>
      </div>
      <NeedsField draft={edit @draft}/>
      <label>"Company" <input maxlength="60" placeholder="Optional" value={edit @company}/></label>
      <label>
        "In their words" <textarea placeholder="Optional" value={edit @quote}></textarea>
      </label>
      <Problem message={@problem}/>
      <footer>
        if seen is some(known) {
          <button type="button" class="ghost danger apart" on.click={remove(known)}>
            "Remove"
          </button>
        }
        <button type="button" on.click={on.close()}>"Cancel"</button>
        <button class="primary">"Save"</button>
      </footer>
    </form>
  </FormDialog>
}
