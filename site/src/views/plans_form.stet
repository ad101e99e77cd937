// The plans' names and prices, with what new prices would do before they're saved.
import ../rules/caution { cautious_revenue }
import ../rules/forecast { forecast }
import ../rules/money { Price }
import ../rules/moves { moves }
import ../rules/names { read_name }
import ../rules/plans { Flaw, NamedPlans, Plan, Plans, Tier }
import ../session
import ./form_dialog { FormDialog, Problem }
import ./parts { Moves }
import ./revenue { Revenue }

data PlanEntry { name: Text, price: Price? }

table advice_for(flaw: Flaw) -> Str {
  :no_name      => "Give each plan a name."
  :same_name    => "Give each plan a name of its own."
  :out_of_order => "Each plan has to cost more than the one below it."
}

type Reading = good(NamedPlans) | bad(message: Text)

fn read_plans(seen: Plans, entries: [PlanEntry]) -> Reading {
  var plans = List<Plan>()
  for index, entry in entries {
    price = entry.price else return :bad("Give each plan a price, which may be 0.")
    name = read_name(entry.name, offered: [seen.at(Tier.all[index]).name])
      else return :bad(advice_for(:no_name))
    plans.push(Plan { name, price })
  }

  Reading.good(seen.revised(plans[0], plans[1], plans[2])) catch flaw {
    Reading.bad(advice_for(flaw))
  }
}

pub view PlansForm(focused: Tier, on.close) {
  var seen = session.study.plans
  var problem = ""
  var entries: List<PlanEntry> = Tier.all.map(tier => PlanEntry {
    name: session.study.plans.at(tier).name,
    price: session.study.plans.price(tier),
  })

  live reading = read_plans(@seen, @entries)

  fn save() {
    :good(plans) = @reading else return
    session.set_plans(@seen, plans) catch session.Outdated(outdated) {
      @problem = outdated.message
      return
    }

    on.close()
  }

  <FormDialog title="Plans and prices" entries={@entries} on.close={on.close()}>
    <form on.submit={save()}>
      for index, tier in Tier.all key tier {
        <div class="pair">
          <label>
            "Plan {index + 1}" <input maxlength="24" value={edit @entries[index].name}/>
          </label>
          <label>
            "Price {index + 1}"
            <span class="input">
              <span aria-hidden="true">"$"</span>
              <input
                inputmode="decimal"
                autofocus={tier == focused}
                value={edit @entries[index].price}
              />
            </span>
          </label>
        </div>
      }
      <div class="effect" role="status">
        match @reading {
          :good(plans) => <Effect plans={plans}/>
          :bad(message) => <span class="danger">{message}</span>
        }
      </div>
      <Problem message={@problem}/>
      <footer>
        <button type="button" on.click={on.close()}>"Cancel"</button>
        <button class="primary" disabled={@reading is :bad(_)}>"Save"</button>
      </footer>
    </form>
  </FormDialog>
}

view Effect(plans: NamedPlans) {
  study = session.study
  repriced = study.priced_at(plans)

  <b><Revenue revenue={forecast(plans, study.verdicts, study.prospects)}/>" a month"</b>
  <span class="cautious">
    "Cautious revenue: " <Revenue revenue={cautious_revenue(repriced)}/>
    " if everyone pays {study.cushion}% less"
  </span>
  <Moves moves={moves(study, repriced)} names_everyone={true}/>
}
