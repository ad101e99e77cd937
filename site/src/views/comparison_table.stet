import browser
import icons { Icon }
import extra/data_table
import ../rules/comparison { Line, cell_text, comparison, comparison_csv, takings_text }
import ../rules/plans { Tier }
import ../rules/words { dollars }
import ../session
import ./plans_form { PlansForm }

pub view ComparisonTable() {
  var is_repricing = false
  live columns = [data_table.column("name", "Feature", sortable: false, cell_class: "wrap")]
    + Tier.all.map(
      tier => data_table.column(tier.name, session.study.plans.at(tier).name, sortable: false)
    )
  live table =
    data_table.table(comparison(session.study), line => "{line.id}", @columns, is_paged: false)

  <section class="panel comparison">
    <header class="section-head">
      <h2>"Your plans, side by side"</h2>
      <button class="ghost small" on.click={@is_repricing = true}>
        <Icon name={icons.pencil}/>"Prices"
      </button>
      <button
        class="ghost small"
        on.click={Files.download(File([comparison_csv(session.study)], "plans.csv"))}
      >
        <Icon name={icons.download}/>"Download"
      </button>
      <button class="ghost small wide-only" on.click={Window.print()}>
        <Icon name={icons.printer}/>"Print"
      </button>
    </header>
    <data_table.Table table={@table} label="Plan comparison" cards={false}>
      view header(index, column) {
        if Tier.from_name(column.field) is some(tier) {
          <PlanHeader tier={tier}/>
        } else {
          <data_table.Header table={@table} index={index} column={column}/>
        }
      }
      view cell(line, field) {
        if Tier.from_name(field) is some(tier) {
          <Mark line={line} tier={tier}/>
        } else {
          {line.name}
        }
      }
    </data_table.Table>
  </section>
  if @is_repricing {
    <PlansForm focused={:middle} on.close={@is_repricing = false}/>
  }
}

view PlanHeader(tier: Tier) {
  plan = session.study.plans.at(tier)

  <th scope="col" class="plan-head tier-{tier.name}">
    <b>{plan.name}</b>
    <strong>" {dollars(plan.price)} "</strong>
    <small>{takings_text(session.study, tier)}</small>
  </th>
}

view Mark(line: Line, tier: Tier) {
  <span class="mark tier-{tier.name}">
    <span class="sr-only">{cell_text(line, tier)}</span>
    if not line.is_decided() {
      <i class="stripes"></i>
    } else if line.is_in(tier) {
      <Icon name={icons.check}/>
    } else {
      <i class="absent"></i>
    }
  </span>
}
