import browser
import icons { Icon }
import extra/data_table
import ../rules/comparison { Line, cell_text, comparison, comparison_csv, takings_text }
import ../rules/plans { FeatureId, Tier }
import ../rules/words { dollars }
import ../session
import ./parts { Moves, is_first }
import ./plans_form { PlansForm }

pub view ComparisonTable() {
  var is_repricing = false
  var was_pressed = false
  live columns = [data_table.column("name", "Feature", sortable: false, cell_class: "wrap")]
    + Tier.all.map(
      tier => data_table.column(tier.name, session.study.plans.at(tier).name, sortable: false)
    )
  live table =
    data_table.table(comparison(session.study), line => "{line.id}", @columns, is_paged: false)

  fn press(id: FeatureId, tier: Tier) {
    session.press_cell(id, tier)
    @was_pressed = true
  }

  <section class="panel comparison">
    <header class="section-head">
      <h2>"Your plans, side by side"</h2>
      <button class="ghost small" on.click={@is_repricing = true}>
        <Icon name={icons.pencil}/>"Prices"
      </button>
      <button
        class="ghost small"
        on.click={Files.download(File([comparison_csv(session.study)], "plans.csv"))}
      >
        <Icon name={icons.download}/>"Download"
      </button>
      <button class="ghost small wide-only" on.click={Window.print()}>
        <Icon name={icons.printer}/>"Print"
      </button>
    </header>
    <p class="muted hint">"Press a cell to change what a plan has."</p>
    <data_table.Table table={@table} label="Plan comparison" cards={false}>
      view header(index, column) {
        if Tier.from_name(column.field) is some(tier) {
          <PlanHeader tier={tier}/>
        } else {
          <data_table.Header table={@table} index={index} column={column}/>
        }
      }
      view cell(line, field) {
        if Tier.from_name(field) is some(tier) {
          <Mark line={line} tier={tier} on.press={press(line.id, tier)}/>
        } else {
          {line.name}
        }
      }
    </data_table.Table>
    // It's here before it has anything to say, or a screen reader could miss the first news.
    <p class="news" role="status">
      if @was_pressed and session.news is some(news) {
        <b>{news.headline}</b>
        <Moves moves={news.moves}/>
      }
    </p>
  </section>
  if @is_repricing {
    <PlansForm focused={:middle} on.close={@is_repricing = false}/>
  }
}

view PlanHeader(tier: Tier) {
  plan = session.study.plans.at(tier)

  <th scope="col" class="plan-head tier-{tier.name}">
    <b>{plan.name}</b>
    <strong>" {dollars(plan.price)} "</strong>
    <small>{takings_text(session.study, tier)}</small>
  </th>
}

const double_tap_ms = 400.0

view Mark(line: Line, tier: Tier, on.press) {
  var tapped_at: F64? = none
  label = "{line.name} in {session.study.plans.at(tier).name}"

  fn press(click: PointerEvent) {
    if not is_first(click) { return }

    // Both halves of a double tap can count as a first click.
    if click.touch {
      if @tapped_at is some(earlier) and click.time_stamp - earlier < double_tap_ms { return }
      @tapped_at = click.time_stamp
    }

    on.press()

    // A key counts no clicks. The focus goes with the row, which may have left the window.
    if click.click_count == 0 { Window.scroll_into_view("cell-{line.id}-{tier.name}") }
  }

  <button
    id="cell-{line.id}-{tier.name}"
    class="plain mark tier-{tier.name}"
    role="switch"
    aria-label={if line.is_decided() { label } else { "{label}, undecided" }}
    aria-checked={line.is_in(tier)}
    on.click={press(event)}
  >
    <span class="sr-only">{cell_text(line, tier)}</span>
    if not line.is_decided() {
      <i class="stripes"></i>
    } else if line.is_in(tier) {
      <Icon name={icons.check}/>
    } else {
      <i class="absent"></i>
    }
  </button>
}
