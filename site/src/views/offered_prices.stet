// The best prices beside today's, with a button that uses them.
import fields
import extra/data_table
import ../rules/money { Money }
import ../rules/plans { Tier }
import ../rules/price_offer { Figures, PriceOffer, price_offer }
import ../rules/words { dollars }
import ../session
import ./parts { Moves, is_first }

pub view OfferedPrices() {
  live found = price_offer(session.study)

  if @found is some(offer) {
    <div class="offer">
      <TodayAndBest offer={offer}/>
      // Pressing this can set a cushion that was just typed, and so change the offer. The key then
      // drops the press, since nobody has seen those prices.
      <button
        class="primary"
        key={session.study.cushion}
        on.click={if is_first(event) { session.use_prices(offer.plans) }}
      >
        "Use these prices"
      </button>
      <p class="movers"><Moves moves={offer.moves} names_everyone={true}/></p>
    </div>
  } else {
    <p class="no-offer">"No allowed prices earn more."</p>
  }
  <p class="muted fine-print">
    "The search allows today's prices or whole dollars, with each plan at least a quarter dearer than the one below, unless you keep both."
    if @found is not none { " Customers and moves go by what people said they'd pay." }
  </p>
}

// `id` is a plan's tier, "stated" or "cautious".
data Row { id: Text, label: Text }

Row is fields.Fields

view TodayAndBest(offer: PriceOffer) {
  live rows = Tier.all.map(tier => Row { id: tier.name, label: offer.plans.at(tier).name }) + [
    Row { id: "stated", label: "Revenue as stated" },
    Row { id: "cautious", label: "Cautious revenue" },
  ]
  live columns = [
    data_table.column("label", "A month", sortable: false, cell_class: "wrap"),
    data_table.column("today", "Today", sortable: false, has_data: false),
    data_table.column("best", "Best", sortable: false, has_data: false),
  ]
  live table = data_table.table(@rows, row => row.id, @columns, is_paged: false)

  <data_table.Table table={@table} label="Today's prices and the best" cards={false}>
    view cell(row, field) {
      match field {
        "today" => <Figure id={row.id} figures={offer.today}/>
        "best" => {
          <Figure id={row.id} figures={offer.best}/>
          if row.id == "stated" { <Shift by={offer.best.stated - offer.today.stated}/> }
          if row.id == "cautious" { <Shift by={offer.best.cautious - offer.today.cautious}/> }
        }
        else => "{row.label}"
      }
    }
  </data_table.Table>
}

view Figure(id: Str, figures: Figures) {
  if Tier.from_name(id) is some(tier) {
    <b class="amount tier-{tier.name}">{dollars(figures.plans.price(tier))}</b>
    <small class="muted">
      " {figures.customers[Int(tier)].with_noun("customer", "customers")}"
    </small>
  } else {
    <b class="amount">
      {dollars(if id == "stated" { figures.stated } else { figures.cautious })}
    </b>
  }
}

// A fall is drawn just as a rise is, so that it's as plain to see.
view Shift(by: Money) {
  <b class="shift" class.success={by > 0} class.danger={by < 0}>
    if by == 0 {
      " no change"
    } else if by > 0 {
      " up {dollars(by)}"
    } else {
      " down {dollars(-by)}"
    }
  </b>
}
