// The table that the founders finish with.
import csv
import fields
import ./forecast { forecast }
import ./plans { FeatureId, Tier, Verdicts, includes }
import ./queue { queue }
import ./study { Feature, Study }
import ./takings { likely_customers, takings }
import ./words { dollars, revenue_text }

pub data Line { id: FeatureId, name: Text, low: Bool, middle: Bool, top: Bool }

pub Line is fields.Fields

pub fn Line.is_in(self, tier: Tier) -> Bool {
  match tier {
    :low => @low
    :middle => @middle
    :top => @top
  }
}

// The top plan has everything that's been decided.
pub fn Line.is_decided(self) -> Bool { @top }

// The cheapest plan's features come first, and undecided ones last.
pub fn comparison(study: Study) -> List<Line> {
  claim result.size == study.features.size
  claim every feature in study.features {
    result.any(line => line.id == feature.id and line.name == feature.name)
  }

  claim every line in result {
    (not line.low or line.middle) and (not line.middle or line.top)
  }

  claim every line in result { line.is_decided() == study.verdicts.has(line.id) }
  claim every line in result {
    every tier: Tier { line.is_in(tier) == includes(study.verdicts, tier, line.id) }
  }

  study.features.sorted_by(feature => section(study, feature)).map(feature => Line {
    id: feature.id,
    name: feature.name,
    low: includes(study.verdicts, :low, feature.id),
    middle: includes(study.verdicts, :middle, feature.id),
    top: includes(study.verdicts, :top, feature.id),
  })
}

fn section(study: Study, feature: Feature) -> Int {
  if study.verdicts.get(feature.id) is some(tier) { Int(tier) } else { Tier.all.size }
}

// The board lists a feature under its row's first tick, and the queue has it if there's no tick.
pub proof fn the_table_agrees_with_the_board_and_the_queue(study: Study, tier: Tier) {
  claim if comparison(study) returns lines and study.added_by(tier) returns listed {
    every line in lines {
      every feature in study.features {
        if feature.id == line.id { listed.has(feature) == (first_tick(line) == tier) }
      }
    }
  }

  claim if comparison(study) returns lines and queue(study) returns cards {
    every line in lines {
      every feature in study.features {
        if feature.id == line.id {
          cards.map(card => card.feature).has(feature) == (first_tick(line) is none)
        }
      }
    }
  }
}

spec fn first_tick(line: Line) -> Tier? {
  if line.low { return Tier.low }
  if line.middle { return Tier.middle }
  if line.top { Tier.top } else { none }
}

spec fn is_ticked(verdict: Tier?, tier: Tier) -> Bool {
  verdict is some(lowest) and Int(lowest) <= Int(tier)
}

// The lowest plan that has a feature once its cell under `pressed` is switched, if any does.
pub fn verdict_after_press(verdicts: Verdicts, id: FeatureId, pressed: Tier) -> Tier? {
  // A plan that had the feature loses it, with those below. One that hadn't gets it, with those
  // above.
  spec had = is_ticked(verdicts.get(id), pressed)
  claim every tier: Tier {
    is_ticked(result, tier)
      == if had { Int(tier) > Int(pressed) } else { Int(tier) >= Int(pressed) }
  }

  // The cell always changes, and no other cell of its row goes the opposite way.
  claim is_ticked(result, pressed) != had
  claim every tier: Tier {
    is_ticked(result, tier) == is_ticked(verdicts.get(id), tier) or is_ticked(result, tier) != had
  }

  if not includes(verdicts, pressed, id) { return pressed }
  match pressed {
    :low => Tier.middle
    :middle => Tier.top
    :top => none
  }
}

// What the table and the download say of each plan. It has an amount only if `takings` gives one.
pub fn takings_text(study: Study, tier: Tier) -> Text {
  claim match takings(study, tier) {
    some(sure) => result.ends_with(", {dollars(sure)}")
    none => result == "{likely_customers(study, tier)} likely, so far"
  }

  count = likely_customers(study, tier)
  amount = takings(study, tier) else return "{count} likely, so far"
  "{count.with_noun("customer", "customers")}, {dollars(amount)}"
}

pub fn comparison_csv(study: Study) -> Text {
  // Names are marked as words, or a spreadsheet would take 24/7 for a date. Amounts aren't.
  var heading = csv.Writer.for_people(',', [:words, :words, :words, :words])
  heading.write_row(row("Feature", tier => study.plans.at(tier).name))

  var out = csv.Writer.for_people(',', [:words])
  out.write_row(row("Price a month", tier => dollars(study.plans.price(tier))))
  for line in comparison(study) { out.write_row(row(line.name, tier => cell_text(line, tier))) }
  out.write_row(row("Customers", tier => takings_text(study, tier)))

  revenue = forecast(study.plans, study.verdicts, study.prospects)
  status = if revenue.is_certain() { "Settled" } else { "Uncertain" }
  out.write_row(["Revenue a month", revenue_text(revenue), status, ""])

  // Excel needs this mark to read the file as UTF-8.
  "\u{feff}{heading.take_text()}{out.take_text()}"
}

fn row(heading: Str, cell: fn(Tier) -> Text) -> List<Text> {
  [heading, cell(:low), cell(:middle), cell(:top)]
}

pub fn cell_text(line: Line, tier: Tier) -> Text {
  if not line.is_decided() { return "Undecided" }
  if line.is_in(tier) { "Yes" } else { "No" }
}
