import ./helpers { id_of, study_of }

fn names_lost(study: Study) -> List<Text> { fragile_customers(study).map(each => each.name) }

test "a budget is lowered exactly, so a fraction of a cent short is short" {
  // A tenth less is $30.006 for Ada, and $29.997 for Bo. Cy can't afford Team either way.
  var study = study_of([("Ada", 33.34, "API"), ("Bo", 33.33, "API"), ("Cy", 29, "API")])
  study.place(id_of(study, "API"), :middle)
  expect cautious_revenue(study) == Forecast { least: 30, likely: 30, most: 30 }
  expect names_lost(study) == ["Bo"]
}

test "a lower budget that just meets the price is enough" {
  var study = study_of([("Ada", 20, ""), ("Bo", 19.99, ""), ("Cy", 10, "")])
  study.set_cushion(50)
  expect cautious_revenue(study).likely == 10 and names_lost(study) == ["Bo", "Cy"]
  study.set_cushion(0)
  expect cautious_revenue(study).likely == 30 and names_lost(study).is_empty()
}

test "cautious revenue is a range while it depends on an undecided feature" {
  // As stated, Ada could afford any plan. With the cushion, Business is beyond her.
  study = study_of([("Ada", 100, "SSO")])
  expect cautious_revenue(study) == Forecast { least: 0, likely: 10, most: 30 }
}
