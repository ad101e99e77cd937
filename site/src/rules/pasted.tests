test "typed lines are read, with or without needs" {
  expect read_interviews("Ada, $120, SSO, Audit log; API\n\n Bo ,9.50\n") == [
    Interview { name: "Ada", budget: 120, needs: ["SSO", "Audit log", "API"] },
    Interview { name: "Bo", budget: 9.50, needs: [] },
  ]
}

test "a spreadsheet's rows are read, without their heading" {
  expect read_interviews("Name\tBudget\tNeeds\r\nLee, Inc.\t$1,200\tSSO, API\t\r\n\t\t\r\n")
    == [Interview { name: "Lee, Inc.", budget: 1200, needs: ["SSO", "API"] }]
}

test "a line that can't be trusted is refused by its number" {
  for line in [
    "Bo",
    "Bo, lots, SSO",
    "Bo, -5",
    "Bo, 1,200, SSO",
    "Bo, 2000000",
    ", 50",
    `Bo, 5, a "b"`,
  ] {
    expect read_interviews("Ada, 50\n\n{line}") fails BadLine { line: 3, .. }
  }
}

expect read_interviews("Ada, unsure, SSO") fails BadLine { line: 1, .. }
expect read_interviews("Ada\t49,50") fails BadLine { line: 1, .. }
expect read_interviews("").is_empty()

test "no text makes the reader panic" (text: Text) {
  _ = read_interviews(text) catch _ {}
}

test "an amount that can't be read for certain is refused, and not taken for another" {
  for line in ["Ada, $1,200 a month, SSO", "Ada, 49,50€, SSO", "Ada\t1.200\tSSO", "Ada\t0,500"] {
    expect read_interviews(line) fails BadLine { line: 1, .. }
  }
}
