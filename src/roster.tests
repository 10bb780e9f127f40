import ./samples { sample_roster }

test "attorneys are found by any of their numbers, whatever the case or padding" {
  expect sample_roster().names_for(["X9", " b2", "A1", "FED-A"]) == ["Bo", "Ada"]
  expect sample_roster().names_for(["A", "A11", ""]).is_empty()
}

test "a name or a number can't be listed twice" {
  ada = Attorney { name: "Ada", bar_numbers: ["A1"] }
  other = each(
    Attorney { name: "Ada", bar_numbers: ["B2"] },
    Attorney { name: "Bo", bar_numbers: ["a1"] },
  )
  expect Roster.of([ada, other]) fails ListedTwice { .. }
}
