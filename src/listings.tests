import ./samples { calendar_json, hearing }

const body = `
  {"court": "County", "hearings": [{"case": "CV-1", "id": "1", "judge": "Hale",
    "start": "2027-03-02T04:00:00-05:00", "end": "2027-03-02T10:00:00Z",
    "building": "Main", "room": "1", "attorneys": ["A1"]}]}
  `

test "a calendar is read whatever its offsets and extra fields" {
  expect parse(body).entries.values() == [:sound(hearing("CV-1", "09:00", "10:00"))]
}

test "broken JSON, or an entry with no readable case and id, gets the calendar refused" {
  bad = each(
    "\{\}",
    "<html>",
    body.first_bytes(body.size - 1),
    body.replace(`"Hale"`, "Hale"),
    body.replace(`"case"`, `"matter"`),
    body.replace(`"CV-1"`, `" "`),
    body.replace(`"id": "1"`, `"id": 1`),
    body.replace(`"id": "1"`, `"id": "1", "id": "2"`),
    body.replace("}]}", "}, null]}"),
  )
  expect parse(bad) fails json.Error { .. }
}

test "a refusal says which entry is at fault" {
  expect parse(body.replace("}]}", `}, {"id": "2"}]}`)) fails json.Error {
    path: "hearings[1].case",
    ..,
  }
}

fn only_set_aside(text: Str) -> SetAside {
  [:set_aside(aside)] = parse(text).entries.values() else panic("one hearing is set aside")
  expect aside.key() == HearingKey { case: "CV-1", id: "1" }
  aside
}

test "a faulty hearing is set aside with its attorneys, and the reason names the fault" {
  (bad, word) = each(
    (body.replace("10:00:00Z", "09:00:00Z"), "has to end after it starts"),
    (body.replace("10:00:00Z", "10:00:00"), "end"),
    (body.replace("Main", " "), "building"),
    (body.replace(`"room": "1"`, `"room": "1", "room": "2"`), "room"),
  )
  aside = only_set_aside(bad)
  expect aside.attorneys == ["A1"] and aside.reason.contains(word)
}

test "attorneys that can't be read aren't taken for an empty list" {
  member = each(
    `"counsel": ["A1"]`,
    `"attorneys": null`,
    `"attorneys": "A1"`,
    `"attorneys": ["X9", null]`,
    `"attorneys": ["A1"], "attorneys": []`,
  )
  expect only_set_aside(body.replace(`"attorneys": ["A1"]`, member)).attorneys is none
}

test "a hearing that's listed again is set aside with the attorneys of all its entries" {
  entries = ["X9", "A1", "B2"].map(number => hearing("CV-1", "09:00", "10:00", counsel: [number]))

  expect only_set_aside(calendar_json(entries)) == SetAside {
    case: "CV-1",
    id: "1",
    attorneys: ["X9", "A1", "B2"],
    reason: "it's listed twice",
  }

  unreadable = each(`["X9"]`, `["A1"]`, `["B2"]`)
  expect only_set_aside(calendar_json(entries).replace(unreadable, "7")).attorneys is none
}
