import ./samples { at, hearing }

const body = `
  {"court": "County", "hearings": [{"case": "CV-1", "id": "1", "judge": "Hale",
    "start": "2027-03-02T04:00:00-05:00", "end": "2027-03-02T10:00:00Z",
    "building": "Main", "room": "1", "attorneys": ["A1"]}]}
  `

test "a calendar is read whatever its offsets and extra fields" {
  expect parse(body).hearings.values() == [hearing("CV-1", "09:00", "10:00")]
}

test "a body that isn't a whole, valid calendar is refused" {
  bad = each(
    "\{\}",
    "<html>",
    body.first_bytes(body.size - 1),
    body.replace("10:00:00Z", "09:00:00Z"),
    body.replace("10:00:00Z", "10:00:00"),
    body.replace("Main", " "),
    body.replace("attorneys", "counsel"),
  )
  expect parse(bad) fails json.Error { .. }
}

test "a hearing that's listed twice is refused" {
  listed: List<Hearing> = [hearing("CV-1", "09:00", "10:00"), hearing("CV-1", "11:00", "12:00")]
  expect Calendar.of(listed) fails RepeatedHearing { .. }
}

test "a change of time, length, room or building is a move" {
  from = hearing("CV-1", "09:00", "10:00")
  to = each(
    Hearing { ..from, start: at("09:30") },
    Hearing { ..from, end: at("10:30") },
    Hearing { ..from, room: "2" },
    Hearing { ..from, building: "Annex" },
  )
  expect moves(Calendar.of([from]), Calendar.of([to])) == [Move { from, to }]
}

test "a new or dropped hearing isn't a move, and nor is a change of attorneys" {
  from = hearing("CV-1", "09:00", "10:00")
  other = each(
    Hearing { ..from, id: "2", room: "2" },
    Hearing { ..from, case: "CV-2", room: "2" },
    Hearing { ..from, attorneys: ["B2"] },
  )
  expect moves(Calendar.of([from]), Calendar.of([other])).is_empty()
  expect moves(Calendar.empty(), Calendar.of([from])).is_empty()
  expect moves(Calendar.of([from]), Calendar.empty()).is_empty()
}

test "the order of a calendar doesn't matter" {
  first = hearing("CV-1", "09:00", "10:00")
  second = hearing("CV-2", "11:00", "12:00")
  expect moves(Calendar.of([first, second]), Calendar.of([second, first])).is_empty()
}
