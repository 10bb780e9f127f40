import ./samples { at, hearing }

test "a hearing that's listed twice is refused" {
  listed: List<Hearing> = [hearing("CV-1", "09:00", "10:00"), hearing("CV-1", "11:00", "12:00")]
  expect Calendar.of(listed) fails RepeatedHearing { .. }
}

test "a change of time, length, room or building is a move" {
  from = hearing("CV-1", "09:00", "10:00")
  to = each(
    Hearing { ..from, start: at("09:30") },
    Hearing { ..from, end: at("10:30") },
    Hearing { ..from, room: "2" },
    Hearing { ..from, building: "Annex" },
  )
  expect moves(Calendar.of([from]), Calendar.of([to])) == [Move { from, to }]
}

test "a new or dropped hearing isn't a move, and nor is a change of attorneys" {
  from = hearing("CV-1", "09:00", "10:00")
  other = each(
    Hearing { ..from, id: "2", room: "2" },
    Hearing { ..from, case: "CV-2", room: "2" },
    Hearing { ..from, attorneys: ["B2"] },
  )
  expect moves(Calendar.of([from]), Calendar.of([other])).is_empty()
  expect moves(Calendar.empty(), Calendar.of([from])).is_empty()
  expect moves(Calendar.of([from]), Calendar.empty()).is_empty()
}

test "the order of a calendar doesn't matter" {
  first = hearing("CV-1", "09:00", "10:00")
  second = hearing("CV-2", "11:00", "12:00")
  expect moves(Calendar.of([first, second]), Calendar.of([second, first])).is_empty()
}
