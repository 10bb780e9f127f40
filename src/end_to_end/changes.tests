// Hearings that are moved, dropped and added.
import server/scenarios { CommandResult, Peers, run_command }
import ./calendar_model { ModelRow, first_of_each, model_news }
import ./harness {
  Courts, after_first_calendar, hearing_at, once, output_when_down, pass_on, statuses,
  store_pending, stored_court, with_firm, write_config,
}
import ./lines { ada_added, ada_adjourned, ada_dropped, ada_moved, at_nine, at_two, long_past }

with scenarios, Peers = Courts {}

test "a hearing that's relisted is reported as dropped, and then as added" {
  after_first_calendar(() => {
    expect pass_on([]) == CommandResult { stdout: ada_dropped }
    expect pass_on([hearing_at("14:00", "CV-1"), hearing_at("09:00", "CV-0", day: "2020-03-04")])
      == CommandResult { stdout: ada_added }
    expect run_command(once) == CommandResult {} and statuses("county") == [200, 200, 200, 304]
  })
}

test "a hearing that moves and changes hands is reported to both attorneys" {
  after_first_calendar(() => {
    expect pass_on([hearing_at("14:00", "CV-1", ["NY-1002"])]) == CommandResult {
      stdout: ada_moved
        + ada_moved.replace("Ada Lin", "Bo Park")
        + "DROPPED Ada Lin: county CV-1 hearing 1 {at_nine}: change of attorneys\n"
        + "ADDED Bo Park: county CV-1 hearing 1 {at_two}: change of attorneys\n",
    }
  })
}

test "an attorney who's taken off a past hearing as it's adjourned is told" {
  with_firm(() => {
    past = [("09:00", "CV-1"), ("11:00", "CV-2"), ("13:00", "CV-3")].map(
      ((start, case)) => hearing_at(start, case, day: "2020-01-06")
    )
    write_config([stored_court("county", past)])

    // Bo is also given CV-2, and CV-3 is dropped, but those two are over.
    fresh = [
      hearing_at("09:00", "CV-1", ["NY-1002"]),
      hearing_at("11:00", "CV-2", ["NY-1002"], "2020-01-06"),
    ]
    store_pending("county", fresh)
    expect output_when_down()
      == ada_adjourned
        + ada_adjourned.replace("Ada Lin", "Bo Park")
        + "DROPPED Ada Lin: county CV-1 hearing 1 {long_past}: change of attorneys\n"
        + "ADDED Bo Park: county CV-1 hearing 1 {at_nine}: change of attorneys\n"
  })
}

test "each pass tells of every move, and of everyone who's put on or taken off a hearing" (
  calendars: [[ModelRow?; 4]; 4],
) {
  set_time_limit(120s)
  with_firm(() => {
    var stored: List<ModelRow>? = none
    for drawn in calendars {
      fresh = first_of_each(drawn)
      stdout = if stored is some(rows) { model_news(rows, fresh) } else { "" }
      expect pass_on(fresh.map(row => row.hearing())) == CommandResult { stdout }
      stored = fresh
    }
  })
}
