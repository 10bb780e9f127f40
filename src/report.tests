import ./board { Board }
import ./calendar { Calendar }
import ./travel
import ./samples { at, cv1_cover, hearing, new_york, sample_board, sample_roster }

fn move_lines(from: Hearing, to: Hearing, covered: Cover = Cover {}) -> List<Text> {
  text_of(moves("county", [Move { from, to }], sample_roster(), covered, new_york()))
    .lines()
    .map(text => copy text)
}

test "a move is shown in local time" {
  from = hearing("CV-1", "14:00", "15:00")
  to = Hearing { ..from, start: at("16:00") + 30s, end: at("15:00") + 24h, room: "4B" }
  expect move_lines(from, to) == [
    "RESCHEDULED Ada: county CV-1 hearing 1 moved from (2027-03-02 09:00-10:00 EST, Main room 1) "
      + "to (2027-03-02 11:00:30 to 2027-03-03 10:00 EST, Main room 4B)",
  ]
}

test "a move is told to the attorneys who were listed before or after it, and nobody else" {
  from = hearing("CV-1", "14:00", "15:00")
  lines = move_lines(from, Hearing { ..from, room: "2", attorneys: ["B2", "X9"] })
  expect lines.map(text => copy text.cut(':').0) == ["RESCHEDULED Ada", "RESCHEDULED Bo"]

  others = Hearing { ..from, attorneys: ["X9"] }
  expect move_lines(others, Hearing { ..others, room: "2" }).is_empty()
}

// Returns who's told that CV-1 has moved from March 2 to March 3, given rows that have a day in
// March, an attorney and a colleague.
fn told_of_move(before: [Text], after: [Text], rows: [Text]) -> Text {
  from = hearing("CV-1", "14:00", "15:00", counsel: before)
  to = Hearing { ..from, start: from.start + 24h, end: from.end + 24h, attorneys: after }
  covered = cv1_cover(rows.map(row => "2027-03-{row}"))
  move_lines(from, to, covered).map(text => text.cut(':').0.trim_prefix("RESCHEDULED ")).join(" ")
}

test "a move is also told to each colleague whose row holds before or after it, and to nobody twice" {
  expect told_of_move(["A1"], ["A1"], ["03,Ada,Cy", "02,Ada,Bo"]) == "Ada Cy Bo"
  expect told_of_move(["A1"], ["A1"], ["02,Ada,Bo", "03,Ada,Bo"]) == "Ada Bo"
  expect told_of_move(["A1"], ["A1", "B2"], ["02,Ada,Cy", "03,Ada,Bo"]) == "Ada Bo Cy"
  expect told_of_move(["A1"], ["A1"], ["04,Ada,Cy", "02,Bo,Cy"]) == "Ada"

  // The date and the attorney have to match in the same version.
  expect told_of_move(["A1"], ["B2"], ["03,Ada,Cy", "02,Bo,Cy"]) == "Ada Bo"
}

test "each line of a move is addressed to the attorney whom it names" {
  from = hearing("CV-1", "14:00", "15:00")
  move = Move { from, to: Hearing { ..from, room: "2", attorneys: ["B2"] } }
  lines = moves("county", [move], sample_roster(), Cover {}, new_york())
  expect lines.map(one => one.attorney) == ["Ada", "Bo"]
  expect lines.all(one => one.text.starts_with("RESCHEDULED {one.attorney}: "))
}

test "a court's text can't start a line of its own" {
  from = hearing("CV-1", "14:00", "15:00")
  expect move_lines(from, Hearing { ..from, room: "2\nRESOLVED Ada" }).size == 1
}

test "a hearing is added or dropped until the moment that it ends" {
  listed = Calendar.of([hearing("CV-1", "14:00", "15:00")])
  (kind, stored, fresh) =
    each(("ADDED", Calendar.empty(), listed), ("DROPPED", listed, Calendar.empty()))
  text = "{kind} Ada: county CV-1 hearing 1 (2027-03-02 09:00-10:00 EST, Main room 1)\n"
  expect changes("county", stored, fresh, sample_roster(), Cover {}, at("14:59"), new_york())
    == [Line { attorney: "Ada", text }]
  expect changes("county", stored, fresh, sample_roster(), Cover {}, at("15:00"), new_york())
    .is_empty()
}

// A version of CV-1 that ends at this minute past 15:00, and lists these of Ada, Bo and Cy.
type Minute = Int where 0 <= it <= 2
data Version { ends: Minute, lists: [Bool; 3] }

fn calendar_with(version: Version?) -> Calendar {
  drawn = version else return Calendar.empty()
  attorneys =
    List.filled_by(3, i => Text(if drawn.lists[i] { ["A1", "B2", "C3"][i] } else { "X9" }))
  Calendar.of([Hearing { ..hearing("CV-1", "14:00", "15:0{drawn.ends}"), attorneys }])
}

test "whoever is taken off a hearing is told, unless it's over in both calendars" (
  stored: Version?,
  fresh: Version?,
  now: Minute,
) {
  (older, newer) = (calendar_with(stored), calendar_with(fresh))
  text =
    text_of(changes("county", older, newer, sample_roster(), Cover {}, at("15:0{now}"), new_york()))

  was_to_come = stored is some(version) and now < version.ends
  is_to_come = fresh is some(version) and now < version.ends
  for i, name in ["Ada", "Bo", "Cy"] {
    was_listed = stored is some(version) and version.lists[i]
    is_listed = fresh is some(version) and version.lists[i]
    expect text.contains("DROPPED {name}: ")
      == (was_listed and not is_listed and (was_to_come or is_to_come))
    expect text.contains("ADDED {name}: ") == (is_listed and not was_listed and is_to_come)
  }
}

// Returns what's reported of a second hearing, after one in Main from 14:00 to 15:00 UTC.
fn news_of(start: Str, building: Str) -> News {
  listed =
    Calendar.of([hearing("CV-1", "14:00", "15:00"), hearing("CV-2", start, "17:00", building)])
  var all = sample_board(travel.parse("from,to,minutes\nMain,Annex,20"))
  all.set_calendar("county", listed)
  all.review(at("06:00"))
}

test "each finding says why" {
  expect review_text(news_of("15:10", "Annex"), new_york())
    == "CONFLICT Ada: county CV-1 hearing 1 (2027-03-02 09:00-10:00 EST, Main room 1) and "
      + "county CV-2 hearing 1 (2027-03-02 10:10-12:00 EST, Annex room 1): "
      + "10 min apart, but travel takes 20 min\n"

  overlap = review_text(news_of("14:30", "Island"), new_york())
  expect overlap.starts_with("CONFLICT Ada: ") and overlap.ends_with(": they overlap\n")

  unknown = review_text(news_of("16:00", "Island"), new_york())
  expect unknown.starts_with("UNCHECKED Ada: ") and unknown.contains(": 60 min apart, and the")
}

test "a resolved finding names its hearings" {
  expect review_text(News { resolved: news_of("15:10", "Annex").raised }, new_york())
    == "RESOLVED Ada: county CV-1 hearing 1 and county CV-2 hearing 1\n"
}

test "a gap that isn't whole minutes isn't rounded" { expect length(9m + 59s) == "9m59s" }

test "any two hearings make one line, which begins with its kind and attorney" (
  a: Hearing,
  b: Hearing,
  travel_time: Duration?,
) {
  clash = conflicts.Clash {
    first: Booking { court: "county", hearing: a },
    second: Booking { court: "federal", hearing: b },
  }

  finding = Finding { attorney: "Ada", clash, verdict: :conflict, travel_time }
  moved = moves(
    "county",
    [Move { from: Hearing { ..a, attorneys: ["A1"] }, to: Hearing { ..b, attorneys: [] } }],
    sample_roster(),
    Cover {},
    new_york(),
  )
  text = text_of(moved) + review_text(News { raised: [finding], resolved: [finding] }, new_york())
  expect text.lines().map(each_line => copy each_line.cut(':').0)
    == ["RESCHEDULED Ada", "CONFLICT Ada", "RESOLVED Ada"]
}

// ## Shared building names, against a model

// These aren't in character-code order, which the lines have to be.
table ModelCourt | title: Str {
  federal        | "federal"
  county         | "county"
  second         | "2nd"
}

table Place | title: Str {
  annex     | "annex"
  eglise    | "Église"
  main      | "Main"
}

// A hearing is over from round `ends` on.
type Round = Int where 0 <= it <= 12
data Sitting { place: Place, ends: Round, is_ours: Bool, is_bos: Bool }
data Posting { court: ModelCourt, sittings: [Sitting; 3] }

// A court's config may give one of its buildings the firm's name for it, or its own name again.
data Renaming { from: Place, to: Place }

fn Sitting.hearing(self, id: Int) -> Hearing {
  number = if not @is_ours { "X9" } else if @is_bos { "B2" } else { "A1" }
  sample = hearing("CV-1", "08:00", "09:00", @place.title)
  Hearing { ..sample, id: "{id}", end: at("09:00") + 1m * @ends, attorneys: [number] }
}

fn Posting.post(self, renaming: Renaming?, edit all: Board) {
  var buildings = Map<Text, calendar.Name>()
  if renaming is some(Renaming { from, to }) { buildings[from.title] = to.title }
  listed = Calendar.of(List.filled_by(3, i => @sittings[i].hearing(i)))
  all.set_calendar(@court.title, listed, buildings)
}

fn model_ambiguities(postings: [Posting], renamings: [Renaming?], round: Int) -> List<Text> {
  var lines = List<Text>()
  for place in [Place.main, Place.annex, Place.eglise] {
    courts = [ModelCourt.second, ModelCourt.county, ModelCourt.federal].filter(court => {
      latest = postings.last_where(posting => posting.court == court) else return false
      latest.sittings.any(sitting => {
        named = match renamings[Int(court)] {
          some(renaming) if renaming.from == sitting.place => renaming.to
          else => sitting.place
        }

        sitting.is_ours and round < sitting.ends and named == place
      })
    })

    if courts.size < 2 or courts.all(court => renamings[Int(court)]?.to == place) { continue }
    titles = courts.map(court => court.title).join(", ")
    lines.push("AMBIGUOUS building {place.title} ({titles}): taken to be one building")
  }

  lines
}

test "each review begins with the shared names that are in doubt, and repeats none" (
  renamings: [Renaming?; 3],
  postings: [Posting; 10],
) {
  var all = sample_board(travel.parse("from,to,minutes")), told = List<Text>()
  for round, posting in postings {
    posting.post(renamings[Int(posting.court)], edit all)
    text = review_text(all.review(at("09:00") + 1m * round), new_york())
    expected =
      model_ambiguities(postings[..round + 1], renamings, round).filter(one => not told.has(one))
    expect text.starts_with(expected.map(one => "{one}\n").join(""))
    expect text.count("AMBIGUOUS") == expected.size
    told += expected
  }
}
