import tasks
import ./calendar { Calendar, Hearing, Name }
import ./samples { at, hearing, sample_board, sample_roster }

fn walk_of(minutes: Int) -> TravelTable { travel.parse("from,to,minutes\nMain,Annex,{minutes}") }

fn Board.list(edit self, court: Str, take hearings: List<Hearing>) {
  @set_calendar(court, Calendar.of(hearings))
}

// Reviews the board, and returns "+name" for each raised finding and "-name" for each resolved one.
fn Board.changes(edit self, now: Str = "06:00") -> Text {
  news = @review(at(now))
  raised = news.raised.map(finding => "+{finding.attorney}")
  (raised + news.resolved.map(finding => "-{finding.attorney}")).join(" ")
}

// Ada has ten minutes for a walk that takes twenty, and that has been reported.
fn board_with_conflict() -> Board {
  var board = sample_board(walk_of(20))
  board.list("county", [hearing("CV-1", "09:00", "10:00")])
  board.list("federal", [hearing("CV-1", "10:10", "11:00", "Annex")])
  expect board.changes() == "+Ada"
  board
}

test "only an attorney of the firm who is in both hearings is double-booked" {
  var board = sample_board(walk_of(20))
  first = hearing("CV-1", "09:00", "10:00", counsel: ["A1", "FED-A", "B2", "X9"])
  board.list("county", [first])
  expect board.changes() == ""

  board.list("federal", [Hearing { ..first, attorneys: ["FED-A", "X9"] }])
  expect board.changes() == "+Ada"
}

test "a conflict is reported once, even if the other side's counsel changes" {
  var board = board_with_conflict()
  expect board.changes() == ""

  board.list("county", [hearing("CV-1", "09:00", "10:00", counsel: ["A1", "X9"])])
  expect board.changes() == ""
}

test "a conflict that changes is reported again, and isn't called resolved" {
  var board = board_with_conflict()
  board.list("county", [hearing("CV-1", "10:30", "11:30")])
  expect board.changes() == "+Ada"
}

test "hearings of one case are told apart by their ids" {
  var board = sample_board(walk_of(20))
  first = hearing("CV-1", "09:00", "10:00")
  board.list("county", [first, Hearing { ..first, id: "2" }, Hearing { ..first, id: "3" }])
  expect board.changes() == "+Ada +Ada +Ada"
}

test "a conflict is resolved by a move, a dropped hearing or a shorter walk" {
  var board = board_with_conflict()
  match each(0..3) {
    0 => board.list("county", [hearing("CV-1", "08:00", "09:00")])
    1 => board.list("county", [])
    else => board.set_travel(walk_of(10))
  }

  expect board.changes() == "-Ada"
  expect board.changes() == ""
}

test "a conflict lapses quietly once both hearings have ended" {
  var board = board_with_conflict()
  expect board.findings(at("10:59")).size == 1
  expect board.changes(now: "11:00") == ""
  expect board.reported.is_empty()
}

// ## A calendar that keeps its past

// Ada's hearings on earlier days, `per_day` at a time, as at a calendar call.
fn past_hearings(count: Int, per_day: Int) -> List<Hearing> {
  List.filled_by(count, n => {
    ago = 24h * (1 + n / per_day)
    sample = hearing("OLD-{n}", "09:00", "12:00", if n % 2 == 0 { "Main" } else { "Annex" })
    Hearing { ..sample, start: sample.start - ago, end: sample.end - ago }
  })
}

// Returns how many findings there are. The test fails if that needs over 16 MiB.
fn count_in_little_memory(take listed: List<Hearing>, walk: Int) -> Int {
  var board = sample_board(walk_of(walk))
  board.list("county", listed)
  tasks.isolated(limits: tasks.Limits { memory: 16 << 20 }, () => board.findings(at("06:00")).size)
}

test "ten past calendar calls of 200 cases take little memory" {
  expect count_in_little_memory(past_hearings(2000, per_day: 200), walk: 20) == 0
}

type PerDay = Int where 1 <= it <= 2000
type Walk = Int where 0 <= it <= 100_000

test "memory goes with the findings, however the past is laid out" (per_day: PerDay, walk: Walk) {
  var listed = past_hearings(2000, per_day)
  expect count_in_little_memory(listed, walk) == 0

  // A trial that has run through all of them, and isn't over, still conflicts with each.
  trial = hearing("TRIAL", "09:00", "17:00")
  listed.push(Hearing { ..trial, start: trial.start - 24h * 2001 })
  expect count_in_little_memory(listed, walk) == 2000
}

// ## Against a model

type ModelCourt = county | federal
type ModelCase = theft | fraud
type ModelId = first | second
type ModelBuilding = main | annex | island
type Counsel = ada | ada_by_both_numbers | bo | ada_and_bo | another_firm
type Ticks = Int where 0 <= it <= 4

// Times are in ticks of ten minutes from 09:00, and few enough that hearings often meet.
data Slot {
  court: ModelCourt,
  case: ModelCase,
  id: ModelId,
  start: Ticks,
  extra_length: Ticks,
  building: ModelBuilding,
  counsel: Counsel,
}

type Step = schedule(Slot) | drop_oldest | set_walk(Ticks) | tick

// Each round schedules a hearing, may take another step, and is followed by a review. Their number
// is fixed, since a generated list is mostly too short for a hearing in a conflict to move.
type Rounds = [(Slot, Step?); 12]

fn Slot.title(self) -> Text { "{@court.name} {@case.name} {@id.name}" }

fn Slot.end(self) -> Int { @start + 1 + @extra_length }

table bar_numbers_of(counsel: Counsel) -> Str {
  :ada                 => "X9,a1"
  :ada_by_both_numbers => "FED-A,A1"
  :bo                  => " B2"
  :ada_and_bo          => "B2,FED-A"
  :another_firm        => "X9"
}

table attends(name: Str, counsel: Counsel) -> Bool {
  "Ada" | :ada or :ada_by_both_numbers or :ada_and_bo => true
  "Bo"  | :bo or :ada_and_bo => true
  _     | _                  => false
}

// The federal court's "main" is the firm's "annex". The table has no row for the island.
fn Slot.firms_building(self) -> ModelBuilding {
  if @court is :federal and @building is :main { :annex } else { @building }
}

fn Slot.hearing(self) -> Hearing {
  Hearing {
    case: @case.name,
    id: @id.name,
    start: at("09:00") + 10m * @start,
    end: at("09:00") + 10m * @end(),
    building: @building.name,
    room: "1",
    attorneys: bar_numbers_of(@counsel).split(',').map(number => copy number),
  }
}

// What an attorney is told of two hearings. `subject` stays the same while they move.
data Alert { subject: Text, detail: Text, ends: Int }

fn model_alerts(slots: [Slot], walk: Int, now: Int) -> List<Alert> {
  var alerts = List<Alert>()
  for name in ["Ada", "Bo"] {
    own = slots.filter(slot => attends(name, slot.counsel)).sorted_by(slot => slot.title())
    for i, b in own {
      for a in own[..i] {
        (from, to) = (a.firms_building(), b.firms_building())
        needed: Int? = if from == to {
          0
        } else if from is :island or to is :island {
          none
        } else {
          walk
        }

        free = max(a.start, b.start) - min(a.end(), b.end())
        verdict = if free < (needed else 0) { "conflict" } else { "unchecked" }
        ends = max(a.end(), b.end())
        if free >= (needed else 72) or ends <= now { continue }

        times = "{a.start}-{a.end()} {from.name}, {b.start}-{b.end()} {to.name}"
        detail = "{verdict} {times}, walk {needed else -1}"
        alerts.push(Alert { subject: "{name}: {a.title()}, {b.title()}", detail, ends })
      }
    }
  }

  alerts.sorted_by(alert => alert.subject[..])
}

fn ticks(moment: Moment) -> Int { (moment - at("09:00")) / 10m }

fn Booking.title(self) -> Text { "{@court} {@hearing.case} {@hearing.id}" }

fn Booking.span(self) -> Text {
  "{ticks(@hearing.start)}-{ticks(@hearing.end)} {@hearing.building}"
}

fn as_alerts(findings: [Finding]) -> List<Alert> {
  alerts = findings.map(finding => {
    (first, second) = (finding.clash.first, finding.clash.second)
    (a, b) = if first.title() < second.title() { (first, second) } else { (second, first) }
    walk = finding.travel_time.map(time => time / 10m) else -1
    Alert {
      subject: "{finding.attorney}: {a.title()}, {b.title()}",
      detail: "{finding.verdict.name} {a.span()}, {b.span()}, walk {walk}",
      ends: ticks(max(a.hearing.end, b.hearing.end)),
    }
  })

  alerts.sorted_by(alert => alert.subject[..])
}

fn model_table(walk: Int) -> TravelTable { travel.parse("from,to,minutes\nmain,annex,{walk * 10}") }

fn Board.post_slots(edit self, court: ModelCourt, slots: [Slot]) {
  listed = Calendar.of(slots.filter(slot => slot.court == court).map(slot => slot.hearing()))
  var buildings = Map<Text, Name>()
  if court is :federal { buildings["main"] = "annex" }
  @set_calendar(court.name, listed, buildings)
}

test "the news is what changed in a plain check of every pair" (rounds: Rounds) {
  var slots = List<Slot>(), walk = 2, now = 0, told = List<Alert>()
  var board = sample_board(model_table(walk))
  for (scheduled, other_step) in rounds {
    var steps: List<Step> = [:schedule(scheduled)]
    if other_step is some(step) { steps.push(step) }
    for step in steps {
      match step {
        :schedule(slot) => {
          slots.retain(other => other.title() != slot.title())
          slots.push(slot)
          board.post_slots(slot.court, slots)
        }
        :drop_oldest => if not slots.is_empty() {
          dropped = slots.remove(0)
          board.post_slots(dropped.court, slots)
        }
        :set_walk(length) => {
          walk = length
          board.set_travel(model_table(walk))
        }
        :tick => now += 1
      }
    }

    news = board.review(at("09:00") + 10m * now)
    standing = model_alerts(slots, walk, now)
    gone = told.filter(was => not standing.any(alert => alert.subject == was.subject))
    expect as_alerts(news.raised) == standing.filter(alert => not told.has(alert))
    expect as_alerts(news.resolved) == gone.filter(was => was.ends > now)
    told = standing
  }
}
