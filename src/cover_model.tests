// Cover and suggestions against a plain model, which is written from the rules' own words.
import zone { Zone }
import ./board { Board, News }
import ./calendar { Calendar, Hearing, HearingRef }
import ./conflicts { Booking }
import ./cover { Cover }
import ./samples { at, cover_csv, parse_cover, sample_roster }
import ./travel

table Person | title: Str | number: Str {
  ada        | "Ada"      | "A1"
  bo         | "Bo"       | "B2"
  cy         | "Cy"       | "C3"
}

// These are in the order of court, case and id.
table Matter | court: Str | case: Str | id: Str {
  first      | "county"   | "CV-1"    | "1"
  second     | "county"   | "CV-1"    | "2"
  third      | "county"   | "CV-2"    | "1"
  fourth     | "federal"  | "CV-1"    | "1"
}

// Times are in ticks of four hours from the start of 2027-03-02, so a day has six.
type Start = Int where 0 <= it <= 11
type Ticks = Int where 0 <= it <= 4
type Day = Int where 0 <= it <= 1

// The table has no row for the island.
type Place = main | annex | island

data Slot { start: Start, extra_length: Ticks, place: Place, listed: [Person?; 2] }
data Row { matter: Matter, day: Day, attorney: Person, colleague: Person }
data World { slots: [Slot?; 4], rows: List<Row>, walk: Ticks, now: Int }

fn Slot.end(self) -> Int { @start + 1 + @extra_length }

fn Matter.title(self) -> Text { "{@court} {@case} {@id}" }

fn Row.title(self) -> Text { "{@matter.title()} day {@day} {@attorney.title}" }

// ## The model

fn World.status(self, row: Row) -> Str {
  slot = @slots[Int(row.matter)] else return "not on the calendar"
  if slot.start / 6 != row.day { return "on another day" }
  if slot.listed.has(row.attorney) { "holds" } else { "attorney not listed" }
}

fn World.is_booked(self, person: Person, matter: Matter) -> Bool {
  slot = @slots[Int(matter)] else return false
  holding = @rows.filter(row => row.matter == matter and @status(row) == "holds")
  holding.any(row => row.colleague == person)
    or (slot.listed.has(person) and not holding.any(row => row.attorney == person))
}

fn World.verdict(self, one: Matter, other: Matter) -> Str {
  (some(a), some(b)) = (@slots[Int(one)], @slots[Int(other)]) else return "clear"
  if one == other or max(a.end(), b.end()) <= @now { return "clear" }
  gap = max(a.start, b.start) - min(a.end(), b.end())
  if gap < 0 { return "conflict" }
  if a.place == b.place { return "clear" }
  if a.place is :island or b.place is :island {
    return if gap < 3 { "unchecked" } else { "clear" }
  }

  if gap < @walk { "conflict" } else { "clear" }
}

fn World.findings(self) -> List<Text> {
  var found = List<Text>()
  for person in Person.all {
    own = Matter.all.filter(matter => @is_booked(person, matter))
    for i, b in own {
      for a in own[..i] {
        if @verdict(a, b) == "clear" { continue }
        found.push("{person.title}: {a.title()}, {b.title()} {@verdict(a, b)}")
      }
    }
  }

  found.sorted()
}

fn World.free_for(self, matter: Matter) -> List<Person> {
  Person.all.filter(person => {
    Matter.all.all(other => not @is_booked(person, other) or @verdict(matter, other) == "clear")
  })
}

fn World.in_conflict(self) -> List<Matter> {
  wanted = Matter.all.filter(matter => {
    slot = @slots[Int(matter)] else return false
    @now < slot.end() and Person.all.any(person => {
      @is_booked(person, matter) and Matter.all.any(other => {
        @is_booked(person, other) and @verdict(matter, other) == "conflict"
      })
    })
  })

  wanted.sorted_by(matter => @slots[Int(matter)]?.start else panic("it's on the calendar"))
}

fn World.free_lines(self) -> List<Text> {
  @in_conflict().map(matter => {
    "{matter.title()}: {@free_for(matter).map(person => person.title).join(", ")}"
  })
}

// The line for a row, if it has one.
fn World.line(self, row: Row) -> Text? {
  who = "{row.title()} {row.colleague.title}"
  if @status(row) != "holds" {
    is_to_come = @slots[Int(row.matter)] is some(stored) and @now < stored.end()
    return if row.day < @now / 6 and not is_to_come { none } else { "{who} {@status(row)}" }
  }

  slot = try @slots[Int(row.matter)]
  if slot.end() <= @now { none } else { "{who} {slot.start}-{slot.end()} {slot.place.name}" }
}

// Adds the row, or gives an existing one to its colleague. Someone's own hearing needs no row.
fn World.give(edit self, row: Row) {
  @rows.retain(other => other.title() != row.title())
  if row.colleague != row.attorney { @rows.push(row) }
}

// ## The real board

fn moment(tick: Int) -> Moment { at("00:00") + 4h * tick }

fn tick(time: Moment) -> Int { (time - at("00:00")) / 4h }

fn World.cover(self) -> Cover {
  rows = @rows.map(row => {
    hearing = "{row.matter.court},{row.matter.case},{row.matter.id},2027-03-0{2 + row.day}"
    "{hearing},{row.attorney.title},{row.colleague.title}"
  })

  parse_cover(cover_csv(rows))
}

fn World.post(self, court: Str, edit all: Board) {
  listed = Matter.all.filter(matter => matter.court == court).filter_map(matter => {
    slot = try @slots[Int(matter)]
    Hearing {
      case: matter.case,
      id: matter.id,
      start: moment(slot.start),
      end: moment(slot.end()),
      building: slot.place.name,
      room: "1",
      attorneys: slot.listed.map(person => Text(person?.number else "X9")),
    }
  })

  all.set_calendar(court, Calendar.of(listed))
}

fn World.board(self) -> Board {
  times = travel.parse("from,to,minutes\nmain,annex,{@walk * 240}")
  var all = Board.new(sample_roster(), Zone.new_utc(), times, @cover(), should_suggest: true)
  for court in ["county", "federal"] { @post(court, edit all) }
  all
}

fn HearingRef.title(self) -> Text { "{@court} {@case} {@id}" }

fn finding_lines(findings: [board.Finding]) -> List<Text> {
  lines = findings.map(finding => {
    pair =
      [finding.clash.first.ref().title(), finding.clash.second.ref().title()].sorted().join(", ")
    "{finding.attorney}: {pair} {finding.verdict.name}"
  })

  lines.sorted()
}

fn News.cover_lines(self) -> List<Text> {
  @cover.map(notice => {
    duty = notice.duty
    row = "{duty.hearing.title()} day {duty.date.day - 2} {duty.attorney}"
    match notice.status {
      :holds(Booking { hearing, .. }) =>
        "{row} {notice.colleague} {tick(hearing.start)}-{tick(hearing.end)} {hearing.building}"
      :lapsed(lapse) => "{row} {notice.colleague} {lapse.reason}"
    }
  })
}

fn News.free_lines(self) -> List<Text> {
  @free.map(one => "{one.hearing.title()}: {one.names.join(", ")}")
}

// ## The tests

fn world_of(slots: [Slot; 4], rows: [Row], walk: Ticks, now: Int) -> World {
  var world = World { slots: [slots[0], slots[1], slots[2], slots[3]], rows: [], walk, now }
  for row in rows { world.give(row) }
  world
}

// A round may change a hearing, the table and the time together, as one poll can.
data Round { matter: Matter, slot: Slot?, is_polled: Bool, row: Row?, does_time_pass: Bool }

test "each review says what the model does, as hearings, rows and the time change" (
  slots: [Slot; 4],
  rows: [Row; 8],
  walk: Ticks,
  rounds: [Round; 14],
) {
  var world = world_of(slots, rows, walk, now: 0)
  var all = world.board(), earlier = World { ..world, slots: [none, none, none, none] }
  var last_lines = Map<Text, Text>()
  for round in rounds {
    if round.does_time_pass { world.now += 1 }
    if round.is_polled {
      world.slots[Int(round.matter)] = round.slot
      world.post(round.matter.court, edit all)
    }

    if round.row is some(row) { world.give(row) }
    all.set_cover(world.cover())

    var expected = List<(Text, Text)>()
    for row in earlier.rows {
      if earlier.status(row) != "holds" or world.rows.has(row) { continue }
      latest = world.slots[Int(row.matter)] else earlier.slots[Int(row.matter)]
      if latest is some(slot) and world.now < slot.end() {
        expected.push((row.title(), "{row.title()} {row.colleague.title} row removed"))
      }
    }

    for row in world.rows {
      line = world.line(row) else continue
      if last_lines.get(row.title()) != line { expected.push((row.title(), line)) }
    }

    for (title, line) in expected { last_lines[title] = line }

    // A copy that has said nothing yet shows all that stands.
    var fresh = world.board()
    expect finding_lines(fresh.review(moment(world.now)).raised) == world.findings()

    news = all.review(moment(world.now))
    expect news.cover_lines() == expected.map(((_, line)) => line)
    expect news.free_lines()
      == world.free_lines().filter(line => not earlier.free_lines().has(line))
    raised = finding_lines(news.raised)
    expect raised.all(line => world.findings().has(line))
    expect world.findings().all(line => earlier.findings().has(line) or raised.has(line))
    earlier = world
  }
}

test "giving a hearing to someone who's named as free never earns them a line" (
  slots: [Slot; 4],
  rows: [Row; 8],
  walk: Ticks,
  now: Ticks,
) {
  world = world_of(slots, rows, walk, now)
  var all = world.board()
  for suggestion in all.review(moment(now)).free {
    title = suggestion.hearing.title()
    matter = Matter.all.first_where(one => one.title() == title) else panic("it's a matter")
    for colleague in Person.all.filter(person => suggestion.names.has(person.title)) {
      for attorney in Person.all {
        var changed = copy world, later = copy all
        changed.give(Row { matter, day: slots[Int(matter)].start / 6, attorney, colleague })
        later.set_cover(changed.cover())
        expect not later.review(moment(now)).raised.any(one => one.attorney == colleague.title)
      }
    }
  }
}
