// The firm's table of travel times between buildings.
import csv
import ./calendar { Name }

pub data Route { from: Text, to: Text }

spec fn Route.joins(self, a: Str, b: Str) -> Bool {
  (@from == a and @to == b) or (@from == b and @to == a)
}

// Each row of the file is stored in both directions.
pub type TravelTable { pub readonly times: Map<Route, Duration>, pub readonly longest: Duration }
  claim every route, time in @times { @times.get(Route { from: route.to, to: route.from }) == time }
  claim every _, time in @times { 0s <= time <= @longest }

pub fn TravelTable.empty() -> TravelTable { TravelTable { times: Map(), longest: 0s } }

// Returns none if the buildings differ and the table has no row for them.
pub fn TravelTable.time_between(self, from: Str, to: Str) -> Duration? {
  claim result == if from == to { 0s } else { @times.get(Route { from, to }) }

  if from == to { 0s } else { @times.get(Route { from, to }) }
}

type Minutes = Int where it >= 0

// Returns false, and changes nothing, if these buildings already have another travel time.
pub fn TravelTable.add(edit self, from: Str, to: Str, minutes: Minutes) -> Bool {
  // A row is refused only if it contradicts what's known.
  claim (not result) == ((old self).time_between(from, to) is some(known) and known != 1m * minutes)
  claim if not result { identical(self, old self) }

  // The row's time then holds in both directions, and every other route is as it was.
  claim if result {
    @time_between(from, to) == 1m * minutes and @time_between(to, from) == 1m * minutes
  }

  claim every other: Route {
    other.joins(from, to) or @times.get(other) == (old @times).get(other)
  }

  time = 1m * minutes
  if @time_between(from, to) is some(known) { return known == time }

  @longest = max(@longest, time)
  @times[Route { from, to }] = time
  @times[Route { from: to, to: from }] = time
  true
}

data Row is csv.Csv { from: Name, to: Name, minutes: Minutes }

spec fn Row.joins(self, a: Str, b: Str) -> Bool {
  (@from.trim() == a and @to.trim() == b) or (@from.trim() == b and @to.trim() == a)
}

spec fn are_consistent(rows: [Row]) -> Bool {
  every row in rows {
    (row.from.trim() != row.to.trim() or row.minutes == 0) and every other in rows {
      not other.joins(row.from.trim(), row.to.trim()) or other.minutes == row.minutes
    }
  }
}

pub data Contradiction { from: Text, to: Text }

Contradiction is Shown {
  fn text(self) -> LogLine {
    if @from == @to { return "the time within {@from} has to be 0" }
    "there are two different times between {@from} and {@to}"
  }
}

// Reads CSV that has the columns from, to and minutes.
pub fn parse(text: Str) -> TravelTable {
  // The table gives each row's time, and has no route that isn't in a row.
  claim if succeeds and csv.decode<Row>(text, ',') returns rows {
    every row in rows {
      result.time_between(row.from.trim(), row.to.trim()) == 1m * row.minutes
    }
  }

  claim if succeeds and csv.decode<Row>(text, ',') returns rows {
    every route, time in result.times {
      any row in rows { row.joins(route.from, route.to) and time == 1m * row.minutes }
    }
  }

  // Rows that agree with each other are never refused.
  claim if csv.decode<Row>(text, ',') returns rows and are_consistent(rows) { succeeds }

  var travel = TravelTable.empty()
  for row in csv.decode<Row>(text, ',') {
    (from, to) = (row.from.trim(), row.to.trim())
    if not travel.add(from, to, row.minutes) { fail Contradiction { from, to } }
  }

  travel
}
