// Names that several courts use for a building, which may not be the same one.
import ./staffing { Bookings }

pub data Ambiguity { building: Text, courts: List<Text> }

fn buildings_in_use(bookings: Bookings, now: Moment) -> Set<Text> {
  var buildings = Set<Text>()
  for _, diary in bookings.diaries {
    for booking in diary {
      if now < booking.hearing.end { buildings.add(booking.hearing.building) }
    }
  }

  buildings
}

fn courts_by_building(by_court: Map<Text, Bookings>, now: Moment) -> Map<Text, List<Text>> {
  var courts = Map<Text, List<Text>>()
  for court, bookings in by_court {
    for building in buildings_in_use(bookings, now) {
      courts.get_or_insert(building, []).push(court)
    }
  }

  courts
}

// Returns the shared names that the config doesn't vouch for. They're sorted, as are their courts.
pub fn find(by_court: Map<Text, Bookings>, now: Moment) -> List<Ambiguity> {
  var found = List<Ambiguity>()
  for building, courts in courts_by_building(by_court, now) {
    if courts.size >= 2 and courts.any(court => not by_court[court].given_names.has(building)) {
      found.push(Ambiguity { building, courts: courts.sorted() })
    }
  }

  found.sorted_by(ambiguity => ambiguity.building[..])
}
