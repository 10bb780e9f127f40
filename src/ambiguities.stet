// Names that several courts use for a building, which may not be the same one.
import ./conflicts { Booking }
import ./staffing { Bookings }

pub data Ambiguity { building: Text, courts: List<Text> }

spec fn is_due_in(building: Text, diary: [Booking], now: Moment) -> Bool {
  any booking in diary {
    booking.hearing.building == building and now < booking.hearing.end
  }
}

// One of the firm's attorneys has an unended hearing in this building.
spec fn is_in_use(building: Text, bookings: Bookings, now: Moment) -> Bool {
  any _, diary in bookings.diaries { is_due_in(building, diary, now) }
}

spec fn is_used_by(
  building: Text,
  court: Text,
  by_court: Map<Text, Bookings>,
  now: Moment,
) -> Bool {
  by_court.get(court) is some(bookings) and is_in_use(building, bookings, now)
}

// Two courts use the name, and the config doesn't give it for the first.
spec fn is_in_doubt(building: Text, by_court: Map<Text, Bookings>, now: Moment) -> Bool {
  any court, bookings in by_court {
    is_in_use(building, bookings, now)
      and not bookings.is_named_in_config(building)
      and any other, others in by_court { other != court and is_in_use(building, others, now) }
  }
}

fn buildings_in_use(bookings: Bookings, now: Moment) -> Set<Text> {
  claim every building: Text { result.has(building) == is_in_use(building, bookings, now) }

  var buildings = Set<Text>()
  for _, diary in bookings.diaries {
    invariant every building: Text {
      buildings.has(building) == any done, earlier in bookings.diaries {
        not _rest.has(done) and is_due_in(building, earlier, now)
      }
    }

    spec before = buildings
    for i, booking in diary {
      invariant every building: Text {
        buildings.has(building) == (before.has(building) or is_due_in(building, diary[..i], now))
      }

      if now < booking.hearing.end { buildings.add(booking.hearing.building) }
    }
  }

  buildings
}

spec fn lists(courts: Map<Text, List<Text>>, building: Text, court: Text) -> Bool {
  courts.get(building) is some(users) and users.has(court)
}

fn courts_by_building(by_court: Map<Text, Bookings>, now: Moment) -> Map<Text, List<Text>> {
  claim every building: Text {
    every court: Text {
      lists(result, building, court) == is_used_by(building, court, by_court, now)
    }
  }

  claim every _, users in result { users.all_distinct(court => court) }

  var courts = Map<Text, List<Text>>()
  for court, bookings in by_court {
    invariant every building: Text {
      every done: Text {
        lists(courts, building, done)
          == (not _rest.has(done) and is_used_by(building, done, by_court, now))
      }
    }

    invariant every _, users in courts { users.all_distinct(user => user) }

    in_use = buildings_in_use(bookings, now)
    spec before = courts
    for building in in_use {
      invariant every name: Text {
        every user: Text {
          lists(courts, name, user)
            == (lists(before, name, user)
              or (user == court and in_use.has(name) and not _rest.has(name)))
        }
      }

      invariant every _, users in courts { users.all_distinct(user => user) }

      courts.get_or_insert(building, []).push(court)
    }
  }

  courts
}

// Returns the shared names that the config doesn't vouch for. They're sorted, as are their courts.
pub fn find(by_court: Map<Text, Bookings>, now: Moment) -> List<Ambiguity> {
  claim every building: Text {
    result.any(found => found.building == building) == is_in_doubt(building, by_court, now)
  }

  claim every found in result {
    every court: Text {
      found.courts.has(court) == is_used_by(found.building, court, by_court, now)
    }
  }

  var found = List<Ambiguity>()
  by_building = courts_by_building(by_court, now)
  for building, courts in by_building {
    invariant every name: Text {
      found.any(one => one.building == name)
        == (not _rest.has(name) and is_in_doubt(name, by_court, now))
    }

    invariant every one in found {
      every court: Text {
        one.courts.has(court) == is_used_by(one.building, court, by_court, now)
      }
    }

    prove every court in courts { is_used_by(building, court, by_court, now) }
    prove if courts.size >= 2 {
      courts[0] != courts[1]
        and is_used_by(building, courts[0], by_court, now)
        and is_used_by(building, courts[1], by_court, now)
    }

    prove is_in_doubt(building, by_court, now)
      == (courts.size >= 2
        and courts.any(court => not by_court[court].is_named_in_config(building)))
    if courts.size >= 2 and courts.any(court => not by_court[court].is_named_in_config(building)) {
      found.push(Ambiguity { building, courts: courts.sorted() })
    }
  }

  found.sorted_by(ambiguity => ambiguity.building[..])
}
