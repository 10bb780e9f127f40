// Holds the requests to one court within its limit, in this run and the next.
import rate_limit { Limiter, WindowLimit }
import tasks
import ./config { Court }
import ./endpoint { Reply }
import ./pacing { LastRequest }
import ./store

// How long a request that the watcher has given up on may still take to reach the court.
const late_arrival = 30s

// Each court's task provides its own.
pub shared port Turns = Limiter

// How far off a run's first turn is, which is the rest of the wait that an earlier run began.
pub fn first_wait(court: Court, last: LastRequest?, now: Moment) -> Duration {
  earlier = last else return 0s
  earlier.wait(court.limit, earlier.age(now))
}

// Returns a limiter that sits out the first wait before it gives a turn.
pub fn limiter_for(court: Court, last: LastRequest?, state: Path) -> Limiter {
  claim if succeeds and last is some(earlier) {
    any Clock.now returned now {
      any Limiter.pause(paused, wait) returned _ {
        identical(paused, result) and wait == earlier.wait(court.limit, earlier.age(now))
      }
    }
  }

  // All that it may change in the saved note is when that was found to be ahead of the clock.
  claim before store.save_last_request(folder, owner, note) {
    folder == state
      and identical(owner, court)
      and any Clock.now returned now { last is some(earlier) and note == earlier.found_at(now) }
  }

  var limiter = Limiter.new(WindowLimit { n: 1, per: court.limit.spacing() }, margin: 0s)
  if last is some(earlier) {
    now = Clock.now()
    limiter.pause(first_wait(court, last, now))

    // This run may end before its turn, and the next mustn't begin the whole wait again.
    found = earlier.found_at(now)
    if found != earlier { store.save_last_request(state, court, found) }
  }

  limiter
}

// How long after the reply, or the lack of one, its request may yet arrive.
spec fn lateness(reply: Reply) -> Duration {
  if reply.may_arrive_late { 30s } else { 0s }
}

spec fn is_dated(note: LastRequest) -> Bool {
  any Clock.now returned now { now == note.noted_at }
}

// Waits for a turn, and fetches the calendar. Returns none if there's no turn within `patience`.
pub fn fetch_in_turn(court: Court, tag: Str?, state: Path, patience: Duration) -> Reply? {
  // A turn pays for one fetch, which is on disk before it's sent, in case the watcher dies.
  claim endpoint.Endpoint.fetch.calls.size <= 1
  claim before endpoint.Endpoint.fetch(_, _) {
    rate_limit.wait_for_turn returned _ and store.save_last_request returned _
  }

  // Each note is this court's, and dates from this turn. It allows for the whole timeout and a late
  // arrival, unless it dates from after the reply and allows for what that says.
  claim before store.save_last_request(folder, owner, _) {
    folder == state and identical(owner, court)
  }

  claim before store.save_last_request(_, _, note) {
    after rate_limit.wait_for_turn(_, _) returned _ { is_dated(note) }
  }

  claim before store.save_last_request(_, _, note) {
    endpoint.Endpoint.fetch returned _ or note.arrives_within >= 60s
  }

  claim before store.save_last_request(_, _, note) {
    after endpoint.Endpoint.fetch(_, _) returned reply {
      is_dated(note)
        and note.arrives_within == lateness(reply)
        and note.retry_after == reply.retry_after
    }
  }

  claim after endpoint.Endpoint.fetch(_, _) returned _ { store.save_last_request called }

  // The next turn is put off until a whole spacing after the request's latest arrival, and for as
  // long as the court asked, but no longer.
  claim after endpoint.Endpoint.fetch(_, _) returned reply {
    Turns.pause(max(lateness(reply) + court.limit.spacing(), reply.retry_after)) called
  }

  // It sends the caller's tag to this court, and returns the reply as it came.
  claim before endpoint.Endpoint.fetch(asked, sent_tag) {
    identical(asked, court.endpoint) and sent_tag == tag
  }

  claim if succeeds {
    match result {
      some(reply) => any endpoint.Endpoint.fetch(_, _) returned got { identical(got, reply) }
      none => rate_limit.wait_for_turn failed :timed_out
    }
  }

  tasks.limit_waits(patience, () => rate_limit.wait_for_turn(Turns)) catch :timed_out {
    return none
  }

  // The save counts against the timeout, or a slow disk could make this note untrue.
  deadline = Clock.monotonic() + endpoint.timeout
  pending = LastRequest {
    noted_at: Clock.now(),
    arrives_within: endpoint.timeout + late_arrival,
    retry_after: 0s,
  }

  store.save_last_request(state, court, pending)
  reply = tasks.limit_waits(deadline - Clock.monotonic(), () => court.endpoint.fetch(tag))

  ended = LastRequest {
    noted_at: Clock.now(),
    arrives_within: if reply.may_arrive_late { late_arrival } else { 0s },
    retry_after: reply.retry_after,
  }

  Turns.pause(ended.wait(court.limit, elapsed: 0s))
  store.save_last_request(state, court, ended)
  reply
}
