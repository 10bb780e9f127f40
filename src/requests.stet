// Holds the requests to one court within its limit, in this run and the next.
import rate_limit { Limiter, WindowLimit }
import tasks
import ./config { Court }
import ./endpoint { Reply }
import ./pacing { LastRequest }
import ./store

// How long a request that the watcher has given up on may still take to reach the court.
const late_arrival = 30s

// Each court's task provides its own.
pub shared port Turns = Limiter

// Returns a limiter that first finishes the wait that an earlier run began.
pub fn limiter_for(court: Court, last: LastRequest?) -> Limiter {
  var limiter = Limiter.new(WindowLimit { n: 1, per: court.limit.spacing() }, margin: 0s)
  if last is some(earlier) {
    limiter.pause(earlier.wait(court.limit, Clock.now() - earlier.noted_at))
  }

  limiter
}

// Waits for a turn, and fetches the calendar. Returns none if there's no turn within `patience`.
pub fn fetch_in_turn(court: Court, tag: Str?, state: Path, patience: Duration) -> Reply? {
  // A turn pays for one fetch, which is on disk before it's sent, in case the watcher dies.
  claim endpoint.Endpoint.fetch.calls.size <= 1
  claim before endpoint.Endpoint.fetch(_, _) {
    rate_limit.wait_for_turn returned _ and store.save_last_request returned _
  }

  tasks.limit_waits(patience, () => rate_limit.wait_for_turn(Turns)) catch :timed_out {
    return none
  }

  // The save counts against the timeout, or a slow disk could make this note untrue.
  deadline = Clock.monotonic() + endpoint.timeout
  pending = LastRequest {
    noted_at: Clock.now(),
    arrives_within: endpoint.timeout + late_arrival,
    retry_after: 0s,
  }

  store.save_last_request(state, court, pending)
  reply = tasks.limit_waits(deadline - Clock.monotonic(), () => court.endpoint.fetch(tag))

  ended = LastRequest {
    noted_at: Clock.now(),
    arrives_within: if reply.may_arrive_late { late_arrival } else { 0s },
    retry_after: reply.retry_after,
  }

  Turns.pause(ended.wait(court.limit, elapsed: 0s))
  store.save_last_request(state, court, ended)
  reply
}
