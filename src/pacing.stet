// How long to wait between requests to a court.
//
// Requests are spread evenly, since a burst would leave the watcher blind for the rest of the
// window. Each wait counts from the latest time at which the last request can have arrived, so a
// slow request can't bring two closer together.
import json { Json }
import time

pub type Seconds = Int where 1 <= it <= 365 * 24 * 60 * 60
pub type RequestCount = Int where it >= 1

// A court allows this many requests in any window of this length.
pub data Limit is Json { requests: RequestCount, per_seconds: Seconds }

// The least time between two requests.
pub fn Limit.spacing(self) -> Duration {
  claim result.micros() * @requests > @per_seconds * 1_000_000

  // No more of the allowance is given up than a millisecond for each request.
  claim (result.micros() - 1000) * @requests <= @per_seconds * 1_000_000

  Duration.from_ms(@per_seconds * 1000 / @requests + 1)
}

// If requests arrive at least `spacing` apart, no window has one more than the limit in it, even
// counting both of its ends. The times are in microseconds.
pub proof fn spacing_keeps_the_limit(limit: Limit, arrivals: [Int], first: Int) {
  require every i in 1..arrivals.size { arrivals[i] - arrivals[i - 1] >= limit.spacing().micros() }
  require 0 <= first and first + limit.requests < arrivals.size

  claim arrivals[first + limit.requests] - arrivals[first] > limit.per_seconds * 1_000_000

  gaps_add_up(arrivals, limit.spacing().micros(), first, limit.requests)
}

proof fn gaps_add_up(times: [Int], gap: Int, first: Int, count: Int) {
  require every i in 1..times.size { times[i] - times[i - 1] >= gap }
  require 0 <= first and 0 <= count and first + count < times.size

  claim times[first + count] - times[first] >= gap * count

  if count > 0 { gaps_add_up(times, gap, first, count - 1) }
}

// All that a later run has to know to keep within the limit. The durations count from `noted_at`.
pub data LastRequest {
  noted_at: Moment,
  arrives_within: time.Seconds,
  retry_after: time.Seconds,       // how long the court asked the watcher to stay away
  found_ahead_at: Moment? = none,  // when a later run found its clock behind `noted_at`
}

pub LastRequest is Json { is_saved = true }

// How much time has surely passed since the note was made. While the clock is behind the note, that
// counts from when a run found it so.
pub fn LastRequest.age(self, now: Moment) -> Duration {
  claim if now >= @noted_at { result == now - @noted_at }
  claim if now < @noted_at { result == now - (@found_ahead_at else now) }

  now - if now >= @noted_at { @noted_at } else { @found_ahead_at else now }
}

// The note as a run that starts at `now` leaves it. `noted_at` stays, since it may be the clock
// that's wrong, and about to be put right.
pub fn LastRequest.found_at(self, now: Moment) -> LastRequest {
  claim result == LastRequest { ..self, found_ahead_at: result.found_ahead_at }

  // It seems no older for that, but from now on it ages, however far the clock was set back.
  claim result.age(now) == max(@age(now), 0s)
  claim every later: Moment {
    if now <= later < @noted_at { result.age(later) >= later - now }
  }

  if now >= @noted_at { return self }
  LastRequest { ..self, found_ahead_at: min(@found_ahead_at else now, now) }
}

// How long to wait for the next request, once `elapsed` has passed since the note was made.
pub fn LastRequest.wait(self, limit: Limit, elapsed: Duration) -> Duration {
  spec waited = max(elapsed, 0s) + result

  // The wait lasts until a whole spacing after the request's latest arrival, and for as long as the
  // court asked. It's no longer than that.
  claim waited >= @arrives_within + limit.spacing() and waited >= @retry_after
  claim result >= 0s
  claim result == 0s or waited == @arrives_within + limit.spacing() or waited == @retry_after

  whole = max(@arrives_within + limit.spacing(), @retry_after)

  // If the clock was set back, there's no knowing how much time has passed, so none is counted.
  max(whole - max(elapsed, 0s), 0s)
}

// A request as it really went, with its times in microseconds on a clock that never jumps. `note`
// is the last one that was made of it, and `elapsed` is how old that seemed when the next wait
// began.
pub spec data Sent {
  arrived_at: Int,
  note: LastRequest,
  noted_at: Int,
  elapsed: Duration,
  wait_began_at: Int,
}

// The request arrived when its note allows for, and the note seemed no older than it was.
pub spec fn Sent.is_truly_noted(self) -> Bool {
  0s <= @note.arrives_within <= 24h
    and @arrived_at <= @noted_at + @note.arrives_within.micros()
    and @wait_began_at >= @noted_at + max(@elapsed.micros(), 0)
}

// If each request sits out the wait after the one before, no window has more than the limit in it.
pub proof fn waiting_keeps_the_limit(limit: Limit, sent: [Sent], first: Int) {
  require every request in sent { request.is_truly_noted() }
  require every i in 1..sent.size {
    previous = sent[i - 1]
    sent[i].arrived_at
      >= previous.wait_began_at + previous.note.wait(limit, previous.elapsed).micros()
  }

  require 0 <= first and first + limit.requests < sent.size

  claim sent[first + limit.requests].arrived_at - sent[first].arrived_at
    > limit.per_seconds * 1_000_000

  spacing_keeps_the_limit(limit, sent.map(request => request.arrived_at), first)
}
