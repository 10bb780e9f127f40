// The pairs of hearings that an attorney is double-booked for, or may be.
part of board

pub data Finding { attorney: Text, clash: Clash, verdict: Verdict, travel_time: Duration? }

// This stays the same while the two hearings move, even if they swap places.
data FindingKey { attorney: Text, low: HearingRef, high: HearingRef }

fn key_of(attorney: Str, first: Booking, second: Booking) -> FindingKey {
  (a, b) = (first.ref(), second.ref())
  (low, high) = if a < b { (a, b) } else { (b, a) }
  FindingKey { attorney, low, high }
}

fn Finding.key(self) -> FindingKey { key_of(@attorney, @clash.first, @clash.second) }

type Findings = Map<FindingKey, Finding>

// The attorney is in two hearings, in any courts, that aren't clear of each other or both over.
spec fn Board.is_double_booked(self, attorney: Str, a: Booking, b: Booking, now: Moment) -> Bool {
  @is_booked(attorney, a)
    and @is_booked(attorney, b)
    and a != b
    and conflicts.judge(a.hearing, b.hearing, @travel) is not :clear
    and now < max(a.hearing.end, b.hearing.end)
}

// All that the finding says is true.
spec fn Board.bears_out(self, finding: Finding, now: Moment) -> Bool {
  (a, b) = (finding.clash.first, finding.clash.second)
  @is_double_booked(finding.attorney, a, b, now)
    and finding.verdict == conflicts.judge(a.hearing, b.hearing, @travel)
    and finding.travel_time == @travel.time_between(a.hearing.building, b.hearing.building)
}

spec fn Board.bears_out_all(self, findings: Findings, now: Moment) -> Bool {
  every key, finding in findings { key == finding.key() and @bears_out(finding, now) }
}

spec fn Board.is_all_found(self, findings: Findings, now: Moment) -> Bool {
  @bears_out_all(findings, now) and every attorney: Text {
    every a: Booking {
      every b: Booking {
        if @is_double_booked(attorney, a, b, now) { findings.has(key_of(attorney, a, b)) }
      }
    }
  }
}

// Adds the findings in one attorney's diary.
fn Board.check_diary(self, attorney: Text, diary: [Booking], now: Moment, edit findings: Findings) {
  proved require every booking: Booking { diary.has(booking) == @is_booked(attorney, booking) }
  proved require is_each_once(diary)
  proved require @bears_out_all(findings, now)
  claim @bears_out_all(findings, now)
  claim every key, _ in old findings { findings.has(key) }
  claim every a in diary {
    every b in diary {
      if @is_double_booked(attorney, a, b, now) { findings.has(key_of(attorney, a, b)) }
    }
  }

  clashes = conflicts.clashes(diary, @travel, now)
  for i, clash in clashes {
    invariant every done in clashes[..i] { findings.has(key_of(attorney, done.first, done.second)) }

    (first, second) = (clash.first.hearing, clash.second.hearing)
    finding = Finding {
      attorney,
      clash,
      verdict: conflicts.judge(first, second, @travel),
      travel_time: @travel.time_between(first.building, second.building),
    }

    findings[finding.key()] = finding
  }

  prove every a in diary {
    every b in diary { key_of(attorney, a, b) == key_of(attorney, b, a) }
  }
}

fn Board.findings(self, now: Moment) -> Findings {
  claim @bears_out_all(result, now)
  claim every attorney: Text {
    every a: Booking {
      every b: Booking {
        if @is_double_booked(attorney, a, b, now) { result.has(key_of(attorney, a, b)) }
      }
    }
  }

  diaries = @diaries()
  attorneys = diaries.keys().sorted()
  var findings = Findings()
  for i, attorney in attorneys {
    invariant @bears_out_all(findings, now)
    invariant every done in attorneys[..i] {
      every a: Booking {
        every b: Booking {
          if @is_double_booked(done, a, b, now) { findings.has(key_of(done, a, b)) }
        }
      }
    }

    @check_diary(attorney, diaries[attorney], now, edit findings)
  }

  findings
}

spec fn is_same_hearing(a: Booking, b: Booking) -> Bool {
  a.court == b.court and a.hearing.case == b.hearing.case and a.hearing.id == b.hearing.id
}

// The finding is about this attorney and these two hearings, wherever they have moved to since.
spec fn Finding.is_about(self, attorney: Str, a: Booking, b: Booking) -> Bool {
  (first, second) = (@clash.first, @clash.second)
  @attorney == attorney
    and ((is_same_hearing(first, a) and is_same_hearing(second, b))
      or (is_same_hearing(first, b) and is_same_hearing(second, a)))
}

proof fn keys_tell_findings_apart(finding: Finding, attorney: Text, a: Booking, b: Booking) {
  about finding.is_about(attorney, a, b)
  claim (finding.key() == key_of(attorney, a, b)) == finding.is_about(attorney, a, b)
}
