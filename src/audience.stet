// Whose lines a run prints.
import ./board { Finding, News }
import ./calendar { HearingRef }
import ./report { Line }
import ./suggestions { Suggestion }

pub type Audience = firm | attorney(Text)

spec fn Audience.includes(self, name: Text) -> Bool { self is :firm or self == :attorney(name) }

// Returns the lines that are addressed to this audience.
pub fn Audience.own(self, take lines: List<Line>) -> List<Line> {
  claim result == (old lines).filter(line => @includes(line.attorney))

  if self is :attorney(name) { lines.retain(line => line.attorney == name) }
  lines
}

// Returns the lines that are addressed to anyone else.
pub fn Audience.others(self, lines: [Line]) -> List<Line> {
  claim result == lines.filter(line => not @includes(line.attorney))

  lines.filter(line => self is :attorney(name) and line.attorney != name)
}

// Whoever a run is for, each line is either printed or held, and nothing else is.
pub proof fn no_line_is_lost(audience: Audience, lines: List<Line>) {
  claim every line: Line {
    lines.has(line) == (audience.own(lines).has(line) or audience.others(lines).has(line))
  }

  claim every line in audience.own(lines) { not audience.others(lines).has(line) }
}

// The suggestion is for a hearing in one of these conflicts. An unchecked pair isn't one.
spec fn is_for_any(suggestion: Suggestion, findings: [Finding]) -> Bool {
  any finding in findings {
    finding.verdict is :conflict
      and (suggestion.is_for(finding.clash.first) or suggestion.is_for(finding.clash.second))
  }
}

fn suggestions_for(findings: [Finding], free: [Suggestion]) -> List<Suggestion> {
  claim every suggestion: Suggestion {
    result.has(suggestion) == (free.has(suggestion) and is_for_any(suggestion, findings))
  }

  var hearings = Set<HearingRef>()
  for i, finding in findings {
    invariant every one: Suggestion { hearings.has(one.hearing) == is_for_any(one, findings[..i]) }

    if finding.verdict is not :conflict { continue }
    hearings.add(finding.clash.first.ref())
    hearings.add(finding.clash.second.ref())
  }

  free.filter(suggestion => hearings.has(suggestion.hearing))
}

// Returns the part of a review's news that's for this audience. The rest needn't be kept, since
// each run reports afresh all that stands.
pub fn Audience.share_of(self, take news: News) -> News {
  claim if self is :firm { identical(result, old news) }
  claim if self is :attorney(name) {
    result.cover
        == (old news).cover.filter(row => row.colleague == name or row.duty.attorney == name)
      and result.ambiguous == (old news).ambiguous
      and result.raised == (old news).raised.filter(finding => finding.attorney == name)
      and result.resolved == (old news).resolved.filter(finding => finding.attorney == name)
      and every suggestion: Suggestion {
        result.free.has(suggestion)
          == ((old news).free.has(suggestion) and is_for_any(suggestion, result.raised))
      }
  }

  :attorney(name) = self else return news
  raised = news.raised.filter(finding => finding.attorney == name)
  free = suggestions_for(raised, news.free)
  News {
    cover: news.cover.filter(row => row.colleague == name or row.duty.attorney == name),
    ambiguous: news.ambiguous,
    raised,
    resolved: news.resolved.filter(finding => finding.attorney == name),
    free,
  }
}
