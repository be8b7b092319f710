// Finds the instants at which two zones disagree.
import ./calendar { seconds_per_cycle }
import ./span { Span }
import ./time_type { TimeType }
import ./times { Instant }
import ./zone { Zone }

// Throughout the span, one zone gives `left` and the other gives `right`.
pub data Difference { span: Span, left: TimeType, right: TimeType }

pub Difference is Shown {
  fn text(self) -> Text { "{@span}: {@left} | {@right}" }
}

pub fn first_disagreement(a: Zone, b: Zone, span: Span) -> Instant? {
  // Once both zones are past their transitions they repeat, so one cycle decides for all time.
  settled = max(span.first, max(a.settles_at(), b.settles_at()))
  horizon = min(span.last, settled.checked_add(seconds_per_cycle) else span.last)
  var instant = span.first
  while a.type_at(instant) == b.type_at(instant) {
    through = both_steady_through(a, b, instant)
    if through >= horizon { return none }
    instant = through + 1
  }

  instant
}

// Returns the first difference in the span. It runs until either zone changes, or the span ends.
pub fn first_difference(a: Zone, b: Zone, span: Span) -> Difference? {
  first = try first_disagreement(a, b, span)
  left = a.type_at(first)
  right = b.type_at(first)
  var last = both_steady_through(a, b, first)
  while last < span.last and a.type_at(last + 1) == left and b.type_at(last + 1) == right {
    last = both_steady_through(a, b, last + 1)
  }

  Difference { span: Span { first, last: min(last, span.last) }, left, right }
}

fn both_steady_through(a: Zone, b: Zone, from: Instant) -> Instant {
  min(a.steady_through(from), b.steady_through(from))
}

// `more_from` is where the first difference that was left out begins.
pub data Comparison { differences: List<Difference>, more_from: Instant? }

// Two closing rules can disagree without end, so this stops after `limit` differences.
pub fn compare(a: Zone, b: Zone, span: Span, limit: Size) -> Comparison {
  var differences = List<Difference>(), rest = span
  while first_difference(a, b, rest) is some(difference) {
    found = difference.span
    if differences.size == limit { return Comparison { differences, more_from: found.first } }
    differences.push(difference)
    if found.last == span.last { break }
    rest = Span { first: found.last + 1, last: span.last }
  }

  Comparison { differences, more_from: none }
}
