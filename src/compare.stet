// Finds the instants at which two zones disagree.
import ./calendar { seconds_per_cycle }
import ./span { Span }
import ./time_type { TimeType }
import ./times { Instant }
import ./zone { Zone, repeats_once_settled }

// Throughout the span, one zone gives `left` and the other gives `right`.
pub data Difference { span: Span, left: TimeType, right: TimeType }

pub Difference is Shown {
  fn text(self) -> Text { "{@span}: {@left} | {@right}" }
}

pub spec fn Difference.is_true_of(self, a: Zone, b: Zone) -> Bool {
  @left != @right and every instant in @span.first..=@span.last {
    a.type_at(instant) == @left and b.type_at(instant) == @right
  }
}

// Whether the zones give this difference's two answers at that instant.
pub spec fn Difference.holds_at(self, a: Zone, b: Zone, instant: Instant) -> Bool {
  a.type_at(instant) == @left and b.type_at(instant) == @right
}

// Whether it's inside the span, and couldn't start any earlier or end any later there.
pub spec fn Difference.is_whole_within(self, a: Zone, b: Zone, span: Span) -> Bool {
  span.first <= @span.first
    and @span.last <= span.last
    and (@span.first == span.first or not @holds_at(a, b, @span.first - 1))
    and (@span.last == span.last or not @holds_at(a, b, @span.last + 1))
}

// Whether the zones agree at each instant from `first` through `last`.
pub spec fn agree(a: Zone, b: Zone, first: Int, last: Int) -> Bool {
  every instant: Instant {
    if first <= instant <= last { a.type_at(instant) == b.type_at(instant) }
  }
}

pub fn first_disagreement(a: Zone, b: Zone, span: Span) -> Instant? {
  claim if result is some(found) {
    span.has(found) and a.type_at(found) != b.type_at(found) and agree(a, b, span.first, found - 1)
  } else {
    agree(a, b, span.first, span.last)
  }

  // Once both zones are past their transitions they repeat, so one cycle decides for all time.
  settled = max(span.first, max(a.settles_at(), b.settles_at()))
  horizon = min(span.last, settled.checked_add(seconds_per_cycle) else span.last)
  var instant = span.first
  while a.type_at(instant) == b.type_at(instant) {
    invariant agree(a, b, span.first, instant - 1)

    through = both_steady_through(a, b, instant)
    if through >= horizon {
      proof if horizon < span.last { one_cycle_decides(a, b, settled) }
      return none
    }

    instant = through + 1
  }

  instant
}

proof fn one_cycle_decides(a: Zone, b: Zone, from: Instant) {
  require a.settles_at() <= from, b.settles_at() <= from
  require agree(a, b, from, from + seconds_per_cycle)
  claim every instant in from..=Int.max_value() { a.type_at(instant) == b.type_at(instant) } by {
    twin = from + (instant - from) % seconds_per_cycle
    repeats_once_settled(a, instant, twin)  // This has the same type as its twin in the cycle,
    repeats_once_settled(b, instant, twin)  // in both zones.
  }
}

// Returns the first difference in the span. It runs until either zone changes, or the span ends.
pub fn first_difference(a: Zone, b: Zone, span: Span) -> Difference? {
  claim if result is some(found) {
    found.is_whole_within(a, b, span)
      and found.is_true_of(a, b)
      and agree(a, b, span.first, found.span.first - 1)
  } else {
    agree(a, b, span.first, span.last)
  }

  first = try first_disagreement(a, b, span)
  left = a.type_at(first)
  right = b.type_at(first)
  var last = both_steady_through(a, b, first)
  while last < span.last and a.type_at(last + 1) == left and b.type_at(last + 1) == right {
    last = both_steady_through(a, b, last + 1)
  }

  Difference { span: Span { first, last: min(last, span.last) }, left, right }
}

fn both_steady_through(a: Zone, b: Zone, from: Instant) -> Instant {
  min(a.steady_through(from), b.steady_through(from))
}

// `more_from` is where the first difference that was left out begins.
pub data Comparison { differences: List<Difference>, more_from: Instant? }

// Two closing rules can disagree without end, so this stops after `limit` differences.
pub fn compare(a: Zone, b: Zone, span: Span, limit: Size) -> Comparison {
  claim every listed in result.differences { listed.is_true_of(a, b) }
  claim every listed in result.differences { listed.is_whole_within(a, b, span) }
  claim every i in 1..result.differences.size {
    result.differences[i - 1].span.last < result.differences[i].span.first
  }

  claim every instant in span.first..=span.last {
    a.type_at(instant) == b.type_at(instant)
      or result.differences.any(listed => listed.span.has(instant))
      or (result.more_from is some(more) and instant >= more)
  }

  claim result.differences.size <= limit
  claim if result.more_from is some(more) {
    result.differences.size == limit
      and span.has(more)
      and a.type_at(more) != b.type_at(more)
      and every listed in result.differences { listed.span.last < more }
  }

  var differences = List<Difference>(), rest = span
  while first_difference(a, b, rest) is some(difference) {
    invariant rest.last == span.last and span.first <= rest.first
    invariant every listed in differences {
      listed.is_whole_within(a, b, span) and listed.span.last < rest.first
    }

    invariant if differences.last() is some(previous) {
      previous.span.last == rest.first - 1
        and previous.is_true_of(a, b)
        and not previous.holds_at(a, b, rest.first)
    } else {
      rest.first == span.first
    }

    invariant every instant in span.first..rest.first {
      a.type_at(instant) == b.type_at(instant)
        or differences.any(listed => listed.span.has(instant))
    }

    found = difference.span
    if differences.size == limit { return Comparison { differences, more_from: found.first } }
    differences.push(difference)
    if found.last == span.last { break }
    rest = Span { first: found.last + 1, last: span.last }
  }

  Comparison { differences, more_from: none }
}
