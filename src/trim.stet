// Makes a smaller zone that gives the same answers within a span.
import ./compare { agree, first_disagreement }
import ./leap_seconds { LeapSeconds }
import ./span { Span }
import ./times { Instant }
import ./tzif { Contents }
import ./zone { Transition, Zone }

// Keeps these years both as UTC counts them and as the zone's own clocks do.
pub fn trim(original: Contents, years: Span) -> Contents {
  claim never panics
  claim every instant in years.first..=years.last {
    result.zone.type_at(instant) == original.zone.type_at(instant)
  }

  // Nobody's clock is wrong on a day that their own calendar puts in these years.
  claim every instant: Instant {
    if years.first <= instant + original.zone.type_at(instant).offset <= years.last {
      result.zone.type_at(instant) == original.zone.type_at(instant)
    }
  }

  span = with_storable_ends(with_local_times(years, original.zone), original.leaps)
  var zone = cut(original.zone, span, earliest_handover(original))
  if span.first > Int.min_value() { zone = zone.anchored(span.first) }
  Contents { zone, leaps: original.leaps }
}

// Returns the instant from which the rule may stand in for transitions. glibc misses a rule's
// daylight-saving time before 1970, and starts and ends it early in a file with leap seconds.
fn earliest_handover(contents: Contents) -> Instant {
  rule = contents.zone.rule else return Int.min_value()
  if not rule.has_daylight() { return Int.min_value() }
  if rule.is_portable and contents.leaps.records.is_empty() { 0 } else { Int.max_value() }
}

// Widens the span to take in each instant at which the zone's clocks could show a time inside it.
// An open end stays open.
fn with_local_times(span: Span, zone: Zone) -> Span {
  claim result.has(span.first) and result.has(span.last)
  claim every instant: Instant {
    if span.first <= instant + zone.type_at(instant).offset <= span.last { result.has(instant) }
  }

  var east = 0, west = 0
  offsets = zone.offsets()
  for done, offset in offsets {
    invariant every seen in offsets[..done] { -west <= seen <= east }

    east = max(east, offset)
    west = max(west, -offset)
  }

  Span { first: span.first.saturating_sub(east), last: span.last.saturating_add(west) }
}

// A transition may be added at the span's first second, or just after its last, so those have to
// exist.
fn with_storable_ends(span: Span, leaps: LeapSeconds) -> Span {
  var wider = span
  if span.first > Int.min_value() and leaps.removes(span.first) { wider.first -= 1 }
  if span.last < Int.max_value() and leaps.removes(span.last + 1) { wider.last += 1 }
  wider
}

fn cut(zone: Zone, span: Span, earliest: Instant) -> Zone {
  claim agree(zone, result, span.first, span.last)

  initial = zone.type_at(span.first)
  start = zone.count_through(span.first)
  end = zone.count_through(span.last)
  reaches_last_transition = end == zone.transitions.size
  if handover(zone, span, earliest) is some(count) and (count < end or reaches_last_transition) {
    return Zone { initial, transitions: zone.transitions[start..count], rule: zone.rule }
  }

  // With no rule, RFC 9636 leaves the time after the last transition unspecified. So a transition
  // that changes nothing marks how far the file is good for.
  var transitions = copy zone.transitions[start..end]
  if start < end and not reaches_last_transition {
    transitions.push(Transition { at: span.last + 1, to: zone.type_at(span.last) })
  }

  Zone { initial, transitions, rule: none }
}

// Returns the fewest of the zone's transitions after which its rule predicts the rest of the span,
// or none if the rule can't take over.
fn handover(zone: Zone, span: Span, earliest: Instant) -> Int? {
  claim if result is some(count) {
    zone.count_through(span.first) <= count <= zone.count_through(span.last)
      and zone.rule is some(rule)
      and every instant in span.first..=span.last {
        if zone.count_through(instant) >= count { zone.type_at(instant) == rule.type_at(instant) }
      }
  } else {
    zone.rule is none or zone.count_through(span.last) < zone.transitions.size
  }

  rule_alone = Zone { initial: zone.initial, transitions: [], rule: try zone.rule }
  start = zone.count_through(span.first)
  var fewest: Int? = none, last = span.last
  for count in reverse start..zone.count_through(span.last) + 1 {
    invariant fewest == if count > zone.count_through(span.last) { none } else { count }
    invariant every instant in span.first..=span.last {
      if zone.count_through(instant) >= count {
        zone.type_at(instant) == rule_alone.type_at(instant)
      } else {
        instant <= last
      }
    }

    first = if count == start { span.first } else { zone.transitions[count - 1].at }
    if count < zone.transitions.size and first < earliest { break }
    if first_disagreement(zone, rule_alone, Span { first, last }) is not none { break }
    fewest = count
    last = first
  }

  fewest
}
