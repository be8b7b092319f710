// Makes a smaller zone that gives the same answers within a span.
import ./compare { agree, first_disagreement }
import ./joining { is_misjoined }
import ./kept_years
import ./leap_seconds { LeapSeconds }
import ./misreading
import ./span { Span }
import ./times { Instant, Offset }
import ./tzif { Contents, Layout, max_narrow_time, min_narrow_time }
import ./zone { Transition, Zone, earliest_portable_instant }

// Returns the file that `trim` saves, and that `trim-tree` gives a zone before any merging.
pub fn trimmed_bytes(original: tzif.File, years: Span, asked: Layout) -> List<u8> {
  proved require tzif.is_readable(original.contents().zone.rule)
  claim if succeeds {
    is_trim_of(result, original, years, asked) and tzif.is_encoded(result)
  }

  // Whoever reads a file that has no 64-bit section may need the 32-bit one.
  layout: Layout = if original.narrow.version == 1 { :fat } else { asked }
  trimmed = trim(original.contents(), years, layout)
  prove tzif.is_readable(trimmed.zone.rule)
  prove kept_years.agree(trimmed.zone, original.contents().zone, years)
  tzif.encode(trimmed, layout, years)
}

// Keeps these years both as UTC counts them and as the zone's own clocks do.
pub fn trim(original: Contents, years: Span, layout: Layout) -> Contents {
  claim never panics
  claim every instant in years.first..=years.last {
    result.zone.type_at(instant) == original.zone.type_at(instant)
  }

  // Nobody's clock is wrong on a day that their own calendar puts in these years.
  claim every instant: Instant {
    if years.first <= instant + original.zone.type_at(instant).offset <= years.last {
      result.zone.type_at(instant) == original.zone.type_at(instant)
    }
  }

  // Nor does any other instant come to show a time in these years.
  claim every instant: Instant {
    if years.first <= instant + result.zone.type_at(instant).offset <= years.last {
      result.zone.type_at(instant) == original.zone.type_at(instant)
    }
  }

  // Some readers search by local time. So on the zone's clocks, as in UTC, an added marker
  // comes before all of these years, or after them.
  claim every added in result.zone.transitions {
    if added.at > earliest_portable_instant
        and not original.zone.transitions.has(added)
        and not mends_join(added, original, kept_span(original, years)) {
      every instant in years.first..=years.last {
        (added.at <= instant)
          == (added.at + added.to.offset <= instant + original.zone.type_at(instant).offset)
      }
    }
  }

  // Other readers get a transition to start from, unless there's nowhere to put one.
  claim if result.zone.needs_first_transition() {
    result.zone.count_through(max(years.first, earliest_portable_instant)) > 0
      or (years.first < earliest_portable_instant and original.zone.transitions.size == 0)
  }

  claim result.leaps == original.leaps
  claim result.zone.rule is none or result.zone.rule == original.zone.rule
  claim has_only_needed_transitions(result.zone, original, kept_span(original, years))

  span = kept_span(original, years)
  var zone = shortened(original, span)
  if span.first > Int.min_value() or original.zone.count_through(span.first) > 0 {
    zone = zone.anchored(span.first)
  } else if zone.transitions.size > 0 {
    // With only a rule, this would change the answers before it, which are in the span.
    zone = zone.anchored(earliest_portable_instant)
  }

  prove agree(original.zone, zone, span.first, span.last)
  prove every instant: Instant { original.zone.mentions(zone.type_at(instant).offset) }
  if layout is :fat { zone = led_in(zone, span) }
  prove agree(original.zone, zone, span.first, span.last)
  prove every instant: Instant { original.zone.mentions(zone.type_at(instant).offset) }
  Contents { zone, leaps: original.leaps }
}

// Returns the fewest transitions from which other readers can get the span right.
fn shortened(original: Contents, span: Span) -> Zone {
  claim never panics
  claim agree(original.zone, result, span.first, span.last)
  claim every instant: Instant { original.zone.mentions(result.type_at(instant).offset) }
  claim original.zone.mentions(result.initial.offset)
  claim result.rule is none or result.rule == original.zone.rule
  claim result.transitions.size > 0
    or not result.needs_first_transition()
    or span.first > Int.min_value()
    or original.zone.count_through(span.first) > 0
    or original.zone.transitions.size == 0
  claim every kept in result.transitions {
    (kept.at == span.last + 1 and result.rule is none and original.zone.mentions(kept.to.offset))
      or mends_join(kept, original, span)
      or is_needed(kept, original, span)
  }

  shortest = cut(original.zone, span, earliest_handover(original))
  if is_misjoined(shortest) { rejoined(shortest, span, original.leaps) } else { shortest }
}

// Lists the rule's next change too, since any reader can join a rule at one of its own changes. If
// the rule then has no more to say in the span, an end marker takes its place.
fn rejoined(zone: Zone, span: Span, leaps: LeapSeconds) -> Zone {
  proved require zone.rule is not none and zone.transitions.size > 0
  proved require span.has(zone.settles_at())
  claim never panics
  claim every instant: Instant {
    result.type_at(instant) == zone.type_at(instant)
      or (instant > span.last and result.type_at(instant) == zone.type_at(span.last))
  }

  claim result.initial == zone.initial and result.transitions.size > 0
  claim result.rule is none or result.rule == zone.rule
  claim every kept in result.transitions {
    zone.transitions.has(kept)
      or is_next_change(kept, zone, span)
      or (kept.at == span.last + 1 and kept.to == zone.type_at(span.last) and result.rule is none)
  }

  var transitions = copy zone.transitions, last = zone.settles_at()
  if next_change(zone, last, span) is some(at) {
    if leaps.removes(at) { return zone }
    transitions.push(Transition { at, to: zone.type_at(at) })
    last = at
  }

  if span.last == Int.max_value() or next_change(zone, last, span) is not none {
    return Zone { initial: zone.initial, transitions, rule: zone.rule }
  }

  transitions.push(Transition { at: span.last + 1, to: zone.type_at(span.last) })
  Zone { initial: zone.initial, transitions, rule: none }
}

fn next_change(zone: Zone, after: Instant, span: Span) -> Instant? {
  proved require after <= span.last
  claim if result is some(at) {
    after < at <= span.last and zone.type_at(at) != zone.type_at(after)
  }

  claim every instant in after..=span.last {
    zone.type_at(instant) == zone.type_at(after) or (result is some(at) and at <= instant)
  }

  steady = Zone { initial: zone.type_at(after), transitions: [], rule: none }
  first_disagreement(zone, steady, Span { first: after, last: span.last })
}

// dateutil only learns how much daylight-saving time saves by seeing it start, and otherwise puts
// the clocks back late. If that would happen in the span, this puts standard time before the span.
fn led_in(take zone: Zone, span: Span) -> Zone {
  claim never panics
  claim result.transitions == old zone.transitions and result.rule == old zone.rule
  claim result == old zone or result.count_through(span.first) > 0
  claim every instant: Instant {
    result.type_at(instant) == (old zone).type_at(instant)
      or (instant < span.first and result.type_at(instant) == result.initial)
  }

  claim result.initial == old zone.initial
    or any instant: Instant { result.initial == (old zone).type_at(instant) }

  if span.first <= min_narrow_time or zone.count_through(span.first) == 0 { return zone }
  var at = span.first
  while zone.type_at(at).is_dst {
    through = zone.steady_through(at)
    if through >= min(span.last, max_narrow_time) { return zone }
    at = through + 1
  }

  standard = zone.type_at(at)
  if standard.offset < zone.type_at(span.first).offset { zone.initial = standard }
  zone
}

// Whether the bytes hold the trimmed original, in the layout that it needs.
pub spec fn is_trim_of(bytes: [u8], original: tzif.File, years: Span, asked: Layout) -> Bool {
  opaque
  layout = needed_layout(original, asked)
  trimmed = trim(original.contents(), years, layout)
  tzif.encodes(bytes, trimmed, layout)
    and kept_years.says_the_same(trimmed, original.contents(), years)
}

pub spec fn needed_layout(original: tzif.File, asked: Layout) -> Layout {
  if asked is :fat or original.narrow.version == 1 { :fat } else { :slim }
}

spec fn has_only_needed_transitions(trimmed: Zone, original: Contents, span: Span) -> Bool {
  every kept in trimmed.transitions {
    is_marker = kept.at == span.first
      or (kept.at == earliest_portable_instant and span.first == Int.min_value())
      or (kept.at == span.last + 1 and trimmed.rule is none)
    is_marker or mends_join(kept, original, span) or is_needed(kept, original, span)
  }
}

// Whether it's one of the original's in the span, and the rule couldn't have taken over before it.
spec fn is_needed(kept: Transition, original: Contents, span: Span) -> Bool {
  is_replaceable = any from in span.first..kept.at {
    readers_trust_rule(original, from) and rule_can_take_over(original.zone, span, from)
  }

  span.has(kept.at) and original.zone.transitions.has(kept) and not is_replaceable
}

// Whether it's the first change in the span after a join that other readers would misread.
spec fn mends_join(kept: Transition, original: Contents, span: Span) -> Bool {
  shortest = cut(original.zone, span, earliest_handover(original))
  is_misjoined(shortest) and is_next_change(kept, shortest, span)
}

spec fn is_next_change(change: Transition, zone: Zone, span: Span) -> Bool {
  span.has(change.at)
    and change.at > zone.settles_at()
    and change.to == zone.type_at(change.at)
    and every instant in zone.settles_at()..=change.at {
      (zone.type_at(instant) == zone.type_at(zone.settles_at())) == (instant < change.at)
    }
}

// A rule applies from a file's last transition on, or throughout if it has none.
spec fn rule_can_take_over(zone: Zone, span: Span, from: Instant) -> Bool {
  (from == span.first or any transition in zone.transitions { transition.at == from })
    and zone.rule is some(rule)
    and every instant in from..=span.last { zone.type_at(instant) == rule.type_at(instant) }
}

spec fn readers_trust_rule(contents: Contents, from: Instant) -> Bool {
  contents.zone.rule is some(rule)
    and (not rule.has_daylight()
      or (from >= 0 and rule.has_usual_dates and contents.leaps.records.size == 0))
}

// Returns the years, with the zone's margin to spare at each end, and at most a leap second more.
fn kept_span(original: Contents, years: Span) -> Span {
  claim years.first - result.first <= margin(original.zone) + 1
  claim result.last - years.last <= margin(original.zone) + 1
  claim result.first == Int.min_value() or years.first - result.first >= margin(original.zone)
  claim result.last == Int.max_value() or result.last - years.last >= margin(original.zone)

  with_storable_ends(with_local_times(years, original.zone), original.leaps)
}

// Returns the instant from which the rule may stand in for transitions.
fn earliest_handover(contents: Contents) -> Instant {
  misreading.last_misread(contents)?.saturating_add(1) else Int.min_value()
}

// Widens the span to take in each instant at which the zone's clocks could show a time inside it,
// or a time that they also show during it. An open end stays open.
fn with_local_times(span: Span, zone: Zone) -> Span {
  claim result.has(span.first) and result.has(span.last)
  claim every instant: Instant {
    every offset: Offset {
      if zone.mentions(offset) and span.first <= instant + offset <= span.last {
        result.has(instant)
      }
    }
  }

  seconds = margin(zone)
  Span { first: span.first.saturating_sub(seconds), last: span.last.saturating_add(seconds) }
}

// Returns the furthest apart that any two of the zone's clocks are, counting UTC as one of them.
fn margin(zone: Zone) -> Int {
  claim every one: Offset, other: Offset {
    if is_clock(zone, one) and is_clock(zone, other) { one - other <= result }
  }

  claim any one: Offset, other: Offset {
    is_clock(zone, one) and is_clock(zone, other) and one - other == result
  }

  var east: Offset = 0, west: Offset = 0
  offsets = zone.offsets()
  for done, offset in offsets {
    invariant west <= 0 <= east and is_clock(zone, east) and is_clock(zone, west)
    invariant every seen in offsets[..done] { west <= seen <= east }

    east = max(east, offset)
    west = min(west, offset)
  }

  Int(east) - west
}

spec fn is_clock(zone: Zone, offset: Offset) -> Bool { offset == 0 or zone.mentions(offset) }

// A transition may be added at the span's first second, or just after its last, so those have to
// exist.
fn with_storable_ends(span: Span, leaps: LeapSeconds) -> Span {
  var wider = span
  if span.first > Int.min_value() and leaps.removes(span.first) { wider.first -= 1 }
  if span.last < Int.max_value() and leaps.removes(span.last + 1) { wider.last += 1 }
  wider
}

fn cut(zone: Zone, span: Span, earliest: Instant) -> Zone {
  claim agree(zone, result, span.first, span.last)
  claim every instant: Instant { zone.mentions(result.type_at(instant).offset) }
  claim zone.mentions(result.initial.offset)
  claim every kept in result.transitions { zone.mentions(kept.to.offset) }
  claim result.rule is none or result.rule == zone.rule
  claim result.rule is none
    or max(result.settles_at(), span.first) >= min(earliest, zone.settles_at())
  claim every kept in result.transitions {
    (kept.at == span.last + 1 and result.rule is none)
      or (span.has(kept.at) and zone.transitions.has(kept) and every from in span.first..kept.at {
        not (from >= earliest and rule_can_take_over(zone, span, from))
      })
  }

  initial = zone.type_at(span.first)
  start = zone.count_through(span.first)
  end = zone.count_through(span.last)
  reaches_last_transition = end == zone.transitions.size
  if handover(zone, span, earliest) is some(count) and (count < end or reaches_last_transition) {
    return Zone { initial, transitions: zone.transitions[start..count], rule: zone.rule }
  }

  // With no rule, RFC 9636 leaves the time after the last transition unspecified. So a transition
  // that changes nothing marks how far the file is good for.
  var transitions = copy zone.transitions[start..end]
  if start < end and not reaches_last_transition {
    transitions.push(Transition { at: span.last + 1, to: zone.type_at(span.last) })
  }

  Zone { initial, transitions, rule: none }
}

// Returns the fewest of the zone's transitions after which its rule predicts the rest of the span,
// or none if the rule can't take over.
fn handover(zone: Zone, span: Span, earliest: Instant) -> Int? {
  claim if result is some(count) {
    zone.count_through(span.first) <= count <= zone.count_through(span.last)
      and zone.rule is some(rule)
      and every instant in span.first..=span.last {
        if zone.count_through(instant) >= count { zone.type_at(instant) == rule.type_at(instant) }
      }
  } else {
    zone.rule is none or zone.count_through(span.last) < zone.transitions.size
  }

  claim if result is some(count) and count < zone.transitions.size {
    span.first >= earliest
      or (count > zone.count_through(span.first) and zone.transitions[count - 1].at >= earliest)
  }

  claim every from in span.first..=span.last {
    if from >= earliest and rule_can_take_over(zone, span, from) {
      result is some(count) and count <= zone.count_through(from)
    }
  }

  rule_alone = Zone { initial: zone.initial, transitions: [], rule: try zone.rule }
  start = zone.count_through(span.first)
  var fewest: Int? = none, last = span.last
  for count in reverse start..zone.count_through(span.last) + 1 {
    invariant fewest == if count > zone.count_through(span.last) { none } else { count }
    invariant every instant in span.first..=span.last {
      if zone.count_through(instant) >= count {
        zone.type_at(instant) == rule_alone.type_at(instant)
      } else {
        instant <= last
      }
    }

    first = if count == start { span.first } else { zone.transitions[count - 1].at }
    prove every from in span.first..=span.last {
      if rule_can_take_over(zone, span, from) and zone.count_through(from) <= count {
        from <= first
      }
    }

    prove last <= span.last
    prove every instant: Instant { rule_alone.type_at(instant) == zone.rule?.type_at(instant) }
    if count < zone.transitions.size and first < earliest { break }
    if first_disagreement(zone, rule_alone, Span { first, last }) is not none { break }
    fewest = count
    last = first
  }

  fewest
}
