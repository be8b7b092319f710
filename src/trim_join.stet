// Mends a join that other readers would misread. joining.stet says which those are.
part of trim

// Lists the rule's next change too, since any reader can join a rule at one of its own changes. If
// the rule then has no more to say in the span, an end marker takes its place.
fn rejoined(zone: Zone, span: Span, leaps: LeapSeconds) -> Zone {
  proved require zone.rule is not none and zone.transitions.size > 0
  proved require span.has(zone.settles_at())
  claim never panics
  claim every instant: Instant {
    result.type_at(instant) == zone.type_at(instant)
      or (instant > span.last and result.type_at(instant) == zone.type_at(span.last))
  }

  claim result.initial == zone.initial and result.transitions.size > 0
  claim result.rule is none or result.rule == zone.rule
  claim every kept in result.transitions {
    zone.transitions.has(kept)
      or is_next_change(kept, zone, span)
      or (kept.at == span.last + 1 and kept.to == zone.type_at(span.last) and result.rule is none)
  }

  var transitions = copy zone.transitions, last = zone.settles_at()
  if next_change(zone, last, span) is some(at) {
    // A file can't store a transition on a second that's removed, and one a second later wouldn't
    // be the rule's own change. Other readers misread the rule of a file with leap seconds anyway.
    if leaps.removes(at) { return zone }
    transitions.push(Transition { at, to: zone.type_at(at) })
    last = at
  }

  if span.last == Int.max_value() or next_change(zone, last, span) is not none {
    return Zone { initial: zone.initial, transitions, rule: zone.rule }
  }

  transitions.push(end_marker(zone, span))
  Zone { initial: zone.initial, transitions, rule: none }
}

fn next_change(zone: Zone, after: Instant, span: Span) -> Instant? {
  proved require after <= span.last
  claim if result is some(at) {
    after < at <= span.last and zone.type_at(at) != zone.type_at(after)
  }

  claim every instant in after..=span.last {
    zone.type_at(instant) == zone.type_at(after) or (result is some(at) and at <= instant)
  }

  steady = Zone { initial: zone.type_at(after), transitions: [], rule: none }
  first_disagreement(zone, steady, Span { first: after, last: span.last })
}
