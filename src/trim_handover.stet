// Cuts a zone down to the span, and hands over to its rule as early as it can.
part of trim

// Returns the instant from which the rule may stand in for transitions.
fn earliest_handover(contents: Contents) -> Instant {
  misreading.last_misread(contents)?.saturating_add(1) else Int.min_value()
}

// Keeps the transitions in the span, up to where the rule can take over. That's not before
// `earliest`, unless the original hands over sooner itself.
fn cut(zone: Zone, span: Span, earliest: Instant) -> Zone {
  claim agree(zone, result, span.first, span.last)
  claim every instant: Instant { zone.mentions(result.type_at(instant).offset) }
  claim zone.mentions(result.initial.offset)
  claim every kept in result.transitions { zone.mentions(kept.to.offset) }
  claim result.rule is none or result.rule == zone.rule
  claim result.rule is none
    or max(result.settles_at(), span.first) >= min(earliest, zone.settles_at())
  claim every kept in result.transitions {
    (kept.at == span.last + 1 and result.rule is none)
      or (span.has(kept.at) and zone.transitions.has(kept) and every from in span.first..kept.at {
        not (from >= earliest and rule_can_take_over(zone, span, from))
      })
  }

  initial = zone.type_at(span.first)
  start = zone.count_through(span.first)
  end = zone.count_through(span.last)
  reaches_last_transition = end == zone.transitions.size
  if handover(zone, span, earliest) is some(count) and (count < end or reaches_last_transition) {
    return Zone { initial, transitions: zone.transitions[start..count], rule: zone.rule }
  }

  var transitions = copy zone.transitions[start..end]
  if start < end and not reaches_last_transition { transitions.push(end_marker(zone, span)) }

  Zone { initial, transitions, rule: none }
}

// With no rule, RFC 9636 leaves the time after the last transition unspecified. So this transition,
// which changes nothing, marks how far the file is good for.
fn end_marker(zone: Zone, span: Span) -> Transition {
  proved require span.last < Int.max_value()

  Transition { at: span.last + 1, to: zone.type_at(span.last) }
}

// Returns the fewest of the zone's transitions after which its rule predicts the rest of the span,
// or none if the rule can't take over.
fn handover(zone: Zone, span: Span, earliest: Instant) -> Int? {
  claim if result is some(count) {
    zone.count_through(span.first) <= count <= zone.count_through(span.last)
      and zone.rule is some(rule)
      and every instant in span.first..=span.last {
        if zone.count_through(instant) >= count { zone.type_at(instant) == rule.type_at(instant) }
      }
  } else {
    zone.rule is none or zone.count_through(span.last) < zone.transitions.size
  }

  claim if result is some(count) and count < zone.transitions.size {
    span.first >= earliest
      or (count > zone.count_through(span.first) and zone.transitions[count - 1].at >= earliest)
  }

  claim every from in span.first..=span.last {
    if from >= earliest and rule_can_take_over(zone, span, from) {
      result is some(count) and count <= zone.count_through(from)
    }
  }

  rule_alone = Zone { initial: zone.initial, transitions: [], rule: try zone.rule }
  start = zone.count_through(span.first)
  var fewest: Int? = none, last = span.last
  for count in reverse start..zone.count_through(span.last) + 1 {
    invariant fewest == if count > zone.count_through(span.last) { none } else { count }
    invariant every instant in span.first..=span.last {
      if zone.count_through(instant) >= count {
        zone.type_at(instant) == rule_alone.type_at(instant)
      } else {
        instant <= last
      }
    }

    first = if count == start { span.first } else { zone.transitions[count - 1].at }
    prove every from in span.first..=span.last {
      if rule_can_take_over(zone, span, from) and zone.count_through(from) <= count {
        from <= first
      }
    }

    prove last <= span.last
    prove every instant: Instant { rule_alone.type_at(instant) == zone.rule?.type_at(instant) }
    if count < zone.transitions.size and first < earliest { break }
    if first_disagreement(zone, rule_alone, Span { first, last }) is not none { break }
    fewest = count
    last = first
  }

  fewest
}
