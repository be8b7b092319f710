// Starts a trimmed zone in the way that other readers need.
part of trim

// Adds a first transition if other readers need one, and there's somewhere to put it.
fn with_first_transition(take zone: Zone, original: Zone, span: Span) -> Zone {
  proved require is_true_to(zone, original, span)
  claim never panics
  claim is_true_to(result, original, span) and result.rule == old zone.rule
  claim every kept in result.transitions {
    (old zone.transitions).has(kept)
      or kept.at == span.first
      or (kept.at == earliest_portable_instant and span.first == Int.min_value())
  }

  claim if result.needs_first_transition() {
    result.count_through(max(span.first, earliest_portable_instant)) > 0
      or (span.first == Int.min_value()
        and original.count_through(span.first) == 0
        and result == old zone
        and result.transitions.size == 0)
  }

  if span.first > Int.min_value() or original.count_through(span.first) > 0 {
    return zone.anchored(span.first)
  }

  // With only a rule, this would change the answers before it, which are in the span.
  if zone.transitions.is_empty() { zone } else { zone.anchored(earliest_portable_instant) }
}

// dateutil only learns how much daylight-saving time saves by seeing it start, and otherwise puts
// the clocks back late. If that would happen in the span, this puts standard time before the span.
fn led_in(take zone: Zone, span: Span) -> Zone {
  claim never panics
  claim result.transitions == old zone.transitions and result.rule == old zone.rule
  claim result == old zone or result.count_through(span.first) > 0
  claim every instant: Instant {
    result.type_at(instant) == (old zone).type_at(instant)
      or (instant < span.first and result.type_at(instant) == result.initial)
  }

  claim result.initial == old zone.initial
    or any instant: Instant { result.initial == (old zone).type_at(instant) }

  if span.first <= min_narrow_time or zone.count_through(span.first) == 0 { return zone }
  var at = span.first
  while zone.type_at(at).is_dst {
    through = zone.steady_through(at)
    if through >= min(span.last, max_narrow_time) { return zone }
    at = through + 1
  }

  standard = zone.type_at(at)
  if standard.offset < zone.type_at(span.first).offset { zone.initial = standard }
  zone
}
