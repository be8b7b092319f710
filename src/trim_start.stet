// Starts a trimmed zone in the way that other readers need.
part of trim

// dateutil only learns how much daylight-saving time saves by seeing it start, and otherwise puts
// the clocks back late. If that would happen in the span, this puts standard time before the span.
fn led_in(take zone: Zone, span: Span) -> Zone {
  claim never panics
  claim result.transitions == old zone.transitions and result.rule == old zone.rule
  claim result == old zone or result.count_through(span.first) > 0
  claim every instant: Instant {
    result.type_at(instant) == (old zone).type_at(instant)
      or (instant < span.first and result.type_at(instant) == result.initial)
  }

  claim result.initial == old zone.initial
    or any instant: Instant { result.initial == (old zone).type_at(instant) }

  if span.first <= min_narrow_time or zone.count_through(span.first) == 0 { return zone }
  var at = span.first
  while zone.type_at(at).is_dst {
    through = zone.steady_through(at)
    if through >= min(span.last, max_narrow_time) { return zone }
    at = through + 1
  }

  standard = zone.type_at(at)
  if standard.offset < zone.type_at(span.first).offset { zone.initial = standard }
  zone
}
