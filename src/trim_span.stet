// Widens the years to the span that's kept.
part of trim

// Returns the years, with the zone's margin to spare at each end, and at most a leap second more.
fn kept_span(original: Contents, years: Span) -> Span {
  claim years.first - result.first <= margin(original.zone) + 1
  claim result.last - years.last <= margin(original.zone) + 1
  claim result.first == Int.min_value() or years.first - result.first >= margin(original.zone)
  claim result.last == Int.max_value() or result.last - years.last >= margin(original.zone)

  with_storable_ends(with_local_times(years, original.zone), original.leaps)
}

// Widens the span to take in each instant at which the zone's clocks could show a time inside it,
// or a time that they also show during it. An open end stays open.
fn with_local_times(span: Span, zone: Zone) -> Span {
  claim result.has(span.first) and result.has(span.last)
  claim every instant: Instant {
    every offset: Offset {
      if zone.mentions(offset) and span.first <= instant + offset <= span.last {
        result.has(instant)
      }
    }
  }

  seconds = margin(zone)
  Span { first: span.first.saturating_sub(seconds), last: span.last.saturating_add(seconds) }
}

// Returns the furthest apart that any two of the zone's clocks are, counting UTC as one of them.
fn margin(zone: Zone) -> Int {
  claim every one: Offset, other: Offset {
    if is_clock(zone, one) and is_clock(zone, other) { one - other <= result }
  }

  claim any one: Offset, other: Offset {
    is_clock(zone, one) and is_clock(zone, other) and one - other == result
  }

  var east: Offset = 0, west: Offset = 0
  offsets = zone.offsets()
  for done, offset in offsets {
    invariant west <= 0 <= east and is_clock(zone, east) and is_clock(zone, west)
    invariant every seen in offsets[..done] { west <= seen <= east }

    east = max(east, offset)
    west = min(west, offset)
  }

  Int(east) - west
}

// A transition may be added at the span's first second, or just after its last, so those have to
// exist.
fn with_storable_ends(span: Span, leaps: LeapSeconds) -> Span {
  var wider = span
  if span.first > Int.min_value() and leaps.removes(span.first) { wider.first -= 1 }
  if span.last < Int.max_value() and leaps.removes(span.last + 1) { wider.last += 1 }
  wider
}
