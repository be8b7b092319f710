// Makes a smaller zone that gives the same answers within a span. Each step has its own part: it
// widens the span, finds the handover to the rule, mends a bad join there and then fixes the start.
part trim_span, trim_handover, trim_join, trim_start, trim_terms

import ./compare { agree, first_disagreement }
import ./joining { is_misjoined }
import ./kept_years
import ./leap_seconds { LeapSeconds }
import ./misreading
import ./span { Span }
import ./times { Instant, Offset }
import ./tzif { Contents, Layout, max_narrow_time, min_narrow_time }
import ./zone { Transition, Zone, earliest_portable_instant }

// Returns the file that `trim` saves, and that `trim-tree` gives a zone before any merging.
pub fn trimmed_bytes(original: tzif.File, years: Span, asked: Layout) -> List<u8> {
  proved require tzif.is_readable(original.contents().zone.rule)
  claim if succeeds {
    is_trim_of(result, original, years, asked) and tzif.is_encoded(result)
  }

  // Whoever reads a file that has no 64-bit section may need the 32-bit one.
  layout: Layout = if original.narrow.version == 1 { :fat } else { asked }
  trimmed = trim(original.contents(), years, layout)
  prove tzif.is_readable(trimmed.zone.rule)
  prove kept_years.agree_where_kept(trimmed.zone, original.contents().zone, years)
  tzif.encode(trimmed, layout, years)
}

// Keeps these years both as UTC counts them and as the zone's own clocks do.
pub fn trim(original: Contents, years: Span, layout: Layout) -> Contents {
  claim never panics
  claim every instant in years.first..=years.last {
    result.zone.type_at(instant) == original.zone.type_at(instant)
  }

  // Nobody's clock is wrong on a day that their own calendar puts in these years.
  claim every instant: Instant {
    if years.first <= instant + original.zone.type_at(instant).offset <= years.last {
      result.zone.type_at(instant) == original.zone.type_at(instant)
    }
  }

  // Nor does any other instant come to show a time in these years.
  claim every instant: Instant {
    if years.first <= instant + result.zone.type_at(instant).offset <= years.last {
      result.zone.type_at(instant) == original.zone.type_at(instant)
    }
  }

  // Some readers search by local time. So on the zone's clocks, as in UTC, an added marker
  // comes before all of these years, or after them.
  claim every added in result.zone.transitions {
    if added.at > earliest_portable_instant
        and not original.zone.transitions.has(added)
        and not mends_join(added, original, kept_span(original, years)) {
      every instant in years.first..=years.last {
        (added.at <= instant)
          == (added.at + added.to.offset <= instant + original.zone.type_at(instant).offset)
      }
    }
  }

  // Other readers get a transition to start from, unless there's nowhere to put one.
  claim if result.zone.needs_first_transition() {
    result.zone.count_through(max(years.first, earliest_portable_instant)) > 0
      or (years.first < earliest_portable_instant and original.zone.transitions.size == 0)
  }

  claim result.leaps == original.leaps
  claim result.zone.rule is none or result.zone.rule == original.zone.rule
  claim has_only_needed_transitions(result.zone, original, kept_span(original, years))

  span = kept_span(original, years)
  var zone = with_first_transition(shortened(original, span), original.zone, span)
  if layout is :fat { zone = led_in(zone, span) }
  prove is_true_to(zone, original.zone, span)
  Contents { zone, leaps: original.leaps }
}

// Returns the fewest transitions from which other readers can get the span right.
fn shortened(original: Contents, span: Span) -> Zone {
  claim never panics
  claim is_true_to(result, original.zone, span)
  claim result.rule is none or result.rule == original.zone.rule
  claim result.transitions.size > 0
    or not result.needs_first_transition()
    or span.first > Int.min_value()
    or original.zone.count_through(span.first) > 0
    or original.zone.transitions.size == 0
  claim every kept in result.transitions {
    (kept.at == span.last + 1 and result.rule is none)
      or mends_join(kept, original, span)
      or is_needed(kept, original, span)
  }

  shortest = cut(original.zone, span, earliest_handover(original))
  if is_misjoined(shortest) { rejoined(shortest, span, original.leaps) } else { shortest }
}
