// Compares zones wherever `trim` keeps their answers: in the years both as UTC counts them and as
// the zones' own clocks do.
import ./compare { Difference, first_difference }
import ./span { Span }
import ./time_type { TimeType }
import ./times { Instant }
import ./tzif { Contents }
import ./zone { Zone }

pub spec fn is_kept(zone: Zone, years: Span, instant: Instant) -> Bool {
  years.has(instant) or years.first <= instant + zone.type_at(instant).offset <= years.last
}

pub spec fn differ_at(a: Zone, b: Zone, years: Span, instant: Instant) -> Bool {
  (is_kept(a, years, instant) or is_kept(b, years, instant))
    and a.type_at(instant) != b.type_at(instant)
}

pub spec fn agree_where_kept(a: Zone, b: Zone, years: Span) -> Bool {
  every instant: Instant { not differ_at(a, b, years, instant) }
}

pub spec fn says_the_same(a: Contents, b: Contents, years: Span) -> Bool {
  opaque
  agree_where_kept(a.zone, b.zone, years) and a.leaps == b.leaps
}

pub proof fn agreement_carries_over(a: Zone, b: Zone, c: Zone, years: Span) {
  require agree_where_kept(a, b, years), agree_where_kept(b, c, years)
  claim agree_where_kept(a, c, years)
}

const beyond_any_offset = 1 << 31

pub fn first_kept_disagreement(a: Zone, b: Zone, years: Span) -> Instant? {
  claim if result is some(found) {
    differ_at(a, b, years, found)
  } else {
    agree_where_kept(a, b, years)
  }

  var rest = Span {
    first: years.first.saturating_sub(beyond_any_offset),
    last: years.last.saturating_add(beyond_any_offset),
  }

  while first_difference(a, b, rest) is some(difference) {
    invariant every instant: Instant {
      if differ_at(a, b, years, instant) { rest.has(instant) }
    }

    if first_kept_instant(difference, years) is some(instant) { return instant }
    if difference.span.last == rest.last { break }
    rest = Span { first: difference.span.last + 1, last: rest.last }
  }

  none
}

fn first_kept_instant(difference: Difference, years: Span) -> Instant? {
  [0, difference.left.offset, difference.right.offset]
    .filter_map(offset => difference.span.showing(years, offset)?.first)
    .min()
}

// Orders zones as a dictionary orders words, so a sort brings together those that agree.
pub fn sorts_before(a: Zone, b: Zone, years: Span) -> Bool {
  instant = first_kept_disagreement(a, b, years) else return false
  sort_key(a.type_at(instant), years, instant) < sort_key(b.type_at(instant), years, instant)
}

// A type that isn't kept has to sort before any that is, or it would set apart zones that agree.
fn sort_key(time_type: TimeType, years: Span, instant: Instant) -> (Bool, Int, Bool, List<u8>) {
  is_shown = Span { first: instant, last: instant }.showing(years, time_type.offset) is not none
  (years.has(instant) or is_shown, time_type.offset, time_type.is_dst, time_type.abbreviation.value)
}
