// Where a zone joins its rule, at its last transition, some readers switch to it too early or
// too late, and so get the wrong offset for some local times that the clocks do show.
import ./calendar { Date, seconds_per_day }
import ./rule { Rule }
import ./span { Span }
import ./times { Instant, Offset }
import ./zone { Zone, earliest_portable_instant }

// No reader has a calendar beyond these.
type Readable = Int where earliest_portable_instant < it < -earliest_portable_instant

pub fn is_misjoined(zone: Zone) -> Bool {
  claim never panics
  claim if result { zone.rule is not none and zone.transitions.size > 0 }

  rule = zone.rule else return false
  if not rule.has_daylight() { return false }
  at = Readable.of(zone.settles_at()) else return false
  misleads_go(zone, rule, at) or misleads_python(rule, at, zone.type_at(at - 1).offset)
}

// Go first looks up a local time as if it were UTC. If that lands after the join, it keeps the
// rule's offset for any instant of the same season, even one before the join.
fn misleads_go(zone: Zone, rule: Rule, at: Readable) -> Bool {
  offset = rule.type_at(at).offset
  guesses = early_guesses(rule, at) else return false
  var from = guesses.first
  while from <= guesses.last {
    through = min(zone.steady_through(from), guesses.last)
    right = zone.type_at(from).offset
    is_shown = [from, through].any(guess => zone.type_at(guess + offset - right).offset == right)
    if right != offset and is_shown { return true }
    from = through + 1
  }

  false
}

// Returns the instants before the join that Go finds in that way. Its seasons stop at New Year in
// UTC, or after 365 days.
fn early_guesses(rule: Rule, at: Readable) -> Span? {
  offset = rule.type_at(at).offset
  year_number = Date.from_day_number(at.floor_div(seconds_per_day)).year
  year = Span.of_years(year_number, year_number)
  var first = max(at - offset, year.first)
  while rule.steady_through(first) < at { first = rule.steady_through(first) + 1 }

  season_last = min(rule.steady_through(at), year.last)
  var last = min(at - 1, season_last - offset)
  if season_last == year.last { last = min(last, year.first + 365 * seconds_per_day - 1) }
  if first <= last { Span { first, last } } else { none }
}

// Python leaves each local time after the join to the rule alone, and none before it. That goes
// wrong if the rule puts its clocks back across the join, in one of two ways.
//
// Just before the join: a zone goes from +01:00 to +02:00 at 01:00Z, as its rule goes back from
// +03:00. Its clocks skip to 03:00, so Python first asks the rule about 03:00:01. The rule's clocks
// had shown that at 00:00:01Z too, so Python says +03:00, which the zone never had.
//
// Just after it: a zone that stays at -04:00 joins at 05:00Z, so Python never asks the rule about
// 01:00:00. But the rule goes back to -05:00 and shows that again at 06:00Z, which Python misses.
fn misleads_python(rule: Rule, at: Readable, before: Offset) -> Bool {
  after = rule.type_at(at).offset
  first_ruled_time = at + max(before, after) + 1
  last_listed_time = at + min(before, after)
  rule.offsets().any(offset => {
    // These are the instants at which a clock with this offset shows those two local times.
    (early, late) = (first_ruled_time - offset, last_listed_time - offset)
    (early < at and rule.type_at(early).offset == offset)
      or (late > at and rule.type_at(late).offset == offset)
  })
}
