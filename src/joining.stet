// Where a zone joins its rule, at its last transition, some readers switch to it too early or
// too late, and so get the wrong offset for some local times that the clocks do show.
import ./calendar { Date, seconds_per_day }
import ./rule { Rule }
import ./span { Span }
import ./times { Instant, Offset }
import ./zone { Zone, earliest_portable_instant }

// No reader has a calendar beyond these.
type Readable = Int where earliest_portable_instant < it < -earliest_portable_instant

pub fn is_misjoined(zone: Zone) -> Bool {
  claim never panics

  rule = zone.rule else return false
  if not rule.has_daylight() { return false }
  at = Readable.of(zone.settles_at()) else return false
  before = zone.type_at(at - 1).offset
  misleads_go(zone, rule, at, before) or misleads_python(rule, at, before)
}

// Go first looks up a local time as if it were UTC. If that lands in the rule's first season, it
// keeps the season's offset for any instant of that season and year, even one before the join.
fn misleads_go(zone: Zone, rule: Rule, at: Readable, before: Offset) -> Bool {
  offset = rule.type_at(at).offset
  year_number = Date.from_day_number(at.floor_div(seconds_per_day)).year
  year = Span.of_years(year_number, year_number)
  var first = max(at - offset, year.first)
  while rule.steady_through(first) < at { first = rule.steady_through(first) + 1 }

  // Any later local time is skipped, comes after the join or is looked up in another season.
  last_local = min(at + min(before, offset) - 1, min(rule.steady_through(at), year.last))
  last = last_local - offset
  first <= last and not keeps_offset(zone, offset, Span { first, last })
}

fn keeps_offset(zone: Zone, offset: Offset, span: Span) -> Bool {
  changes = zone.transitions[zone.count_through(span.first)..zone.count_through(span.last)]
  zone.type_at(span.first).offset == offset and changes.all(change => change.to.offset == offset)
}

// Python leaves each local time after the join to the rule alone, and none before it. That goes
// wrong if the rule puts its clocks back across the join, just before it or just after.
fn misleads_python(rule: Rule, at: Readable, before: Offset) -> Bool {
  after = rule.type_at(at).offset
  rule.offsets().any(offset => {
    first_ruled = at + max(before, after) + 1 - offset
    last_listed = at + min(before, after) - offset
    (first_ruled < at and rule.type_at(first_ruled).offset == offset)
      or (last_listed > at and rule.type_at(last_listed).offset == offset)
  })
}
