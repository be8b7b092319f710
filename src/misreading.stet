// Why other readers may get a file's rule wrong, or fail to load it. README.md has the details.
import ./joining { is_misjoined }
import ./kept_years { is_kept }
import ./span { Span }
import ./times { Instant }
import ./tzif { Contents }
import ./zone { Zone }

pub table Reason | text: Str {
  before_1970    | "it applies before 1970"
  leap_seconds   | "the file has leap seconds"
  odd_dates      | "its dates are unusual"
  bad_join       | "it doesn't join smoothly onto the last transition"
}

pub fn reasons(contents: Contents) -> List<Reason> {
  spec has_daylight = contents.zone.rule?.has_daylight() == true
  claim result.has(:before_1970)
    == (has_daylight and every transition in contents.zone.transitions { transition.at < 0 })
  claim result.has(:leap_seconds) == (has_daylight and contents.leaps.records.size > 0)
  claim result.has(:odd_dates) == (has_daylight and contents.zone.rule?.has_usual_dates == false)
  claim result.has(:bad_join) == is_misjoined(contents.zone)

  rule = contents.zone.rule else return []
  if not rule.has_daylight() { return [] }
  var found = List<Reason>()
  if contents.zone.settles_at() < 0 { found.push(:before_1970) }
  if contents.leaps.records.size > 0 { found.push(:leap_seconds) }
  if not rule.has_usual_dates { found.push(:odd_dates) }
  if is_misjoined(contents.zone) { found.push(:bad_join) }
  found
}

// Why Python can't load a file at all.
pub table Obstacle | text: Str {
  odd_digits       | "a number in its rule has too many or too few digits"
  not_utf8         | "an abbreviation isn't UTF-8"
}

pub fn obstacles(zone: Zone) -> List<Obstacle> {
  var found = List<Obstacle>()
  if zone.rule?.has_usual_digits() == false { found.push(:odd_digits) }
  if zone.abbreviations().any(name => name.value.utf8() is none) { found.push(:not_utf8) }
  found
}

pub fn warning(contents: Contents) -> Text? {
  claim (result is none) == (reasons(contents).is_empty() and obstacles(contents.zone).is_empty())

  var parts = List<Text>()
  unloadable = obstacles(contents.zone).map(obstacle => obstacle.text)
  if not unloadable.is_empty() {
    parts.push("other readers may fail to load the file, since {unloadable.join(" and ")}")
  }

  misread = reasons(contents).map(reason => reason.text)
  if not misread.is_empty() {
    because = misread.join(" and ")
    parts.push(
      "other readers may misread the rule, since {because}: list the transitions that matter"
    )
  }

  if parts.is_empty() { none } else { parts.join("; ") }
}

// Whether the file leaves this instant to a rule that other readers may get wrong there.
spec fn is_doubtful(contents: Contents, instant: Instant) -> Bool {
  contents.zone.rule is some(rule)
    and rule.has_daylight()
    and (every transition in contents.zone.transitions { transition.at <= instant })
    and (instant < 0
      or contents.leaps.records.size > 0
      or not rule.has_usual_dates
      or contents.zone.transitions.size == 0)
}

fn doubtful_span(contents: Contents) -> Span? {
  claim every instant: Instant {
    (result is some(span) and span.has(instant)) == is_doubtful(contents, instant)
  }

  zone = contents.zone
  rule = try zone.rule
  if not rule.has_daylight() { return none }
  first = zone.settles_at()
  if contents.leaps.records.size > 0 or not rule.has_usual_dates or zone.transitions.is_empty() {
    return Span { first, last: Int.max_value() }
  }

  if first < 0 { Span { first, last: -1 } } else { none }
}

pub spec fn adds_no_doubt(lent: Contents, own: Contents, years: Span) -> Bool {
  opaque
  every instant: Instant {
    if is_kept(lent.zone, years, instant) and is_doubtful(lent, instant) {
      is_doubtful(own, instant)
    }
  }
}

// Whether other readers can be trusted with `lent` wherever in the years they can with `own`.
pub fn is_read_as_well(lent: Contents, own: Contents, years: Span) -> Bool {
  claim if result { adds_no_doubt(lent, own, years) }

  rule = lent.zone.rule else return true
  doubtful = doubtful_span(lent) else return true
  for offset in rule.offsets() + [0] {
    kept = doubtful.showing(years, offset) else continue
    already = doubtful_span(own) else return false
    if not already.has(kept.first) or not already.has(kept.last) { return false }

    // Where only glibc went wrong, unusual dates could mislead Python too.
    if not rule.has_usual_dates and own.zone.rule?.has_usual_dates == true { return false }
  }

  true
}
