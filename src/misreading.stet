// Why other readers may get a file's rule wrong, or fail to load it. `build` warns by this module,
// and trimming and merging keep to it. joining.stet finds the bad joins, and README.md says which
// reader has which trouble.
import ./joining { is_misjoined }
import ./kept_years { is_kept }
import ./span { Span, all_time }
import ./times { Instant }
import ./tzif { Contents }
import ./zone { Zone }

// ## When a rule can be trusted

// What makes other readers misread a rule's daylight-saving time, and the last instant that it
// does.
pub table Flaw | last_misread: Instant | text: Str {
  before_1970  | -1                    | "it applies before 1970"
  leap_seconds | Int.max_value()       | "the file has leap seconds"
  odd_dates    | Int.max_value()       | "its dates are unusual"
}

// Whether the file's rule would be misread in this way, if it applied at all times.
fn has_flaw(contents: Contents, flaw: Flaw) -> Bool {
  rule = contents.zone.rule else return false
  rule.has_daylight() and match flaw {
    :before_1970 => true
    :leap_seconds => contents.leaps.records.size > 0
    :odd_dates => not rule.has_usual_dates
  }
}

// Returns the instant after which other readers get the file's rule right, or none if they always
// do.
pub fn last_misread(contents: Contents) -> Instant? {
  Flaw.all.filter(flaw => has_flaw(contents, flaw)).map(flaw => flaw.last_misread).max()
}

// ## What `build` warns of

pub type Reason = flaw(Flaw) | bad_join

fn Reason.text(self) -> Str {
  match self {
    :flaw(flaw) => flaw.text
    :bad_join => "it doesn't join smoothly onto the last transition"
  }
}

pub fn reasons(contents: Contents) -> List<Reason> {
  spec has_daylight = contents.zone.rule?.has_daylight() == true
  claim result.has(:flaw(:before_1970))
    == (has_daylight and every transition in contents.zone.transitions { transition.at < 0 })
  claim result.has(:flaw(:leap_seconds)) == (has_daylight and contents.leaps.records.size > 0)
  claim result.has(:flaw(:odd_dates))
    == (has_daylight and contents.zone.rule?.has_usual_dates == false)
  claim result.has(:bad_join) == is_misjoined(contents.zone)

  ruled_from = contents.zone.settles_at()
  flaws = Flaw.all.filter(flaw => has_flaw(contents, flaw) and ruled_from <= flaw.last_misread)
  var found = flaws.map(flaw => Reason.flaw(flaw))
  if is_misjoined(contents.zone) { found.push(:bad_join) }
  found
}

// Why Python can't load a file at all.
pub table Obstacle | text: Str {
  odd_digits       | "a number in its rule has too many or too few digits"
  not_utf8         | "an abbreviation isn't UTF-8"
}

pub fn obstacles(zone: Zone) -> List<Obstacle> {
  var found = List<Obstacle>()
  if zone.rule?.has_usual_digits() == false { found.push(:odd_digits) }
  if zone.abbreviations().any(name => name.value.utf8() is none) { found.push(:not_utf8) }
  found
}

pub fn warning(contents: Contents) -> Text? {
  claim (result is none) == (reasons(contents).is_empty() and obstacles(contents.zone).is_empty())

  var parts = List<Text>()
  unloadable = obstacles(contents.zone).map(obstacle => obstacle.text)
  if not unloadable.is_empty() {
    parts.push("other readers may fail to load the file, since {unloadable.join(" and ")}")
  }

  misread = reasons(contents).map(reason => reason.text())
  if not misread.is_empty() {
    because = misread.join(" and ")
    parts.push(
      "other readers may misread the rule, since {because}: list the transitions that matter"
    )
  }

  if parts.is_empty() { none } else { parts.join("; ") }
}

// ## Which files `--merge` may lend

// Whether the file leaves this instant to a rule that other readers may get wrong there.
spec fn is_doubtful(contents: Contents, instant: Instant) -> Bool {
  contents.zone.rule is some(rule)
    and rule.has_daylight()
    and (every transition in contents.zone.transitions { transition.at <= instant })
    and (instant < 0
      or contents.leaps.records.size > 0
      or not rule.has_usual_dates
      or contents.zone.transitions.size == 0)
}

fn doubtful_span(contents: Contents) -> Span? {
  claim every instant: Instant {
    (result is some(span) and span.has(instant)) == is_doubtful(contents, instant)
  }

  last = try last_misread(contents)

  // With no transitions, glibc ignores the rule at all times.
  if contents.zone.transitions.is_empty() { return all_time }
  first = contents.zone.settles_at()
  if first <= last { Span { first, last } } else { none }
}

// Returns the doubtful part of the years, once as UTC counts them and once for each of the rule's
// clocks.
fn doubtful_parts(contents: Contents, years: Span) -> List<Span> {
  rule = contents.zone.rule else return []
  doubtful = doubtful_span(contents) else return []
  (rule.offsets() + [0]).filter_map(offset => doubtful.showing(years, offset))
}

pub spec fn adds_no_doubt(lent: Contents, own: Contents, years: Span) -> Bool {
  opaque
  every instant: Instant {
    if is_kept(lent.zone, years, instant) and is_doubtful(lent, instant) {
      is_doubtful(own, instant)
    }
  }
}

// Whether other readers can be trusted with `lent` wherever in the years they can with `own`.
pub fn is_read_as_well(lent: Contents, own: Contents, years: Span) -> Bool {
  claim if result { adds_no_doubt(lent, own, years) }

  parts = doubtful_parts(lent, years)
  if parts.is_empty() { return true }
  already = doubtful_span(own) else return false
  parts.all(part => already.has(part.first) and already.has(part.last))
    and not adds_odd_dates(lent, own)
}

// Python reads usual dates rightly before 1970, so odd ones are worse even where both are doubtful.
fn adds_odd_dates(lent: Contents, own: Contents) -> Bool {
  has_flaw(lent, :odd_dates) and not has_flaw(own, :odd_dates)
}
