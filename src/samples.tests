// Zones for the other tests.
import ./listing
import ./rule { Rule }
import ./span { all_time }
import ./time_type { TimeType }
import ./times { Instant }
import ./tzif { Contents, Layout }
import ./zone { Transition, Zone }

pub fn at(text: Str) -> Instant {
  times.parse_instant(text) else panic("a bad instant in a test")
}

pub fn list_text(contents: Contents) -> Text {
  var text = ""
  listing.write(contents, line => text.add(line))
  text
}

// Returns a file that's meant for all years.
pub fn encoded(contents: Contents, layout: Layout) -> List<u8> {
  tzif.encode(contents, layout, all_time)
}

// America/New_York from release 2025b of the tz database, which is in the public domain.
pub const new_york_bytes: [u8] = embed "../test/data/New_York"
pub const us_rule = "EST5EDT,M3.2.0,M11.1.0"

// Some of these differ only in their offset, their abbreviation or their flag.
pub table Kind   | hours: Int | abbreviation: Str | is_dst: Bool {
  est            | -5         | "EST"             | false
  edt            | -4         | "EDT"             | true
  ewt            | -4         | "EWT"             | true
  flagged_est    | -5         | "EST"             | true
  australian_est | 10         | "EST"             | false
}

pub fn Kind.time_type(self) -> TimeType { TimeType(@hours * 3600, @abbreviation, @is_dst) }

pub fn change(text: Str, kind: Kind) -> Transition {
  Transition { at: at(text), to: kind.time_type() }
}

pub table Pattern | text: Str {
  northern        | us_rule
  southern        | "EST5EDT,M11.1.0,M3.2.0"
  new_year        | "EST5EDT,J365/22,J180"
  all_year        | "EST5EDT,0/0,J365/25"
  fixed           | "EST5"
}

// How a generated zone gets its next transition.
pub type Step =
  | as_predicted
  | a_second_late
  | a_second_early
  | after_hours(u8, Kind)
  | after_days(u8, Kind)

// A generated zone, whose transitions start in 2000 and often follow its pattern.
pub data Sample { initial: Kind, steps: List<Step>, pattern: Pattern, has_rule: Bool }

pub fn Sample.zone(self, start: Instant = 946_684_800) -> Zone {
  rule = Rule.parse(@pattern.text)
  var transitions = List<Transition>(), now = start
  for step in @steps {
    predicted = min(rule.steady_through(now + 1), now + 366 * 86_400) + 1
    next = match step {
      :as_predicted => Transition { at: predicted, to: rule.type_at(predicted) }
      :a_second_late => Transition { at: predicted + 1, to: rule.type_at(predicted) }
      :a_second_early => Transition { at: predicted - 1, to: rule.type_at(predicted) }
      :after_hours(hours, kind) => Transition {
        at: now + max(Int(hours) * 3600, 1),
        to: kind.time_type(),
      }
      :after_days(days, kind) => Transition {
        at: now + max(Int(days) * 86_400, 1),
        to: kind.time_type(),
      }
    }

    now = next.at
    transitions.push(next)
  }

  if @has_rule and transitions.size > 0 { transitions[transitions.size - 1].to = rule.type_at(now) }
  Zone.checked(@initial.time_type(), transitions, if @has_rule { rule } else { none })
}

// The instants where a mistake would show: around each transition, and each change of the rule in
// the 20 years from 1995.
pub fn probes(zone: Zone) -> List<Instant> {
  var edges = zone.transitions.map(transition => transition.at), instant = at("1995-01-01T00:00Z")
  while instant < at("2015-01-01T00:00Z") {
    edges.push(instant)
    rule = zone.rule else break
    instant = rule.steady_through(instant).checked_add(1) else break
  }

  edges.flat_map(edge => [-1, 0, 1].filter_map(step => edge.checked_add(step)))
    + [Int.min_value(), Int.max_value()]
}

pub type Hour = Int where -6 <= it <= 11

// A generated zone whose transitions are all within hours of the start or the end of 2001.
pub data EdgeSample { initial: Kind, at_start: List<(Hour, Kind)>, at_end: List<(Hour, Kind)> }

pub fn EdgeSample.zone(self) -> Zone {
  var transitions = List<Transition>()
  for (new_year, changes) in [(new_year_2001, @at_start), (new_year_2002, @at_end)] {
    for (hour, kind) in changes {
      transitions.push(Transition { at: new_year - hour * 3600, to: kind.time_type() })
    }
  }

  transitions.sort_by(transition => transition.at)
  transitions.dedup_by(transition => transition.at)
  Zone.checked(@initial.time_type(), transitions, none)
}

const new_year_2001 = 978_307_200
const new_year_2002 = 1_009_843_200

// A plain model of what `trim` keeps of such a zone for 2001: each hour around either New Year that
// is in that year in UTC or on the zone's clocks, with its type.
pub fn kept_hours(zone: Zone) -> List<(Instant, TimeType)> {
  hours = [new_year_2001, new_year_2002].flat_map(
    new_year => List.filled_by(25, hour => new_year + (hour - 12) * 3600)
  )
  hours.map(hour => (hour, zone.type_at(hour))).filter(((hour, shown)) => {
    [hour, hour + shown.offset].any(time => new_year_2001 <= time < new_year_2002)
  })
}
