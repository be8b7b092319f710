import ./convert { instants_showing }
import ./listing
import ./odd_samples { OddSample }
import ./samples { Sample, at, encoded, list_text, new_york_bytes, probes }
import ./span { WholeYear }

fn trimmed(zone: Zone, from: WholeYear?, to: WholeYear?) -> Text {
  list_text(trim(Contents { zone }, Span.of_years(from, to), :slim)).trim_end()
}

fn new_york() -> Zone { tzif.decode(new_york_bytes).contents().zone }

test "the transitions that the rule predicts are dropped" {
  expect trimmed(new_york(), 2006, each(none, 2007, 2030, 2100)) == """
    initial -05:00 EST
    2006-04-02T07:00:00Z -04:00 EDT dst
    2006-10-29T06:00:00Z -05:00 EST
    2007-03-11T07:00:00Z -04:00 EDT dst
    rule EST5EDT,M3.2.0,M11.1.0
    """
}

test "a span that the rule covers keeps only an anchor" {
  year = each(2020, 2050, 292_000_000_000)
  expect trimmed(new_york(), year, year) == """
    initial -05:00 EST
    {year - 1}-12-31T19:00:00Z -05:00 EST
    rule EST5EDT,M3.2.0,M11.1.0
    """
}

test "a span before the rule loses it, and ends when the local year does" {
  expect trimmed(new_york(), 1945, 1945) == """
    initial -04:00 EWT dst
    1944-12-31T19:00:00Z -04:00 EWT dst
    1945-08-14T23:00:00Z -04:00 EPT dst
    1945-09-30T06:00:00Z -05:00 EST
    1946-01-01T05:00:00Z -05:00 EST
    """
}

expect trimmed(new_york(), 1890, 1900) == "initial -05:00 EST"
expect trimmed(new_york(), none, 1800) == "initial -04:56:02 LMT"

test "a summer without daylight saving stops the dropping, unless it's after the span" {
  var zone = new_york()
  zone.transitions =
    zone.transitions.filter(transition => not Span.of_years(2030, 2030).has(transition.at))
  expect trimmed(zone, 2020, 2035)
    .contains("2029-11-04T06:00:00Z -05:00 EST\n2031-03-09T07:00:00Z -04:00 EDT dst\nrule")
  expect trimmed(zone, 2020, 2029) == trimmed(new_york(), 2020, 2029)
}

test "transitions before 1970 are kept, even if they match the rule as Bermuda's do" {
  text = """
    initial -04:00 AST
    1944-03-12T06:00:00Z -03:00 ADT dst
    1944-11-05T05:00:00Z -04:00 AST
    rule AST4ADT,M3.2.0,M11.1.0
    """
  expect trimmed(listing.parse(text).zone, 1944, 1944) == text
}

// glibc would start daylight-saving time three hours early, at midnight UTC.
test "transitions are kept if other readers misread the rule that predicts them" {
  text = """
    initial -05:00 EST
    2020-01-01T03:00:00Z -04:00 EDT dst
    2020-06-29T06:00:00Z -05:00 EST
    2021-01-01T03:00:00Z -04:00 EDT dst
    rule EST5EDT,J365/22,J180
    """
  expect trimmed(listing.parse(text).zone, 2020, none) == text
}

// Without a first transition, glibc gives EST before 2001, or ignores the rule.
test "a file that begins in daylight-saving time gets a first transition without --from too" {
  zone = listing.parse("initial -04:00 EDT dst\n2001-01-01T00:00Z -05:00 EST").zone
  expect trimmed(zone, none, 2020) == """
    initial -04:00 EDT dst
    {times.format_utc(-(1 << 59))} -04:00 EDT dst
    2001-01-01T00:00:00Z -05:00 EST
    """
}

test "a transition at the earliest time is kept if other readers need it" {
  rest = each("2001-01-01T00:00Z -05:00 EST", "rule EST5EDT,M11.1.0,M3.2.0")
  zone = listing.parse("initial -05:00 EST\n@{Int.min_value()} -04:00 EDT dst\n{rest}").zone
  expect trim(Contents { zone }, Span.of_years(none, none), :slim).zone.transitions
    == zone.transitions
}

test "a file with leap seconds keeps them, and the transitions in its span" {
  leaps = listing.parse("initial +00:00 UTC\nleap 78796800 1").leaps
  kept = trim(Contents { zone: new_york(), leaps }, Span.of_years(2036, none), :slim)
  expect kept.leaps == leaps
  expect kept.zone.transitions == new_york().transitions.last_items(4)
  expect kept.zone.rule == new_york().rule
}

const eet_join = """
  initial +01:00 CET
  2027-10-31T01:00:00Z +02:00 EET
  """

const eet_summer = "2028-03-26T01:00:00Z +03:00 EEST dst"
const eet_rule = "rule EET-2EEST,M3.5.0/3,M10.5.0/4"

test "a join that others would misread is followed by the rule's next change, listed or not" {
  zone = listing.parse("{eet_join}\n{each(eet_summer, "")}\n{eet_rule}").zone
  expect trimmed(zone, 2027, each(none, 2028)) == "{eet_join}\n{eet_summer}\n{eet_rule}"
  expect trimmed(zone, 2027, 2027) == "{eet_join}\n2028-01-01T03:00:00Z +02:00 EET"
  expect trimmed(zone, 2028, 2028)
    == "initial +02:00 EET\n2027-12-31T21:00:00Z +02:00 EET\n{eet_rule}"
}

test "a join stays as it is if a leap second removes the rule's next change" {
  original = listing.parse("{eet_join}\n{eet_rule}\nleap {at("2028-03-26T01:00Z")} -1")
  expect trim(original, Span.of_years(2027, none), :slim) == original
}

fn fat_initial(list: Str, from: WholeYear?, to: WholeYear?) -> Text {
  "{trim(listing.parse(list), Span.of_years(from, to), :fat).zone.initial}"
}

test "a fat file leads in from standard time just if its first summer ends by going back" {
  sydney = "initial +11:00 AEDT dst\nrule AEST-10AEDT,M10.1.0,M4.1.0/3"
  expect fat_initial(sydney, each(1902, 2027, 2037), none) == "+10:00 AEST"
  expect fat_initial(sydney, each(none, 1901, 2038), none) == "+11:00 AEDT dst"

  war = "initial -04:00 EWT dst\n1945-08-14T23:00Z -04:00 EPT dst\n1945-09-30T06:00Z -05:00 EST"
  expect fat_initial(war, 1943, 1945) == "-05:00 EST"
  expect fat_initial(war, 1943, 1944) == "-04:00 EWT dst"

  dublin = "initial +01:00 IST\nrule IST-1GMT0,M10.5.0,M3.5.0/1"
  expect fat_initial(dublin, 2027, 2040) == "+00:00 GMT dst"
}

type NearbyYear = Int where 1998 <= it <= 2006

test "a trimmed file gives the same answers within its span" (
  sample: Sample,
  from: NearbyYear?,
  to: NearbyYear?,
  layout: Layout,
) {
  zone = sample.zone()
  years = if span.is_in_order(from, to) { Span.of_years(from, to) } else { Span.of_years(to, from) }
  bytes = tzif.encode(trim(Contents { zone }, years, layout), layout, years)
  kept = tzif.decode(bytes).contents().zone
  for time in (probes(zone) + probes(kept) + [years.first, years.last]).filter(
    time => years.has(time)
  ) {
    expect kept.type_at(time) == zone.type_at(time)
    expect instants_showing(kept, time) == instants_showing(zone, time)
  }
}

test "an odd file gives the same answers once it's trimmed" (
  sample: OddSample,
  has_start: Bool,
  has_end: Bool,
  layout: Layout,
) {
  original = tzif.decode(encoded(sample.contents(), :slim)).contents()
  years = Span.of_years(if has_start { 2001 } else { none }, if has_end { 2001 } else { none })
  kept = tzif.decode(tzif.encode(trim(original, years, layout), layout, years)).contents()
  expect kept.leaps == original.leaps
  for time in sample.probes().filter(time => years.has(time)) {
    expect kept.zone.type_at(time) == original.zone.type_at(time)
    expect instants_showing(kept.zone, time) == instants_showing(original.zone, time)
  }
}

test "a span can start or end on a second that a leap second removes" {
  original = listing.parse("""
    initial +00:00 A dst
    2001-06-01T00:00Z +00:00 B
    2003-06-01T00:00Z +00:00 C
    leap 978307200 -1
    leap 1009843199 -2
    """)

  kept = tzif.decode(encoded(trim(original, Span.of_years(2001, 2001), :slim), :slim)).contents()
  expect kept.zone.transitions.map(transition => times.format_utc(transition.at))
    == ["2000-12-31T23:59:59Z", "2001-06-01T00:00:00Z", "2002-01-01T00:00:01Z"]
}

// Finds the fewest transitions that would do, by trying the rule after each one in turn.
fn fewest_transitions(
  zone: Zone,
  kept: Span,
  may_hand_over: fn(Instant) -> Bool,
) -> List<Transition> {
  inside = zone.transitions.filter(transition => kept.first < transition.at <= kept.last)
  for count in 0..inside.size {
    if zone.rule is none or not may_hand_over(inside[..count].last()?.at else kept.first) {
      continue
    }

    shorter = Zone.checked(zone.type_at(kept.first), copy inside[..count], zone.rule) catch _ {
      continue
    }

    if first_disagreement(zone, shorter, kept) is none { return inside[..count] }
  }

  inside
}

// Whether the rule would take over after these transitions in a way that other readers misread.
fn is_bad_handover(zone: Zone, kept: Span, transitions: [Transition]) -> Bool {
  is_rule_kept = zone.settles_at() <= kept.last
    or zone.transitions.any(
      other => (transitions.last()?.at else kept.last) < other.at <= kept.last
    )
  is_rule_kept and is_misjoined(Zone.checked(zone.type_at(kept.first), copy transitions, zone.rule))
}

test "a trimmed file has just the transitions that it needs" (
  sample: Sample,
  from: NearbyYear?,
  to: NearbyYear?,
  has_leaps: Bool,
) {
  // The transitions start in 2000, or else in 1968, where glibc needs the first few.
  for years_back in [0, 32] {
    zone = sample.zone(at("{2000 - years_back}-01-01T00:00Z"))
    leaps = listing.parse("initial +00:00 UTC\n{if has_leaps { "leap 9 1" } else { "" }}").leaps
    (first, last) = if span.is_in_order(from, to) { (from, to) } else { (to, from) }
    years = Span.of_years(first.map(year => year - years_back), last.map(year => year - years_back))
    offsets = zone.offsets() + [0]
    margin = (offsets.max() else 0) - (offsets.min() else 0)
    kept = Span {
      first: years.first.saturating_sub(margin),
      last: years.last.saturating_add(margin),
    }

    is_read_right = not has_leaps and sample.pattern is :northern | :southern
    var needed = fewest_transitions(
      zone,
      kept,
      instant => sample.pattern is :fixed or (is_read_right and instant >= 0),
    )

    is_rejoined = is_bad_handover(zone, kept, needed)
    if is_rejoined and zone.rule is some(rule) {
      join = needed[needed.size - 1]
      var through = join.at
      while through < kept.last and rule.type_at(through + 1) == join.to {
        through = rule.steady_through(through + 1)
      }

      if through < kept.last {
        needed.push(Transition { at: through + 1, to: rule.type_at(through + 1) })
      }
    }

    // Beyond those, it may only have a transition at either edge that changes nothing.
    var found = copy trim(Contents { zone, leaps }, years, :slim).zone.transitions
    start = max(kept.first, earliest_portable_instant)
    if found.first() == Transition { at: start, to: zone.type_at(start) } { found.remove(0) }

    if found.last() is some(end) and end.at - 1 == kept.last and end.to == zone.type_at(kept.last) {
      last_listed = zone.transitions.last_where(transition => transition.at <= kept.last)
      expect needed.size > 0 and (is_rejoined or needed.last() == last_listed)
      _ = found.pop()
    }

    expect found == needed
  }
}
