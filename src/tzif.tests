import ./listing
import ./odd_samples { OddSample }
import ./samples { Kind, Sample, at, change, encoded, new_york_bytes, probes, us_rule }

// A version 1 file with two transitions, laid out by hand.
fn version_1() -> List<u8> {
  var bytes = concat(["TZif", [u8(0); 16]])
  for count in [u32(2), 2, 0, 2, 2, 8] { bytes.put_be32(count) }
  bytes.extend([0xFF, 0xFF, 0xFF, 0xFF, 0, 0, 0, 9])  // 44: the times -1 and 9
  bytes.extend([1, 0])  // 52: their types
  bytes.extend([0xFF, 0xFF, 0xB9, 0xB0, 0, 0])  // 54: EST
  bytes.extend([0xFF, 0xFF, 0xC7, 0xC0, 1, 4])  // 60: EDT
  bytes.extend("EST\0EDT\0")  // 66
  bytes.extend([0, 1, 0, 1])  // 74: the standard/wall and UT/local indicators
  bytes
}

fn patched(take bytes: List<u8>, position: Int, patch: [u8]) -> List<u8> {
  bytes[position..position + patch.size].copy_from(patch)
  bytes
}

test "a version 1 file has only a 32-bit section" {
  file = decode(version_1())
  expect file.wide is none
  expect file.contents().zone == Zone {
    initial: Kind.est.time_type(),
    transitions: [change("@-1", :edt), change("@9", :est)],
    rule: none,
  }
}

test "both sections of a real file are read" {
  file = decode(new_york_bytes)
  zone = file.contents().zone
  expect "{zone.initial}" == "-04:56:02 LMT"
  expect zone.transitions.size == 236
  expect zone.transitions[0] == change("1883-11-18T17:00Z", :est)
  expect zone.rule?.text == us_rule
  expect zone.type_at(at("2100-07-01T00:00Z")) == Kind.edt.time_type()
  expect file.narrow.contents.zone.transitions[0].at == -(1 << 31)
  expect file.narrow.contents.zone.transitions[1..] == zone.transitions[1..]
}

test "transitions that are out of order in either section make the file invalid" {
  first_time = 44 + each(0, decode(new_york_bytes).narrow.size)
  expect decode(patched(new_york_bytes, first_time, [0x7F])) fails zone.Invalid.out_of_order(_, _)
}

test "each kind of damage is named" {
  expect decode(patched(version_1(), 0, "X")) fails Damage.not_tzif
  expect decode(patched(version_1(), 4, "5")) fails Damage.unknown_version
  expect decode(patched(new_york_bytes, 4, "3")) fails Damage.mixed_versions
  expect decode(patched(version_1(), 32, [0xFF])) fails Damage.truncated
  expect decode(version_1() + [0]) fails Damage.trailing_bytes
  expect decode(concat(["TZif", [u8(0); 40]])) fails Damage.no_types
  expect decode(patched(version_1(), 52, [2])) fails Damage.bad_type_index
  expect decode(patched(version_1(), 54, [0x80, 0, 0, 0])) fails Damage.bad_type
  expect decode(patched(version_1(), 58, [2])) fails Damage.bad_type
  expect decode(patched(version_1(), 59, [8])) fails Damage.bad_abbreviation
  expect decode(patched(version_1(), 73, "X")) fails Damage.bad_abbreviation
  expect decode(patched(version_1(), 74, [2])) fails Damage.bad_flags
  expect decode(patched(version_1(), 76, [1])) fails Damage.bad_flags
  footer = new_york_bytes.size - us_rule.size - 2
  expect decode(patched(new_york_bytes, footer, " ")) fails Damage.bad_footer
  expect decode(patched(new_york_bytes, footer, "\nEST6")) fails zone.Invalid.rule_mismatch
}

test "a file that's cut short anywhere is refused" {
  for size in 0..new_york_bytes.size {
    expect decode(new_york_bytes[..size]) fails Damage.truncated
  }
}

test "damage never causes a panic" (is_old: Bool, patches: List<(u16, u8)>) {
  var bytes = if is_old { version_1() } else { copy new_york_bytes }
  for (position, byte) in patches { bytes[Int(position) % bytes.size] = byte }
  _ = decode(bytes) catch _ { return }
}

fn leaps_of(corrections: [i32]) -> LeapSeconds {
  LeapSeconds.checked(List.filled_by(corrections.size, i => Leap {
    occurrence: 78_796_800 + i * 15_897_601,
    correction: corrections[i],
  }))
}

test "what's written reads back" (sample: Sample, layout: Layout, has_leaps: Bool) {
  leaps = if has_leaps { leaps_of([1, 2]) } else { LeapSeconds.empty() }
  contents = Contents { zone: sample.zone(), leaps }
  expect decode(encoded(contents, layout)).contents() == contents
}

test "a fat file's sections agree wherever 32 bits reach" (sample: Sample, era: u8) {
  // The transitions may run across either end of the range.
  zone = sample.zone([min_narrow_time - 86_400, 0, max_narrow_time - 86_400][era % 3])
  narrow = decode(encoded(Contents { zone }, :fat)).narrow.contents.zone
  for instant in probes(zone) + probes(narrow) + [at("2037-07-01T00:00Z"), max_narrow_time] {
    if min_narrow_time <= instant <= max_narrow_time {
      expect narrow.type_at(instant) == zone.type_at(instant)
    }
  }
}

test "odd names, offsets and leap seconds read back, in both sections" (
  sample: OddSample,
  layout: Layout,
) {
  contents = sample.contents()
  bytes = encoded(contents, layout)
  file = decode(bytes)
  expect file.contents() == contents
  for i, transition in contents.zone.transitions {
    stored = bytes.load_be64(file.narrow.size + 44 + 8 * i)
    expect Int.wrap(stored) == sample.file_time(transition.at)
  }

  for instant in sample.probes() {
    if layout is :fat and min_narrow_time <= sample.file_time(instant) <= max_narrow_time {
      expect file.narrow.contents.zone.type_at(instant) == contents.zone.type_at(instant)
    }
  }
}

test "a file with a shared name and a leap second, laid out by hand" {
  var bytes = concat(["TZif2", [u8(0); 15]])
  for count in [u32(0), 0, 0, 0, 1, 1] { bytes.put_be32(count) }
  bytes.extend(concat([[u8(0); 7], "TZif2", [u8(0); 15]]))
  for count in [u32(0), 0, 1, 2, 2, 5] { bytes.put_be32(count) }
  for time in [u64(78_796_799), 78_796_801] { bytes.put_be64(time) }
  bytes.extend([1, 0])
  bytes.extend([0xFF, 0xFF, 0x6C, 0x02, 0, 0])  // -37,886 seconds
  bytes.extend([0, 0, 0, 1, 1, 1])
  bytes.extend("AHST\0")
  bytes.put_be64(78_796_800)
  bytes.put_be32(1)
  bytes.extend("\n\n")
  contents = listing.parse("""
    initial -10:31:26 AHST
    1972-06-30T23:59:59Z +00:00:01 HST dst
    1972-07-01T00:00:00Z -10:31:26 AHST
    leap 78796800 1
    """)

  expect encoded(contents, :slim) == bytes
  expect decode(bytes).contents() == contents
  expect decode(patched(bytes, 110, [0])) fails leap_seconds.Invalid.no_such_second
}

test "a fat file can have a leap second at its last 32-bit time, or at a change of its rule" {
  leap = each("2147483647 1", "978307199 -1")
  contents = listing.parse("initial +00:00 AAA\nrule AAA0BBB,J365/23:59:59,J180\nleap {leap}")
  narrow = decode(encoded(contents, :fat)).narrow.contents.zone
  expect "{narrow.type_at(978_307_198)}, {narrow.type_at(978_307_200)}"
    == "+00:00 AAA, +01:00 BBB dst"
}

// Python's reader ran off the end of London's file, once it was trimmed to 1942.
test "a final daylight-saving type that never follows standard time is stored last" {
  cases: List<(List<Kind>, Int)> = [
    ([:edt, :ewt, :edt], 4),
    ([:flagged_est, :ewt, :est, :flagged_est], 4),
    ([:edt, :ewt, :ewt], 3),
    ([:edt, :ewt, :est, :edt], 3),
  ]

  for (kinds, types) in cases {
    transitions = List.filled_by(kinds.size, i => change("@{i}", kinds[i]))
    contents = Contents { zone: Zone { initial: Kind.est.time_type(), transitions, rule: none } }
    file = decode(encoded(contents, :slim))
    expect file.wide?.counts.types == types
    expect file.contents() == contents
  }
}

fn version_with(rule: Str, corrections: [i32]) -> Int {
  zone = Zone { initial: Kind.est.time_type(), transitions: [], rule: Rule.parse(rule) }
  decode(encoded(Contents { zone, leaps: leaps_of(corrections) }, :slim)).narrow.version
}

expect version_with(us_rule, [1, 2]) == 2
expect version_with("EST5EDT,M3.2.0/-1,M11.1.0", []) == 3
expect version_with(us_rule, [1, 1]) == 4
expect version_with(us_rule, [0, 1]) == 4

fn with_types(count: Int, abbreviation: fn(Int) -> Text) -> Contents {
  transitions = List.filled_by(count, i => Transition { at: i, to: TimeType(i, abbreviation(i)) })
  Contents { zone: Zone { initial: transitions[0].to, transitions, rule: none } }
}

test "the format's limits can be reached, but not passed" {
  for full in [with_types(256, _ => "ABC"), with_types(64, i => i.zero_pad(3))] {
    expect decode(encoded(full, :fat)).contents() == full
  }

  expect encoded(with_types(257, _ => "ABC"), :slim) fails TooLarge.types
  expect encoded(with_types(65, i => i.zero_pad(3)), :slim) fails TooLarge.abbreviations
}

// Returns contents that use these names, in this order.
fn with_names(names: [List<u8>]) -> Contents {
  transitions = List.filled_by(names.size, i => Transition { at: i, to: TimeType(0, names[i]) })
  Contents { zone: Zone { initial: transitions[0].to, transitions, rule: none } }
}

test "abbreviations that fit in a file are written, whichever is used first" {
  letters = "ABCDEFGHIJKLMNOPQRSTUVWXYZ".bytes
  for names in [
    [List.filled(300, u8('A')), copy "CET".bytes],
    List.filled_by(26, i => copy letters[25 - i..]),
  ] {
    expect decode(encoded(with_names(names), :fat)).contents() == with_names(names)
  }
}

test "any abbreviations that a file's table can hold are written" (
  runs: List<(u8, Bool, Bool)>,
  starts: List<u8>,
) {
  // With only two letters, names often end alike. The last name runs past the 256th byte.
  var table = List<u8>()
  for (size, is_a, ends_name) in runs {
    table.grow_by(size, if is_a { 'A' } else { 'B' })
    if ends_name { table.push(0) }
  }

  table.grow_to(max(table.size, 300), 'A')
  table.push(0)
  contents = with_names((starts.first_items(254) + [0, 255]).map(at => abbreviation_at(table, at)))
  expect decode(encoded(contents, :slim)).contents() == contents
}

fn last_narrow_transition(list: Str, last_year: Int?) -> Text {
  bytes = encode(listing.parse(list), :fat, Span.of_years(none, last_year))
  times.format_utc(decode(bytes).narrow.contents.zone.settles_at())
}

test "a 32-bit section gets an end marker just if dateutil would misread the years without one" {
  marker = times.format_utc(max_narrow_time)
  summer = "initial -05:00 EST\n2031-01-01T02:00Z -04:00 EDT dst"
  expect last_narrow_transition(summer, each(none, 2030, 2031)) == marker
  expect last_narrow_transition(summer, 2029) == "2031-01-01T02:00:00Z"
  expect last_narrow_transition("{summer}\n@2000000000 -05:00 EST", none) != marker
  expect last_narrow_transition(summer.replace("EST", "EWT dst"), none) != marker
  expect last_narrow_transition("initial -05:00 EST\n{marker} -04:00 EDT dst", none) == marker
}
