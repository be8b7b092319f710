part of tzif

pub table Damage   | message: Str {
  not_tzif         | "expected a TZif header"
  unknown_version  | "the TZif version isn't 1, 2, 3 or 4"
  mixed_versions   | "the two headers give different versions"
  truncated        | "the file is cut short"
  trailing_bytes   | "there are extra bytes after the end of the data"
  no_types         | "a section has no local time types"
  bad_type         | "a local time type has an invalid offset or daylight-saving flag"
  bad_type_index   | "a transition names a local time type that doesn't exist"
  bad_abbreviation | "an abbreviation runs outside its table"
  bad_flags        | "the standard/wall or UT/local indicators are invalid"
  bad_footer       | "the closing rule isn't a line of text"
}

pub Damage is Shown {
  fn text(self) -> Text { @message }
}

// Checks both sections, since an old reader trusts the one that a new reader skips.
pub fn decode(bytes: [u8]) -> File {
  var input = cursor.new(bytes)
  file = read_file(edit input) catch cursor.Error(_) { fail Damage.truncated }
  if not input.is_at_end() { fail Damage.trailing_bytes }
  file
}

fn read_file(edit input: Cursor) -> File {
  narrow = read_section(edit input, :narrow)
  if narrow.version == 1 { return File { narrow, wide: none } }
  wide = read_section(edit input, :wide)
  if wide.version != narrow.version { fail Damage.mixed_versions }
  File { narrow, wide }
}

const type_record_bytes = 6

// A list only grows as its bytes are read, so a false count can't use up memory.
fn read_section(edit input: Cursor, width: Width) -> Section {
  start = input.position()
  version = read_version(edit input)
  counts = read_counts(edit input)
  var file_times = List<Int>()
  for _ in 0..counts.transitions { file_times.push(read_time(edit input, width)) }
  type_indexes = input.bytes(counts.transitions)
  types = read_types(edit input, counts)
  leaps = read_leaps(edit input, counts.leaps, width)
  skip_flags(edit input, counts)
  size = input.position() - start
  rule = if width is :wide { read_footer(edit input) } else { none }

  initial = types.first() else fail Damage.no_types
  var transitions = List<Transition>()
  for i, file_time in file_times {
    to = types.get(type_indexes[i]) else fail Damage.bad_type_index
    transitions.push(Transition { at: leaps.to_utc(file_time), to })
  }

  zone = Zone.checked(initial, transitions, rule)
  Section { version, size, counts, contents: Contents { zone, leaps } }
}

fn read_version(edit input: Cursor) -> Int {
  if input.bytes(magic.size) != magic.bytes { fail Damage.not_tzif }
  byte = input.u8()
  _ = input.bytes(reserved_bytes)
  match byte {
    0 => 1
    '2'..='4' => Int(byte - '0')
    else => fail Damage.unknown_version
  }
}

fn read_counts(edit input: Cursor) -> Counts {
  Counts {
    ut_flags: input.be32(),
    standard_flags: input.be32(),
    leaps: input.be32(),
    transitions: input.be32(),
    types: input.be32(),
    abbreviation_bytes: input.be32(),
  }
}

fn read_time(edit input: Cursor, width: Width) -> Int {
  match width {
    :narrow => i32.wrap(input.be32())
    :wide => Int.wrap(input.be64())
  }
}

fn read_types(edit input: Cursor, counts: Counts) -> List<TimeType> {
  var records = cursor.new(input.bytes(counts.types * type_record_bytes))
  names = input.bytes(counts.abbreviation_bytes)
  var types = List<TimeType>(), abbreviations = Map<u8, Frozen<List<u8>>>()
  while not records.is_at_end() {
    offset = Offset.of(i32.wrap(records.be32())) else fail Damage.bad_type
    dst_flag = records.u8()
    if dst_flag > 1 { fail Damage.bad_type }
    start = records.u8()
    if not abbreviations.has(start) {
      abbreviations[start] = Frozen.of(abbreviation_at(names, start))
    }

    types.push(TimeType { offset, abbreviation: abbreviations[start], is_dst: dst_flag == 1 })
  }

  types
}

fn abbreviation_at(names: [u8], start: Int) -> List<u8> {
  rest = names.slice(start, names.size) else fail Damage.bad_abbreviation
  (abbreviation, some(_)) = rest.cut(0) else fail Damage.bad_abbreviation
  abbreviation
}

fn read_leaps(edit input: Cursor, count: Int, width: Width) -> LeapSeconds {
  var records = List<Leap>()
  for _ in 0..count {
    occurrence = read_time(edit input, width)
    records.push(Leap { occurrence, correction: i32.wrap(input.be32()) })
  }

  LeapSeconds.checked(records)
}

// The indicators say how the zone's source wrote its times, and don't affect any conversion.
fn skip_flags(edit input: Cursor, counts: Counts) {
  standard = read_flags(edit input, counts.standard_flags, counts.types)
  for i, is_ut in read_flags(edit input, counts.ut_flags, counts.types) {
    if is_ut and standard.get(i) != true { fail Damage.bad_flags }
  }
}

fn read_flags(edit input: Cursor, count: Int, type_count: Int) -> List<Bool> {
  flags = input.bytes(count)
  if (count != 0 and count != type_count) or flags.any(flag => flag > 1) { fail Damage.bad_flags }
  flags.map(flag => flag == 1)
}

fn read_footer(edit input: Cursor) -> Rule? {
  if input.u8() != '\n' { fail Damage.bad_footer }
  text = input.bytes_until('\n').utf8() else fail Damage.bad_footer
  if text.is_empty() { none } else { Rule.parse(text) }
}
