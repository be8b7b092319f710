// A section as bytes. This part reads and writes its fields, and the others give them a meaning.
//
// Each field has a spec function that gives its bytes. Its writer claims to append those, and its
// reader claims that if they come next, it returns the same value and moves past them.
part of tzif

const magic = "TZif"
const reserved_bytes = 15

table Width | bytes: Int {
  narrow    | 4
  wide      | 8
}

type Version = Int where 1 <= it <= 4

data TypeRecord { offset: i32, dst_flag: u8, name_start: u8 }

// A section's fields, in the order that they're stored.
data Block {
  version: Version,
  times: List<Int>,
  type_indexes: List<u8>,
  types: List<TypeRecord>,
  names: List<u8>,
  leaps: List<Leap>,
  standard_flags: List<u8> = [],
  ut_flags: List<u8> = [],
} where times.size == type_indexes.size

fn Block.counts(self) -> Counts {
  Counts {
    ut_flags: @ut_flags.size,
    standard_flags: @standard_flags.size,
    leaps: @leaps.size,
    transitions: @times.size,
    types: @types.size,
    abbreviation_bytes: @names.size,
  }
}

spec fn Block.bytes(self, width: Width) -> List<u8> {
  version_bytes(@version)
    + counts_bytes(@counts())
    + times_bytes(@times, width)
    + @type_indexes
    + @types.flat_map(type_bytes)
    + @names
    + leaps_bytes(@leaps, width)
    + @standard_flags
    + @ut_flags
}

// Whether each number fits in its field.
spec fn Block.fits(self, width: Width) -> Bool {
  counts_fit(@counts()) and times_fit(@times, width) and leaps_fit(@leaps, width)
}

fn write_block(edit out: List<u8>, block: Block, width: Width) {
  claim if succeeds { block.fits(width) and out == old out + block.bytes(width) }

  write_version(edit out, block.version)
  write_counts(edit out, block.counts())
  write_times(edit out, block.times, width)
  out.extend(block.type_indexes)
  write_types(edit out, block.types)
  out.extend(block.names)
  write_leaps(edit out, block.leaps, width)
  out.extend(block.standard_flags)
  out.extend(block.ut_flags)
}

// A list only grows as its bytes are read, so a false count can't use up memory.
fn read_block(edit input: Cursor, width: Width) -> Block {
  claim every block: Block {
    if block.fits(width) and (old input.rest).starts_with(block.bytes(width)) {
      succeeds and result == block and old input.rest == block.bytes(width) + input.rest
    }
  }

  version = read_version(edit input)
  counts = read_counts(edit input)
  Block {
    version,
    times: read_times(edit input, counts.transitions, width),
    type_indexes: input.bytes(counts.transitions),
    types: read_types(edit input, counts.types),
    names: input.bytes(counts.abbreviation_bytes),
    leaps: read_leaps(edit input, counts.leaps, width),
    standard_flags: input.bytes(counts.standard_flags),
    ut_flags: input.bytes(counts.ut_flags),
  }
}

// A negative number is stored in two's complement.
spec fn bytes_32(number: Int) -> List<u8> { big_endian_bytes(number.floor_mod(1 << 32), 4) }
spec fn bytes_64(number: Int) -> List<u8> { big_endian_bytes(number.floor_mod(1 << 64), 8) }

// ## The header

spec fn version_bytes(version: Version) -> List<u8> {
  "TZif".bytes + [[u8(0), '2', '3', '4'][version - 1]] + repeated_byte(0, 15)
}

fn write_version(edit out: List<u8>, version: Version) {
  claim out == old out + version_bytes(version)

  out.extend(magic)
  out.push(if version == 1 { 0 } else { '0' + u8(version) })
  out.grow_by(reserved_bytes, 0)
}

fn read_version(edit input: Cursor) -> Version {
  claim every version: Version {
    if (old input.rest).starts_with(version_bytes(version)) {
      succeeds and result == version and old input.rest == version_bytes(version) + input.rest
    }
  }

  if input.bytes(magic.size) != magic.bytes { fail Damage.not_tzif }
  byte = input.u8()
  _ = input.bytes(reserved_bytes)
  match byte {
    0 => 1
    '2'..='4' => Int(byte - '0')
    else => fail Damage.unknown_version
  }
}

spec fn counts_fit(counts: Counts) -> Bool {
  0 <= counts.ut_flags < 1 << 32
    and 0 <= counts.standard_flags < 1 << 32
    and 0 <= counts.leaps < 1 << 32
    and 0 <= counts.transitions < 1 << 32
    and 0 <= counts.types < 1 << 32
    and 0 <= counts.abbreviation_bytes < 1 << 32
}

spec fn counts_bytes(counts: Counts) -> List<u8> {
  bytes_32(counts.ut_flags)
    + bytes_32(counts.standard_flags)
    + bytes_32(counts.leaps)
    + bytes_32(counts.transitions)
    + bytes_32(counts.types)
    + bytes_32(counts.abbreviation_bytes)
}

fn write_counts(edit out: List<u8>, counts: Counts) {
  claim if succeeds { counts_fit(counts) and out == old out + counts_bytes(counts) }

  write_count(edit out, counts.ut_flags)
  write_count(edit out, counts.standard_flags)
  write_count(edit out, counts.leaps)
  write_count(edit out, counts.transitions)
  write_count(edit out, counts.types)
  write_count(edit out, counts.abbreviation_bytes)
}

fn write_count(edit out: List<u8>, count: Int) {
  claim if succeeds { 0 <= count < 1 << 32 and out == old out + bytes_32(count) }

  out.put_be32(u32.of(count) else fail TooLarge.count)
}

fn read_counts(edit input: Cursor) -> Counts {
  claim every counts: Counts {
    if counts_fit(counts) and (old input.rest).starts_with(counts_bytes(counts)) {
      succeeds and result == counts and old input.rest == counts_bytes(counts) + input.rest
    }
  }

  Counts {
    ut_flags: input.be32(),
    standard_flags: input.be32(),
    leaps: input.be32(),
    transitions: input.be32(),
    types: input.be32(),
    abbreviation_bytes: input.be32(),
  }
}

// ## Times

spec fn time_fits(time: Int, width: Width) -> Bool {
  width is :wide or -(1 << 31) <= time < 1 << 31
}

spec fn time_bytes(time: Int, width: Width) -> List<u8> {
  if width is :wide { bytes_64(time) } else { bytes_32(time) }
}

fn write_time(edit out: List<u8>, time: Int, width: Width) {
  claim time_fits(time, width) and out == old out + time_bytes(time, width)

  match width {
    :narrow => out.put_be32(u32.wrap(i32(time)))
    :wide => out.put_be64(u64.wrap(time))
  }
}

fn read_time(edit input: Cursor, width: Width) -> Int {
  claim every time: Int {
    if time_fits(time, width) and (old input.rest).starts_with(time_bytes(time, width)) {
      succeeds and result == time and old input.rest == time_bytes(time, width) + input.rest
    }
  }

  match width {
    :narrow => i32.wrap(input.be32())
    :wide => Int.wrap(input.be64())
  }
}

spec fn times_fit(file_times: [Int], width: Width) -> Bool {
  every time in file_times { time_fits(time, width) }
}

spec fn times_bytes(file_times: [Int], width: Width) -> List<u8> {
  file_times.flat_map(time => time_bytes(time, width))
}

fn write_times(edit out: List<u8>, file_times: [Int], width: Width) {
  claim times_fit(file_times, width) and out == old out + times_bytes(file_times, width)

  for time in file_times { write_time(edit out, time, width) }
}

fn read_times(edit input: Cursor, count: Int, width: Width) -> List<Int> {
  claim every file_times: List<Int> {
    if file_times.size == count
        and times_fit(file_times, width)
        and (old input.rest).starts_with(times_bytes(file_times, width)) {
      succeeds
        and result == file_times
        and old input.rest == times_bytes(file_times, width) + input.rest
    }
  }

  var found = List<Int>()
  for i in 0..count {
    invariant every file_times: List<Int> {
      if file_times.size == count
          and times_fit(file_times, width)
          and (old input.rest).starts_with(times_bytes(file_times, width)) {
        found == file_times[..i]
          and old input.rest == times_bytes(file_times[..i], width) + input.rest
      }
    }

    found.push(read_time(edit input, width))
  }

  found
}

// ## Local time types

spec fn type_bytes(record: TypeRecord) -> List<u8> {
  bytes_32(record.offset) + [record.dst_flag, record.name_start]
}

fn write_types(edit out: List<u8>, types: [TypeRecord]) {
  claim out == old out + types.flat_map(type_bytes)

  for record in types {
    out.put_be32(u32.wrap(record.offset))
    out.push(record.dst_flag)
    out.push(record.name_start)
  }
}

fn read_type(edit input: Cursor) -> TypeRecord {
  claim every record: TypeRecord {
    if (old input.rest).starts_with(type_bytes(record)) {
      succeeds and result == record and old input.rest == type_bytes(record) + input.rest
    }
  }

  TypeRecord { offset: i32.wrap(input.be32()), dst_flag: input.u8(), name_start: input.u8() }
}

fn read_types(edit input: Cursor, count: Int) -> List<TypeRecord> {
  claim every types: List<TypeRecord> {
    if types.size == count and (old input.rest).starts_with(types.flat_map(type_bytes)) {
      succeeds and result == types and old input.rest == types.flat_map(type_bytes) + input.rest
    }
  }

  var found = List<TypeRecord>()
  for i in 0..count {
    invariant every types: List<TypeRecord> {
      if types.size == count and (old input.rest).starts_with(types.flat_map(type_bytes)) {
        found == types[..i] and old input.rest == types[..i].flat_map(type_bytes) + input.rest
      }
    }

    found.push(read_type(edit input))
  }

  found
}

// ## Leap seconds

spec fn leap_bytes(leap: Leap, width: Width) -> List<u8> {
  time_bytes(leap.occurrence, width) + bytes_32(leap.correction)
}

spec fn leaps_fit(leaps: [Leap], width: Width) -> Bool {
  every leap in leaps { time_fits(leap.occurrence, width) }
}

spec fn leaps_bytes(leaps: [Leap], width: Width) -> List<u8> {
  leaps.flat_map(leap => leap_bytes(leap, width))
}

fn write_leaps(edit out: List<u8>, leaps: [Leap], width: Width) {
  claim leaps_fit(leaps, width) and out == old out + leaps_bytes(leaps, width)

  for leap in leaps {
    write_time(edit out, leap.occurrence, width)
    out.put_be32(u32.wrap(leap.correction))
  }
}

fn read_leap(edit input: Cursor, width: Width) -> Leap {
  claim every leap: Leap {
    if time_fits(leap.occurrence, width) and (old input.rest).starts_with(leap_bytes(leap, width)) {
      succeeds and result == leap and old input.rest == leap_bytes(leap, width) + input.rest
    }
  }

  Leap { occurrence: read_time(edit input, width), correction: i32.wrap(input.be32()) }
}

fn read_leaps(edit input: Cursor, count: Int, width: Width) -> List<Leap> {
  claim every leaps: List<Leap> {
    if leaps.size == count
        and leaps_fit(leaps, width)
        and (old input.rest).starts_with(leaps_bytes(leaps, width)) {
      succeeds and result == leaps and old input.rest == leaps_bytes(leaps, width) + input.rest
    }
  }

  var found = List<Leap>()
  for i in 0..count {
    invariant every leaps: List<Leap> {
      if leaps.size == count
          and leaps_fit(leaps, width)
          and (old input.rest).starts_with(leaps_bytes(leaps, width)) {
        found == leaps[..i] and old input.rest == leaps_bytes(leaps[..i], width) + input.rest
      }
    }

    found.push(read_leap(edit input, width))
  }

  found
}
