// A section as bytes. This part reads and writes its fields, and the others give them a meaning.
part of tzif

const magic = "TZif"
const reserved_bytes = 15

table Width | bytes: Int {
  narrow    | 4
  wide      | 8
}

type Version = Int where 1 <= it <= 4

data TypeRecord { offset: i32, dst_flag: u8, name_start: u8 }

// A section's fields, in the order that they're stored.
data Block {
  version: Version,
  times: List<Int>,
  type_indexes: List<u8>,
  types: List<TypeRecord>,
  names: List<u8>,
  leaps: List<Leap>,
  standard_flags: List<u8> = [],
  ut_flags: List<u8> = [],
} where times.size == type_indexes.size

fn Block.counts(self) -> Counts {
  Counts {
    ut_flags: @ut_flags.size,
    standard_flags: @standard_flags.size,
    leaps: @leaps.size,
    transitions: @times.size,
    types: @types.size,
    abbreviation_bytes: @names.size,
  }
}

fn write_block(edit out: List<u8>, block: Block, width: Width) {
  write_version(edit out, block.version)
  write_counts(edit out, block.counts())
  write_times(edit out, block.times, width)
  out.extend(block.type_indexes)
  write_types(edit out, block.types)
  out.extend(block.names)
  write_leaps(edit out, block.leaps, width)
  out.extend(block.standard_flags)
  out.extend(block.ut_flags)
}

// A list only grows as its bytes are read, so a false count can't use up memory.
fn read_block(edit input: Cursor, width: Width) -> Block {
  version = read_version(edit input)
  counts = read_counts(edit input)
  Block {
    version,
    times: read_times(edit input, counts.transitions, width),
    type_indexes: input.bytes(counts.transitions),
    types: read_types(edit input, counts.types),
    names: input.bytes(counts.abbreviation_bytes),
    leaps: read_leaps(edit input, counts.leaps, width),
    standard_flags: input.bytes(counts.standard_flags),
    ut_flags: input.bytes(counts.ut_flags),
  }
}

// ## The header

fn write_version(edit out: List<u8>, version: Version) {
  out.extend(magic)
  out.push(if version == 1 { 0 } else { '0' + u8(version) })
  out.grow_by(reserved_bytes, 0)
}

fn read_version(edit input: Cursor) -> Version {
  if input.bytes(magic.size) != magic.bytes { fail Damage.not_tzif }
  byte = input.u8()
  _ = input.bytes(reserved_bytes)
  match byte {
    0 => 1
    '2'..='4' => Int(byte - '0')
    else => fail Damage.unknown_version
  }
}

fn write_counts(edit out: List<u8>, counts: Counts) {
  write_count(edit out, counts.ut_flags)
  write_count(edit out, counts.standard_flags)
  write_count(edit out, counts.leaps)
  write_count(edit out, counts.transitions)
  write_count(edit out, counts.types)
  write_count(edit out, counts.abbreviation_bytes)
}

fn write_count(edit out: List<u8>, count: Int) {
  out.put_be32(u32.of(count) else fail TooLarge.count)
}

fn read_counts(edit input: Cursor) -> Counts {
  Counts {
    ut_flags: input.be32(),
    standard_flags: input.be32(),
    leaps: input.be32(),
    transitions: input.be32(),
    types: input.be32(),
    abbreviation_bytes: input.be32(),
  }
}

// ## Times

fn write_time(edit out: List<u8>, time: Int, width: Width) {
  match width {
    :narrow => out.put_be32(u32.wrap(i32(time)))
    :wide => out.put_be64(u64.wrap(time))
  }
}

fn read_time(edit input: Cursor, width: Width) -> Int {
  match width {
    :narrow => i32.wrap(input.be32())
    :wide => Int.wrap(input.be64())
  }
}

fn write_times(edit out: List<u8>, file_times: [Int], width: Width) {
  for time in file_times { write_time(edit out, time, width) }
}

fn read_times(edit input: Cursor, count: Int, width: Width) -> List<Int> {
  var found = List<Int>()
  for _ in 0..count { found.push(read_time(edit input, width)) }
  found
}

// ## Local time types

fn write_types(edit out: List<u8>, types: [TypeRecord]) {
  for record in types {
    out.put_be32(u32.wrap(record.offset))
    out.push(record.dst_flag)
    out.push(record.name_start)
  }
}

fn read_types(edit input: Cursor, count: Int) -> List<TypeRecord> {
  var found = List<TypeRecord>()
  for _ in 0..count {
    found.push(TypeRecord {
      offset: i32.wrap(input.be32()),
      dst_flag: input.u8(),
      name_start: input.u8(),
    })
  }

  found
}

// ## Leap seconds

fn write_leaps(edit out: List<u8>, leaps: [Leap], width: Width) {
  for leap in leaps {
    write_time(edit out, leap.occurrence, width)
    out.put_be32(u32.wrap(leap.correction))
  }
}

fn read_leaps(edit input: Cursor, count: Int, width: Width) -> List<Leap> {
  var found = List<Leap>()
  for _ in 0..count {
    found.push(Leap {
      occurrence: read_time(edit input, width),
      correction: i32.wrap(input.be32()),
    })
  }

  found
}
