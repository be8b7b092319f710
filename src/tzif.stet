// The TZif format (RFC 9636). A file has a section with 32-bit times. From version 2 on, that's
// followed by a section with 64-bit times, and then by the closing rule.
part tzif_block, tzif_reader, tzif_writer

import cursor { Cursor }
import ./leap_seconds { Leap, LeapSeconds }
import ./name_table
import ./rule { Rule }
import ./span { Span }
import ./time_type { TimeType }
import ./times { Instant, Offset }
import ./zone { Transition, Zone }

// All that a file says about time.
pub data Contents { zone: Zone, leaps: LeapSeconds = LeapSeconds.empty() }

// The counts in a section's header, in the order that they're stored.
pub data Counts {
  ut_flags: Int,
  standard_flags: Int,
  leaps: Int,
  transitions: Int,
  types: Int,
  abbreviation_bytes: Int,
}

pub data Section { version: Int, size: Int, counts: Counts, contents: Contents }
pub data File { narrow: Section, wide: Section? }

// Returns what a current reader sees.
pub fn File.contents(self) -> read Contents {
  if @wide is some(wide) { wide.contents } else { @narrow.contents }
}

// For a file that `encode` wrote, this is the layout that it was given.
pub fn File.layout(self) -> Layout {
  if @narrow.contents.zone.transitions.is_empty() { :slim } else { :fat }
}

// A file that's written is accepted, and each of its sections says what it was meant to. This is
// only here to be proved. Every rule meets the condition, by `rule.every_rule_reads_back`.
pub fn reads_back(contents: Contents, layout: Layout, years: Span) -> Bool {
  proved require is_readable(contents.zone.rule)
  claim succeeds and result

  bytes = encode(contents, layout, years) catch _ { return true }
  file = decode(bytes)
  file.contents() == contents and file.narrow.contents == narrow_contents(contents, layout, years)
}

// Whether these bytes are a valid file that says this to a current reader.
pub spec fn spells(bytes: [u8], contents: Contents) -> Bool {
  is_readable(contents.zone.rule) and any narrow: Block, narrow_says: Contents, wide: Block {
    is_file(bytes, narrow, narrow_says, wide, contents)
  }
}

// Whether they say it to an old reader too, which only sees the 32-bit section.
pub spec fn spells_twice(bytes: [u8], contents: Contents) -> Bool {
  any narrow: Block, narrow_says: Contents, wide: Block {
    is_file(bytes, narrow, narrow_says, wide, contents) and agrees_in_32_bits(narrow_says, contents)
  }
}

// Whether they say it once, with an empty 32-bit section, or else twice if they're fat.
pub spec fn encodes(bytes: [u8], contents: Contents, layout: Layout) -> Bool {
  opaque
  is_readable(contents.zone.rule) and any narrow: Block, narrow_says: Contents, wide: Block {
    is_file(bytes, narrow, narrow_says, wide, contents)
      and (narrow_says.zone.transitions.size > 0) == (layout is :fat)
      and if layout is :fat { agrees_in_32_bits(narrow_says, contents) }
  }
}

// Whether they're a file of the kind that `encode` writes.
pub spec fn is_encoded(bytes: [u8]) -> Bool {
  opaque
  any contents: Contents {
    encodes(bytes, contents, :fat) or encodes(bytes, contents, :slim)
  }
}

pub proof fn encoding_spells(bytes: [u8], contents: Contents, layout: Layout) {
  require encodes(bytes, contents, layout)
  claim spells(bytes, contents) and if layout is :fat { spells_twice(bytes, contents) }
}

spec fn agrees_in_32_bits(narrow: Contents, contents: Contents) -> Bool {
  first = narrow.leaps.to_utc_rounded_down(min_narrow_time)
  every instant in first..=narrow.leaps.to_utc_rounded_down(max_narrow_time) {
    narrow.leaps.removes(instant) or narrow.zone.type_at(instant) == contents.zone.type_at(instant)
  }
}

pub spec fn is_readable(rule: Rule?) -> Bool {
  if rule is some(closing) { closing.reads_back() } else { true }
}

spec fn footer_bytes(rule: Rule?) -> List<u8> {
  if rule is some(closing) { ['\n'] + closing.text.bytes + ['\n'] } else { ['\n', '\n'] }
}

// Whether these are the bytes of a file with two sections, which are valid and say these things.
spec fn is_file(
  bytes: [u8],
  narrow: Block,
  narrow_says: Contents,
  wide: Block,
  wide_says: Contents,
) -> Bool {
  bytes == narrow.bytes(:narrow) + wide.bytes(:wide) + footer_bytes(wide_says.zone.rule)
    and narrow.version == wide.version
    and wide.version > 1
    and narrow.is_valid_for(narrow_says, :narrow)
    and narrow_says.zone.rule is none
    and wide.is_valid_for(wide_says, :wide)
}

spec fn Block.is_valid_for(self, contents: Contents, width: Width) -> Bool {
  @fits(width) and @says(contents) and are_valid_types(@types, @names) and @has_valid_flags()
}

// ## What a section's fields mean, as RFC 9636 has it

spec fn Block.says(self, contents: Contents) -> Bool {
  transitions = contents.zone.transitions
  @leaps == contents.leaps.records
    and has_type(@types, @names, 0, contents.zone.initial)
    and @times.size == transitions.size
    and every i, transition in transitions {
      contents.leaps.stores(transition.at, @times[i])
        and has_type(@types, @names, @type_indexes[i], transition.to)
    }
}

spec fn has_type(types: [TypeRecord], names: [u8], index: Int, time_type: TimeType) -> Bool {
  0 <= index < types.size
    and types[index].offset == time_type.offset
    and types[index].dst_flag == (if time_type.is_dst { 1 } else { 0 })
    and has_name(names, types[index].name_start, time_type.abbreviation.value)
}

// A name runs from its start to the next zero byte.
spec fn has_name(names: [u8], start: Int, name: [u8]) -> Bool {
  0 <= start
    and start + name.size < names.size
    and names[start..start + name.size] == name
    and names[start + name.size] == 0
    and not name.has(0)
}

// Even a type that no transition uses has to be valid.
spec fn are_valid_types(types: [TypeRecord], names: [u8]) -> Bool {
  every record in types {
    record.offset != -(1 << 31)
      and record.dst_flag <= 1
      and any end in Int(record.name_start)..names.size { names[end] == 0 }
  }
}
