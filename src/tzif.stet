// The TZif format (RFC 9636). A file has a section with 32-bit times. From version 2 on, that's
// followed by a section with 64-bit times, and then by the closing rule.
part tzif_block, tzif_reader, tzif_writer

import cursor { Cursor }
import ./leap_seconds { Leap, LeapSeconds }
import ./rule { Rule }
import ./time_type { TimeType }
import ./times { Instant, Offset }
import ./zone { Transition, Zone }

// All that a file says about time.
pub data Contents { zone: Zone, leaps: LeapSeconds = LeapSeconds.empty() }

// The counts in a section's header, in the order that they're stored.
pub data Counts {
  ut_flags: Int,
  standard_flags: Int,
  leaps: Int,
  transitions: Int,
  types: Int,
  abbreviation_bytes: Int,
}

pub data Section { version: Int, size: Int, counts: Counts, contents: Contents }
pub data File { narrow: Section, wide: Section? }

// Returns what a current reader sees.
pub fn File.contents(self) -> read Contents {
  if @wide is some(wide) { wide.contents } else { @narrow.contents }
}

// ## What a section's fields mean, as RFC 9636 has it

spec fn Block.says(self, contents: Contents) -> Bool {
  transitions = contents.zone.transitions
  @leaps == contents.leaps.records
    and has_type(@types, @names, 0, contents.zone.initial)
    and @times.size == transitions.size
    and every i, transition in transitions {
      contents.leaps.stores(transition.at, @times[i])
        and has_type(@types, @names, @type_indexes[i], transition.to)
    }
}

spec fn has_type(types: [TypeRecord], names: [u8], index: Int, time_type: TimeType) -> Bool {
  0 <= index < types.size
    and types[index].offset == time_type.offset
    and types[index].dst_flag == (if time_type.is_dst { 1 } else { 0 })
    and has_name(names, types[index].name_start, time_type.abbreviation.value)
}

// A name runs from its start to the next zero byte.
spec fn has_name(names: [u8], start: Int, name: [u8]) -> Bool {
  0 <= start
    and start + name.size < names.size
    and names[start..start + name.size] == name
    and names[start + name.size] == 0
    and not name.has(0)
}

// Even a type that no transition uses has to be valid.
spec fn are_valid_types(types: [TypeRecord], names: [u8]) -> Bool {
  every record in types {
    record.offset != -(1 << 31)
      and record.dst_flag <= 1
      and any end in Int(record.name_start)..names.size { names[end] == 0 }
  }
}
