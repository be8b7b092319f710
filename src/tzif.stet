// The TZif format (RFC 9636). A file has a section with 32-bit times. From version 2 on, that's
// followed by a section with 64-bit times, and then by the closing rule.
part tzif_block, tzif_reader, tzif_writer

import cursor { Cursor }
import ./leap_seconds { Leap, LeapSeconds }
import ./rule { Rule }
import ./time_type { TimeType }
import ./times { Instant, Offset }
import ./zone { Transition, Zone }

// All that a file says about time.
pub data Contents { zone: Zone, leaps: LeapSeconds = LeapSeconds.empty() }

// The counts in a section's header, in the order that they're stored.
pub data Counts {
  ut_flags: Int,
  standard_flags: Int,
  leaps: Int,
  transitions: Int,
  types: Int,
  abbreviation_bytes: Int,
}

pub data Section { version: Int, size: Int, counts: Counts, contents: Contents }
pub data File { narrow: Section, wide: Section? }

// Returns what a current reader sees.
pub fn File.contents(self) -> read Contents {
  if @wide is some(wide) { wide.contents } else { @narrow.contents }
}
