// Lays out a section's abbreviations. Each ends with a zero byte, may be stored as the end of a
// longer one, and has to start at a position that fits in a byte.

const max_start = 255

// Returns a table that has each name within reach, or none if there's no such table.
pub fn lay_out(names: [List<u8>]) -> List<u8>? {
  // Only the last name that's stored can run out of reach, so each is tried there. It serves the
  // names that it ends with, but the shortest of those may have to be stored earlier too.
  longest_first = names.sorted_by(name => -name.size)
  for last in longest_first {
    endings = longest_first.filter(name => last.ends_with(name))
    others = packed([], longest_first.filter(name => not last.ends_with(name))) else continue
    for i, shortest in reverse endings {
      front = packed(copy others, endings[i + 1..]) else continue
      if front.size + last.size - shortest.size <= max_start { return concat([front, last, [0]]) }
    }
  }

  none
}

// Adds the names that the table lacks, or returns none if they leave no room for another.
fn packed(take table: List<u8>, longest_first: [List<u8>]) -> List<u8>? {
  for name in longest_first {
    if name.size >= max_start { return none }
    stored = concat([name, [0]])
    if not table.contains(stored) { table.extend(stored) }
    if table.size > max_start { return none }
  }

  table
}
