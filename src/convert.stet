// From what a clock shows back to the instants at which it shows that.
import ./times { Instant, LocalTime }
import ./zone { Zone }

// Returns the instants in order: none for a skipped time, and two or more for a repeated one.
pub fn instants_showing(zone: Zone, local: LocalTime) -> List<Instant> {
  claim every instant: Instant {
    result.has(instant) == (instant + zone.type_at(instant).offset == local)
  }

  claim every i in 1..result.size { result[i - 1] < result[i] }

  // Each offset allows just one instant, so this assumes nothing about how close transitions are.
  var instants = List<Instant>()
  offsets = zone.offsets()
  for done, offset in offsets {
    invariant every found in instants { found + zone.type_at(found).offset == local }
    invariant every other: Instant {
      if other + zone.type_at(other).offset == local
          and offsets[..done].has(zone.type_at(other).offset) {
        instants.has(other)
      }
    }

    instant = local.checked_sub(offset) else continue
    if zone.type_at(instant).offset == offset { instants.push(instant) }
  }

  instants.sort()
  instants.dedup()
  instants
}
