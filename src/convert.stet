// From what a clock shows back to the instants at which it shows that.
import ./times { Instant, LocalTime }
import ./zone { Zone }

// Returns the instants in order: none for a skipped time, and two or more for a repeated one.
pub fn instants_showing(zone: Zone, local: LocalTime) -> List<Instant> {
  // Each offset allows just one instant, so this assumes nothing about how close transitions are.
  var instants = List<Instant>()
  for offset in zone.offsets() {
    instant = local.checked_sub(offset) else continue
    if zone.type_at(instant).offset == offset { instants.push(instant) }
  }

  instants.sort()
  instants.dedup()
  instants
}
