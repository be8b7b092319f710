// Contents that are awkward to store: names that share bytes, offsets with seconds, and transitions
// beside leap seconds and the ends of the 32-bit range.
import ./leap_seconds { Leap, LeapSeconds }
import ./rule { Rule }
import ./time_type { TimeType }
import ./times { Instant, Offset }
import ./tzif { Contents }
import ./zone { Transition, Zone }

pub table Name | text: Str {
  ahst         | "AHST"
  hst          | "HST"
  ahs          | "AHS"
  t            | "T"
  empty        | ""
  accented     | "été\n"
}

pub data OddType { offset: Offset, name: Name, is_dst: Bool }

fn OddType.time_type(self) -> TimeType { TimeType(@offset, @name.text, @is_dst) }

pub table Landmark | at: Instant {
  new_year_2001    | 978_307_200
  new_year_2002    | 1_009_843_200
  last_32_bit      | (1 << 31) - 1
  first_32_bit     | -(1 << 31)
  epoch            | 0
  long_ago         | -(1 << 62)
  far_off          | 1 << 62
}

pub type Nudge = Int where -2 <= it <= 2
pub data Spot { landmark: Landmark, nudge: Nudge }

fn Spot.at(self) -> Instant { @landmark.at + @nudge }

pub table OddRule | text: Str {
  fixed           | "<+001>-0:00:01"
  shared_name     | "AHST10:31:26HST,M4.5.0,M10.5.0"
  at_leap_seconds | "AHST0HST,J365/23:59:59,J180"
}

pub data OddSample {
  initial: OddType,
  transitions: List<(Spot, OddType)>,
  leaps: List<(Spot, Bool)>,  // True adds a second before the spot, and false removes the spot.
  rule: OddRule?,
}

// Returns the leap seconds in order, with a second that exists between any two.
fn OddSample.steps(self) -> List<(Instant, Int)> {
  var steps = List<(Instant, Int)>()
  for (spot, adds) in @leaps.sorted_by(leap => leap.0.at()) {
    if spot.at() >= (steps.last()?.0 else -2) + 2 {
      steps.push((spot.at(), if adds { 1 } else { -1 }))
    }
  }

  steps
}

pub fn OddSample.is_removed(self, instant: Instant) -> Bool { @steps().has((instant, -1)) }

// Counts the seconds that have really passed, as a file with these leap seconds does.
pub fn OddSample.file_time(self, instant: Instant) -> Int {
  instant + @steps().filter(step => step.0 <= instant).sum(step => step.1)
}

pub fn OddSample.contents(self) -> Contents {
  var leaps = List<Leap>(), correction = 0
  for (at, step) in @steps() {
    leaps.push(Leap { occurrence: at + correction, correction: i32(correction + step) })
    correction += step
  }

  var transitions =
    @transitions.map(((spot, to)) => Transition { at: spot.at(), to: to.time_type() })
  transitions.retain(transition => not @is_removed(transition.at))
  transitions.sort_by(transition => transition.at)
  transitions.dedup_by(transition => transition.at)
  rule: Rule? = if @rule is some(odd) { Rule.parse(odd.text) } else { none }
  if rule is some(closing) and transitions.pop() is some(last) {
    transitions.push(Transition { at: last.at, to: closing.type_at(last.at) })
  }

  Contents {
    zone: Zone.checked(@initial.time_type(), transitions, rule),
    leaps: LeapSeconds.checked(leaps),
  }
}

// The instants around each landmark, apart from any that a leap second removes.
pub fn OddSample.probes(self) -> List<Instant> {
  Landmark.all
    .flat_map(landmark => List.filled_by(9, i => landmark.at + i - 4))
    .filter(instant => not @is_removed(instant))
}
