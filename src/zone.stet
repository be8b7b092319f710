// What a TZif file means: the time type that's in effect at each instant.
import ./calendar { seconds_per_cycle }
import ./rule { Rule }
import ./time_type { TimeType }
import ./times { Instant, Offset }

pub data Transition { at: Instant, to: TimeType }

// `initial` applies before the first transition. The rule applies from the last transition on, or
// always if there are none. With no rule, the last type stays in effect.
pub data Zone { initial: TimeType, transitions: List<Transition>, rule: Rule? }
  where is_in_order(transitions), rule_fits(transitions, rule)

fn is_in_order(transitions: [Transition]) -> Bool {
  every i in 1..transitions.size { transitions[i - 1].at < transitions[i].at }
}

fn rule_fits(transitions: [Transition], rule: Rule?) -> Bool {
  closing = rule else return true
  last = transitions.last() else return true
  closing.type_at(last.at) == last.to
}

pub type Invalid = out_of_order(at: Instant, previous: Instant) | rule_mismatch

pub Invalid is Shown {
  fn text(self) -> Text {
    match self {
      :out_of_order(at, previous) =>
        "transitions are out of order: {times.format_utc(at)} follows {times.format_utc(previous)}"
      :rule_mismatch => "the closing rule disagrees with the last transition"
    }
  }
}

// Makes a zone from parts that came from outside.
pub fn Zone.checked(
  take initial: TimeType,
  take transitions: List<Transition>,
  take rule: Rule?,
) -> Zone {
  claim succeeds == (is_in_order(old transitions) and rule_fits(old transitions, old rule))
  claim if succeeds {
    result.initial == old initial
      and result.transitions == old transitions
      and result.rule == old rule
  }

  for i in 1..transitions.size {
    if transitions[i].at <= transitions[i - 1].at {
      fail Invalid.out_of_order(transitions[i].at, transitions[i - 1].at)
    }
  }

  if not rule_fits(transitions, rule) { fail Invalid.rule_mismatch }
  Zone { initial, transitions, rule }
}

// Counts the transitions up to and including this instant.
pub fn Zone.count_through(self, instant: Instant) -> Int {
  claim 0 <= result <= @transitions.size
  claim every i in 0..@transitions.size { (i < result) == (@transitions[i].at <= instant) }

  @transitions.partition_point(transition => transition.at <= instant)
}

pub fn Zone.type_at(self, instant: Instant) -> TimeType {
  claim if @transitions.first() is some(first) and instant < first.at { result == @initial }
  claim every i in 1..@transitions.size {
    if @transitions[i - 1].at <= instant < @transitions[i].at { result == @transitions[i - 1].to }
  }

  claim if instant >= @settles_at() {
    result == (@rule?.type_at(instant) else @transitions.last()?.to else @initial)
  }

  count = @count_through(instant)
  if count == @transitions.size and @rule is some(rule) { return rule.type_at(instant) }
  if count == 0 { @initial } else { @transitions[count - 1].to }
}

// Returns an instant through which the type at `from` stays in effect. It may stay longer.
pub fn Zone.steady_through(self, from: Instant) -> Instant {
  claim result >= from
  claim every instant in from..=result { @type_at(instant) == @type_at(from) }

  if @transitions.get(@count_through(from)) is some(next) { return next.at - 1 }
  if @rule is some(rule) { rule.steady_through(from) } else { Int.max_value() }
}

// Returns the instant from which only the rule, or else the last type, applies.
pub fn Zone.settles_at(self) -> Instant { @transitions.last()?.at else Int.min_value() }

pub proof fn repeats_once_settled(zone: Zone, one: Instant, other: Instant) {
  require zone.settles_at() <= one, zone.settles_at() <= other
  require (one - other) % seconds_per_cycle == 0
  claim zone.type_at(one) == zone.type_at(other)
}

pub spec fn Zone.mentions(self, offset: Offset) -> Bool {
  offset == @initial.offset
    or (any transition in @transitions { transition.to.offset == offset })
    or (@rule is some(rule) and rule.offsets().has(offset))
}

// Lists every offset that the zone mentions, with repeats.
pub fn Zone.offsets(self) -> List<Offset> {
  claim every instant: Instant { result.has(@type_at(instant).offset) }
  claim every offset: Offset { result.has(offset) == @mentions(offset) }

  var offsets = @transitions.map(transition => transition.to.offset)
  offsets.push(@initial.offset)
  if @rule is some(rule) { offsets.extend(rule.offsets()) }
  offsets
}

// Returns those of the initial type and the transitions, which may share a long one many times.
pub fn Zone.abbreviations(self) -> Set<Frozen<List<u8>>> {
  var names = Set.of([@initial.abbreviation])
  for transition in @transitions { names.add(transition.to.abbreviation) }
  names
}

// RFC 9636 advises against any earlier transition.
pub const earliest_portable_instant = -(1 << 59)

// Some readers depart from the standard: glibc and Python skip an initial type that's
// daylight-saving time, and glibc ignores the rule of a file that has no transitions.
pub fn Zone.needs_first_transition(self) -> Bool {
  if @transitions.is_empty() {
    @rule is some(rule) and (rule.has_daylight() or rule.type_at(0) != @initial)
  } else {
    @initial.is_dst
  }
}

// If the zone needs a first transition, this adds one to the type that it has anyway, so that all
// readers agree from that instant on. Before it, the initial type applies.
pub fn Zone.anchored(take self, at: Instant) -> Zone {
  claim every instant in at..=Int.max_value() {
    result.type_at(instant) == (old self).type_at(instant)
  }

  // Earlier answers only change if the zone had nothing but a rule.
  claim if old @transitions.size > 0 or old @rule is none {
    every instant: Instant { result.type_at(instant) == (old self).type_at(instant) }
  }

  claim result.initial == old @initial and result.rule == old @rule
  claim result.transitions == old @transitions
    or result.transitions == [Transition { at, to: (old self).type_at(at) }] + old @transitions

  if not @needs_first_transition() or @count_through(at) > 0 { return self }
  anchor = Transition { at, to: @type_at(at) }

  // allow(slow-guard): it runs once, on a list that has just been copied anyway.
  Zone { initial: @initial, transitions: [anchor] + @transitions, rule: @rule }
}
