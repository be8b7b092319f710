import ./samples { Kind, Sample, change, probes, us_rule }

test "transitions that are out of order, or tied, are invalid" {
  second = change(each("1999-12-31T23:59:59Z", "2000-01-01T00:00Z"), :est)
  expect Zone.checked(
    Kind.est.time_type(),
    [change("2000-01-01T00:00Z", :edt), second],
    none,
  ) fails :out_of_order(_, _)
}

test "the rule has to agree with the last transition" {
  winter_in_july = change("2000-07-01T00:00Z", :est)
  expect Zone.checked(
    Kind.est.time_type(),
    [winter_in_july],
    Rule.parse(us_rule),
  ) fails :rule_mismatch
}

// Section 3.2 of RFC 9636, read literally.
fn plain_type_at(zone: Zone, instant: Instant) -> TimeType {
  if zone.rule is some(rule) and zone.transitions.all(transition => transition.at <= instant) {
    return rule.type_at(instant)
  }

  var found = zone.initial
  for transition in zone.transitions {
    if transition.at <= instant { found = transition.to }
  }

  found
}

test "lookups agree with a plain search" (sample: Sample) {
  zone = sample.zone()
  for instant in probes(zone) {
    expect zone.type_at(instant) == plain_type_at(zone, instant)
    expect zone.type_at(instant) == plain_type_at(zone, zone.steady_through(instant))
  }
}

test "an anchor changes no lookup from its instant on" (sample: Sample) {
  zone = sample.zone()
  anchored = zone.anchored(0)
  for instant in probes(anchored) {
    if instant >= 0 { expect anchored.type_at(instant) == zone.type_at(instant) }
  }
}
