// The terms that trimming's claims use. None of this runs. Some of it looks like the code that it
// checks, and is kept apart so that one slip can't change both.
part of trim

// Whether the bytes hold the trimmed original, in the layout that it needs.
pub spec fn is_trim_of(bytes: [u8], original: tzif.File, years: Span, asked: Layout) -> Bool {
  opaque
  layout = needed_layout(original, asked)
  trimmed = trim(original.contents(), years, layout)
  tzif.encodes(bytes, trimmed, layout)
    and kept_years.says_the_same(trimmed, original.contents(), years)
}

pub spec fn needed_layout(original: tzif.File, asked: Layout) -> Layout {
  if asked is :fat or original.narrow.version == 1 { :fat } else { :slim }
}

// Whether it gives the original's answers in the span, and has none but the original's offsets.
// Each step keeps this true, so the span's margin is wide enough for the result too.
spec fn is_true_to(zone: Zone, original: Zone, span: Span) -> Bool {
  agree(original, zone, span.first, span.last)
    and original.mentions(zone.initial.offset)
    and (every kept in zone.transitions { original.mentions(kept.to.offset) })
    and every instant: Instant { original.mentions(zone.type_at(instant).offset) }
}

spec fn has_only_needed_transitions(trimmed: Zone, original: Contents, span: Span) -> Bool {
  every kept in trimmed.transitions {
    is_marker = kept.at == span.first
      or (kept.at == earliest_portable_instant and span.first == Int.min_value())
      or (kept.at == span.last + 1 and trimmed.rule is none)
    is_marker or mends_join(kept, original, span) or is_needed(kept, original, span)
  }
}

// Whether it's one of the original's in the span, and the rule couldn't have taken over before it.
spec fn is_needed(kept: Transition, original: Contents, span: Span) -> Bool {
  is_replaceable = any from in span.first..kept.at {
    readers_trust_rule(original, from) and rule_can_take_over(original.zone, span, from)
  }

  span.has(kept.at) and original.zone.transitions.has(kept) and not is_replaceable
}

// Whether it's the first change in the span after a join that other readers would misread.
spec fn mends_join(kept: Transition, original: Contents, span: Span) -> Bool {
  shortest = cut(original.zone, span, earliest_handover(original))
  is_misjoined(shortest) and is_next_change(kept, shortest, span)
}

spec fn is_next_change(change: Transition, zone: Zone, span: Span) -> Bool {
  span.has(change.at)
    and change.at > zone.settles_at()
    and change.to == zone.type_at(change.at)
    and every instant in zone.settles_at()..=change.at {
      (zone.type_at(instant) == zone.type_at(zone.settles_at())) == (instant < change.at)
    }
}

// A rule applies from a file's last transition on, or throughout if it has none.
spec fn rule_can_take_over(zone: Zone, span: Span, from: Instant) -> Bool {
  (from == span.first or any transition in zone.transitions { transition.at == from })
    and zone.rule is some(rule)
    and every instant in from..=span.last { zone.type_at(instant) == rule.type_at(instant) }
}

spec fn readers_trust_rule(contents: Contents, from: Instant) -> Bool {
  contents.zone.rule is some(rule)
    and (not rule.has_daylight()
      or (from >= 0 and rule.has_usual_dates and contents.leaps.records.size == 0))
}

spec fn is_clock(zone: Zone, offset: Offset) -> Bool { offset == 0 or zone.mentions(offset) }
