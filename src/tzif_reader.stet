part of tzif

pub table Damage   | message: Str {
  not_tzif         | "expected a TZif header"
  unknown_version  | "the TZif version isn't 1, 2, 3 or 4"
  mixed_versions   | "the two headers give different versions"
  truncated        | "the file is cut short"
  trailing_bytes   | "there are extra bytes after the end of the data"
  no_types         | "a section has no local time types"
  bad_type         | "a local time type has an invalid offset or daylight-saving flag"
  bad_type_index   | "a transition names a local time type that doesn't exist"
  bad_abbreviation | "an abbreviation runs outside its table"
  bad_flags        | "the standard/wall or UT/local indicators are invalid"
  bad_footer       | "the closing rule isn't a line of text"
}

pub Damage is Shown {
  fn text(self) -> Text { @message }
}

// Checks both sections, since an old reader trusts the one that a new reader skips.
pub fn decode(bytes: [u8]) -> File {
  claim never panics
  claim terminates

  claim if succeeds { is_readable(result.contents().zone.rule) }
  claim if succeeds { result.narrow.contents.zone.rule is none }
  claim if succeeds { (result.wide is not none) == (result.narrow.version > 1) }
  claim every contents: Contents {
    if spells(bytes, contents) { succeeds and result.contents() == contents }
  }

  claim every contents: Contents, layout: Layout {
    if encodes(bytes, contents, layout) {
      succeeds and result.contents() == contents and result.layout() == layout
    }
  }

  claim every narrow: Block, narrow_says: Contents, wide: Block, wide_says: Contents {
    if is_file(bytes, narrow, narrow_says, wide, wide_says) and is_readable(wide_says.zone.rule) {
      succeeds and result.contents() == wide_says and result.narrow.contents == narrow_says
    }
  }

  var input = cursor.new(bytes)
  file = read_file(edit input) catch cursor.Error(_) { fail Damage.truncated }
  if not input.is_at_end() { fail Damage.trailing_bytes }
  file
}

fn read_file(edit input: Cursor) -> File {
  narrow = read_section(edit input, :narrow)
  if narrow.version == 1 { return File { narrow, wide: none } }
  wide = read_section(edit input, :wide)
  if wide.version != narrow.version { fail Damage.mixed_versions }
  File { narrow, wide }
}

fn read_section(edit input: Cursor, width: Width) -> Section {
  claim every block: Block, contents: Contents {
    if width is :narrow
        and block.is_valid_for(contents, width)
        and contents.zone.rule is none
        and (old input.rest).starts_with(block.bytes(width)) {
      succeeds
        and result.contents == contents
        and result.version == block.version
        and old input.rest == block.bytes(width) + input.rest
    }
  }

  claim every block: Block, contents: Contents {
    if width is :wide
        and block.is_valid_for(contents, width)
        and is_readable(contents.zone.rule)
        and old input.rest == block.bytes(width) + footer_bytes(contents.zone.rule) {
      succeeds
        and result.contents == contents
        and result.version == block.version
        and input.rest.size == 0
    }
  }

  start = input.position()
  block = read_block(edit input, width)
  size = input.position() - start
  rule = if width is :wide { read_footer(edit input) } else { none }
  Section { version: block.version, size, counts: block.counts(), contents: block.contents(rule) }
}

fn Block.contents(self, take rule: Rule?) -> Contents {
  claim if succeeds { @says(result) and result.zone.rule == old rule }
  claim every contents: Contents {
    if @says(contents)
        and contents.zone.rule == old rule
        and are_valid_types(@types, @names)
        and @has_valid_flags() {
      succeeds and result == contents
    }
  }

  types = @time_types()
  leaps = LeapSeconds.checked(@leaps)
  if not @has_valid_flags() { fail Damage.bad_flags }
  initial = types.first() else fail Damage.no_types
  var transitions = List<Transition>()
  for i, file_time in @times {
    invariant transitions.size == i
    invariant every done, transition in transitions {
      leaps.stores(transition.at, @times[done])
        and has_type(@types, @names, @type_indexes[done], transition.to)
    }

    invariant every contents: Contents {
      if @says(contents) { transitions == contents.zone.transitions[..i] }
    }

    to = types.get(@type_indexes[i]) else fail Damage.bad_type_index
    transitions.push(Transition { at: leaps.to_utc(file_time), to })
  }

  Contents { zone: Zone.checked(initial, transitions, rule), leaps }
}

fn Block.time_types(self) -> List<TimeType> {
  claim succeeds == are_valid_types(@types, @names)
  claim if succeeds {
    result.size == @types.size
      and every i, time_type in result { has_type(@types, @names, i, time_type) }
  }

  claim if succeeds {
    every i in 0..result.size {
      every other: TimeType {
        if has_type(@types, @names, i, other) { other == result[i] }
      }
    }
  }

  var types = List<TimeType>(), abbreviations = Map<u8, Frozen<List<u8>>>()
  for record in @types {
    invariant every start, name in abbreviations { has_name(@names, start, name.value) }

    offset = Offset.of(record.offset) else fail Damage.bad_type
    if record.dst_flag > 1 { fail Damage.bad_type }
    start = record.name_start
    if not abbreviations.has(start) {
      abbreviations[start] = Frozen.of(abbreviation_at(@names, start))
    }

    types.push(TimeType {
      offset,
      abbreviation: abbreviations[start],
      is_dst: record.dst_flag == 1,
    })
  }

  types
}

fn abbreviation_at(names: [u8], start: Int) -> List<u8> {
  claim succeeds == (start >= 0 and any end in start..names.size { names[end] == 0 })
  claim if succeeds { has_name(names, start, result) }

  rest = names.slice(start, names.size) else fail Damage.bad_abbreviation
  (abbreviation, some(_)) = rest.cut(0) else fail Damage.bad_abbreviation
  abbreviation
}

// The indicators say how the zone's source wrote its times, and don't affect any conversion.
fn Block.has_valid_flags(self) -> Bool {
  are_flags(@standard_flags, @types.size)
    and are_flags(@ut_flags, @types.size)
    and every i, is_ut in @ut_flags { is_ut == 0 or @standard_flags.get(i) == 1 }
}

fn are_flags(flags: [u8], type_count: Int) -> Bool {
  (flags.size == 0 or flags.size == type_count) and flags.all(flag => flag <= 1)
}

fn read_footer(edit input: Cursor) -> Rule? {
  claim if succeeds { is_readable(result) }
  claim every rule: Rule? {
    if is_readable(rule) and old input.rest == footer_bytes(rule) {
      succeeds and result == rule and input.rest.size == 0
    }
  }

  if input.u8() != '\n' { fail Damage.bad_footer }
  text = input.bytes_until('\n').utf8() else fail Damage.bad_footer
  if text.is_empty() { none } else { Rule.parse(text) }
}
