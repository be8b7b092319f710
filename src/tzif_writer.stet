part of tzif

// A slim file has only a placeholder for its 32-bit section. A fat one also serves old readers.
pub type Layout = slim | fat

pub table TooLarge | message: Str {
  types            | "TZif allows at most 256 different local time types"
  abbreviations    | "the abbreviations are too long: TZif needs each to start within 256 bytes"
  count            | "TZif allows at most 4,294,967,295 items of each kind"
}

pub TooLarge is Shown {
  fn text(self) -> Text { @message }
}

// The years are those in which other readers have to get the file right.
pub fn encode(contents: Contents, layout: Layout, years: Span) -> List<u8> {
  claim if succeeds and is_readable(contents.zone.rule) { spells(result, contents) }
  claim if succeeds and layout is :fat { spells_twice(result, contents) }
  claim if succeeds and is_readable(contents.zone.rule) { encodes(result, contents, layout) }

  claim if succeeds {
    version = version_for(contents)
    narrow = narrow_contents(contents, layout, years)
    is_file(result, Block.of(narrow, version), narrow, Block.of(contents, version), contents)
  }

  version = version_for(contents)
  narrow_says = narrow_contents(contents, layout, years)
  narrow = Block.of(narrow_says, version)
  wide = Block.of(contents, version)
  var out = List<u8>()
  write_block(edit out, narrow, :narrow)
  write_block(edit out, wide, :wide)
  out.extend("\n{contents.zone.rule?.text else ""}\n")
  prove is_file(out, narrow, narrow_says, wide, contents)
  prove if is_readable(contents.zone.rule) { encodes(out, contents, layout) } by {
    unfold encodes(out, contents, layout)
  }

  out
}

fn narrow_contents(contents: Contents, layout: Layout, years: Span) -> Contents {
  claim if succeeds { result.zone.rule is none }
  claim if succeeds and layout is :fat { agrees_in_32_bits(result, contents) }
  claim if succeeds { (result.zone.transitions.size > 0) == (layout is :fat) }

  match layout {
    :slim => Contents { zone: Zone { initial: TimeType(0, ""), transitions: [], rule: none } }
    :fat => narrowed(contents, years)
  }
}

// Returns the lowest version that has a 64-bit section and can hold these contents.
fn version_for(contents: Contents) -> Version {
  if contents.leaps.needs_version_4() { return 4 }
  if contents.zone.rule is some(rule) and rule.is_extended { 3 } else { 2 }
}

pub const min_narrow_time = -(1 << 31)
pub const max_narrow_time = (1 << 31) - 1

// Returns what 32-bit times can say of the contents. The rule's changes become transitions.
fn narrowed(contents: Contents, years: Span) -> Contents {
  claim if succeeds {
    result.zone.rule is none and result.zone.transitions.size > 0
  }

  claim if succeeds { agrees_in_32_bits(result, contents) }

  zone = contents.zone
  leaps =
    LeapSeconds.checked(contents.leaps.records.filter(leap => leap.occurrence <= max_narrow_time))
  first = leaps.to_utc_rounded_down(min_narrow_time)
  last = leaps.to_utc_rounded_down(max_narrow_time)

  // Old readers guess at the time before the first transition, so leave none.
  initial = zone.type_at(first)
  var transitions: List<Transition> = [Transition { at: first, to: initial }]
  var through = zone.steady_through(first)
  while through < last {
    invariant transitions.size > 0 and transitions[0].at == first
    invariant every i in 1..transitions.size { transitions[i - 1].at < transitions[i].at }
    invariant every transition in transitions { transition.at <= through }
    invariant every i, transition in transitions {
      every instant in transition.at..=through {
        leaps.removes(instant)
          or transition.to == zone.type_at(instant)
          or (i + 1 < transitions.size and instant >= transitions[i + 1].at)
      }
    }

    at = if leaps.removes(through + 1) { through + 2 } else { through + 1 }
    to = zone.type_at(at)
    if to != transitions[transitions.size - 1].to { transitions.push(Transition { at, to }) }
    through = zone.steady_through(at)
  }

  final = transitions[transitions.size - 1]
  if final.at < last and needs_end_marker(transitions, years) {
    transitions.push(Transition { at: last, to: final.to })
  }

  Contents { zone: Zone { initial, transitions, rule: none }, leaps }
}

// From a section's last transition on, dateutil uses the latest standard time, if there is one.
fn needs_end_marker(transitions: [Transition], years: Span) -> Bool {
  last = transitions.last() else return false
  last.to.is_dst
    and last.at.saturating_add(min(last.to.offset, 0)) <= years.last
    and transitions.any(transition => not transition.to.is_dst)
}

// The UT/local and standard/wall indicators are left out.
fn Block.of(contents: Contents, version: Version) -> Block {
  claim if succeeds { result.says(contents) and result.version == version }
  claim if succeeds {
    are_valid_types(result.types, result.names) and result.has_valid_flags()
  }

  transitions = contents.zone.transitions
  var table = TypeTable { names: names_of(contents.zone) }
  var type_indexes = List<u8>(), file_times = List<Int>()
  _ = table.index_of(contents.zone.initial)  // The initial type has to be number 0.
  for done, transition in transitions {
    invariant table.has(0, contents.zone.initial)
    invariant type_indexes.size == done and file_times.size == done

    // The table only grows, so the transitions that are done keep their meaning.
    invariant every i in 0..done {
      table.has(type_indexes[i], transitions[i].to)
        and contents.leaps.stores(transitions[i].at, file_times[i])
    }

    type_indexes.push(table.index_of(transition.to))
    file_times.push(contents.leaps.to_file_time(transition.at))
  }

  last = transitions.size - 1
  if needs_last_record(transitions) and Int(type_indexes[last]) + 1 < table.types.size < max_types {
    type_indexes[last] = table.add(transitions[last].to)
  }

  Block {
    version,
    times: file_times,
    type_indexes,
    types: table.types,
    names: table.names,
    leaps: contents.leaps.records,
  }
}

// Python works out how much a daylight-saving type saves from the standard time before it. If it
// finds none for the final type, it reads past the last transition, unless that type is stored
// last.
fn needs_last_record(transitions: [Transition]) -> Bool {
  [_, .., last] = transitions else return false
  last.to.is_dst and every i in 1..transitions.size {
    before = transitions[i - 1].to
    transitions[i].to != last.to or before.is_dst or before.offset == last.to.offset
  }
}

const max_types = 256

fn names_of(zone: Zone) -> List<u8> {
  names = zone.abbreviations()
  if names.size > max_types { fail TooLarge.types }
  name_table.lay_out(names.map(name => copy name.value)) else fail TooLarge.abbreviations
}

// The types that a section uses and their abbreviations, as they're stored.
type TypeTable { indexes: Map<TimeType, u8> = Map(), types: List<TypeRecord> = [], names: List<u8> }
  claim are_valid_types(@types, @names)
  claim every time_type, index in @indexes { has_type(@types, @names, index, time_type) }

spec fn TypeTable.has(self, index: Int, time_type: TimeType) -> Bool {
  has_type(@types, @names, index, time_type)
}

spec fn TypeTable.extends(self, earlier: TypeTable) -> Bool {
  earlier.types.is_prefix_of(@types) and earlier.names == @names
}

// Adds the type if it's new.
fn TypeTable.index_of(edit self, time_type: TimeType) -> u8 {
  claim if succeeds {
    @has(result, time_type) and @extends(old self) and (old @types.size > 0 or result == 0)
  }

  @indexes.get(time_type) else @add(time_type)
}

fn TypeTable.add(edit self, time_type: TimeType) -> u8 {
  claim if succeeds {
    @has(result, time_type) and @extends(old self) and result == old @types.size
  }

  index = u8.of(@types.size) else fail TooLarge.types
  name_start = find_name(@names, time_type.abbreviation.value)
  @indexes[time_type] = index
  dst_flag: u8 = if time_type.is_dst { 1 } else { 0 }
  @types.push(TypeRecord { offset: i32(time_type.offset), dst_flag, name_start })
  index
}

fn find_name(names: [u8], abbreviation: [u8]) -> u8 {
  require not abbreviation.has(0)
  claim has_name(names, result, abbreviation)

  u8(names.find_bytes(concat([abbreviation, [0]])) else panic("every name was laid out"))
}
