import ./times { Offset }

// What a zone's clocks are set to, such as EDT. TZif calls this a local time type.
pub data TimeType {
  offset: Offset,
  // TZif doesn't fix an encoding. The bytes are shared among all the transitions to this type.
  abbreviation: Frozen<List<u8>>,
  is_dst: Bool,
}

pub fn TimeType.new(offset: Offset, abbreviation: [u8], is_dst: Bool = false) -> TimeType {
  TimeType { offset, abbreviation: Frozen.of(copy abbreviation), is_dst }
}

// POSIX allows only these in an abbreviation.
pub const portable_bytes = ascii_set_where(c => c is 'A'..='Z' | 'a'..='z' | '0'..='9' | '+' | '-')

pub const empty_abbreviation = "\"\""

pub TimeType is Shown {
  fn text(self) -> Text {
    escaped = @abbreviation.value.percent_encode(portable_bytes)
    abbreviation: Str = if escaped.is_empty() { empty_abbreviation } else { escaped }
    "{times.format_offset(@offset)} {abbreviation}{if @is_dst { " dst" } else { "" }}"
  }
}

expect "{TimeType(-14_400, "EDT", is_dst: true)}" == "-04:00 EDT dst"
expect "{TimeType(0, "a b\n")}" == "+00:00 a%20b%0A"
