// A zone as text, with a line for each fact. `parse` reads what `write` writes.
import ./leap_seconds { Leap, LeapSeconds }
import ./rule { Rule }
import ./time_type { TimeType }
import ./times
import ./tzif { Contents, File, Section }
import ./zone { Transition, Zone }

// Describes how a file is laid out, as comments.
pub fn summary(file: File) -> Text {
  var text = "# TZif version {file.narrow.version}\n# 32-bit section: {describe(file.narrow)}\n"
  if file.wide is some(wide) { text.add("# 64-bit section: {describe(wide)}\n") }
  text
}

fn describe(section: Section) -> Text {
  [
    section.size.with_noun("byte", "bytes"),
    section.counts.transitions.with_noun("transition", "transitions"),
    section.counts.types.with_noun("type", "types"),
    section.counts.leaps.with_noun("leap record", "leap records"),
  ].join(", ")
}

// Passes on a line at a time. Transitions share their abbreviations, so the whole list can be far
// larger than its file.
pub fn write<E>(contents: Contents, add: fn(Str) fails E) {
  zone = contents.zone
  add("initial {zone.initial}\n")
  for transition in zone.transitions { add("{times.format_utc(transition.at)} {transition.to}\n") }
  if zone.rule is some(rule) { add("rule {rule.text}\n") }
  for leap in contents.leaps.records { add("leap {leap.occurrence} {leap.correction}\n") }
}

pub type Error = on_line(number: Int, problem: Text) | no_initial

pub Error is Shown {
  fn text(self) -> Text {
    match self {
      :on_line(number, problem) => "line {number}: {problem}"
      :no_initial => "expected a line such as: initial -05:00 EST"
    }
  }
}

table Mistake      | message: Str {
  bad_line         | "expected initial, rule, leap or an instant such as 2024-03-10T07:00:00Z"
  bad_type         | "expected an offset, an abbreviation and perhaps dst"
  bad_offset       | "expected an offset such as +05:30 or -04:56:02"
  bad_abbreviation | "an abbreviation has only letters, digits, +, - and %XX escapes other than %00"
  bad_rule         | "expected one TZ string after rule"
  bad_leap         | "expected a time in seconds and a total correction after leap"
  repeated         | "initial and rule can each be given only once"
}

Mistake is Shown {
  fn text(self) -> Text { @message }
}

// What the lines so far have said.
type Draft {
  initial: TimeType? = none,
  transitions: List<Transition> = [],
  rule: Rule? = none,
  leaps: List<Leap> = [],
}
  claim tzif.is_readable(@rule)

const line_ends = ascii_set("\r\n")

pub fn parse(text: Str) -> Contents {
  claim if succeeds { tzif.is_readable(result.zone.rule) }

  var draft = Draft {}
  plain = text.trim_prefix("\u{FEFF}").replace("\r\n", "\n")
  for index, line in plain.split_in(line_ends) {
    (content, _comment) = line.cut('#')
    draft.add(content.words().list()) catch e { fail Error.on_line(index + 1, "{e}") }
  }

  initial = draft.initial else fail Error.no_initial
  Contents {
    zone: Zone.checked(initial, draft.transitions, draft.rule),
    leaps: LeapSeconds.checked(draft.leaps),
  }
}

fn Draft.add(edit self, words: [Str]) {
  keyword = words.first() else return
  rest = words[1..]
  match keyword {
    "initial" => {
      if @initial is not none { fail Mistake.repeated }
      @initial = parse_type(rest)
    }
    "rule" => {
      if @rule is not none { fail Mistake.repeated }
      [text] = rest else fail Mistake.bad_rule
      @rule = Rule.parse(text)
    }
    "leap" => @leaps.push(parse_leap(rest) else fail Mistake.bad_leap)
    else => {
      at = times.parse_instant(keyword) else fail Mistake.bad_line
      @transitions.push(Transition { at, to: parse_type(rest) })
    }
  }
}

fn parse_type(words: [Str]) -> TimeType {
  is_dst = words is [_, _, "dst"]
  if words.size != 2 and not is_dst { fail Mistake.bad_type }
  offset = times.parse_offset(words[0]) else fail Mistake.bad_offset
  abbreviation = parse_abbreviation(words[1]) else fail Mistake.bad_abbreviation
  TimeType(offset, abbreviation, is_dst)
}

fn parse_abbreviation(word: Str) -> List<u8>? {
  if word == time_type.empty_abbreviation { return [] }
  if not word.bytes.all(byte => byte == '%' or time_type.portable_bytes.has(byte)) { return none }
  bytes = try word.bytes.percent_decode()
  if bytes.has(0) { none } else { bytes }
}

fn parse_leap(words: [Str]) -> Leap? {
  [occurrence, correction] = words else return none
  Leap { occurrence: try occurrence.to_int(), correction: try i32.of(try correction.to_int()) }
}
