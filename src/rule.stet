// The closing rule of a TZif file, which is a POSIX TZ string such as EST5EDT,M3.2.0,M11.1.0.
import scan { Scanner }
import ./calendar { seconds_per_day, seconds_per_hour }
import ./seasons { Change, Day, Seasons }
import ./time_type { TimeType }
import ./times { Instant, Offset }

pub type Rule {
  pub readonly text: Text,
  // Whether it has a time of day that only version 3 of TZif allows.
  pub readonly is_extended: Bool = false,
  // Whether common readers put its changes on the right dates. They can still misread it, or fail
  // to load it, for the other reasons in misreading.stet.
  pub readonly has_usual_dates: Bool = true,
  standard: TimeType,
  daylight: Daylight? = none,
}

type Daylight { time_type: TimeType, seasons: Seasons }

pub fn Rule.has_daylight(self) -> Bool { @daylight is not none }

pub fn Rule.offsets(self) -> List<Offset> {
  if @daylight is some(daylight) {
    [@standard.offset, daylight.time_type.offset]
  } else {
    [@standard.offset]
  }
}

pub fn Rule.type_at(self, instant: Instant) -> TimeType {
  if @daylight is some(daylight) and daylight.seasons.is_daylight(instant) {
    daylight.time_type
  } else {
    @standard
  }
}

// Returns an instant through which the type at `from` stays in effect.
pub fn Rule.steady_through(self, from: Instant) -> Instant {
  claim result >= from
  claim every instant in from..=result { @type_at(instant) == @type_at(from) }

  if @daylight is some(daylight) { daylight.seasons.steady_through(from) } else { Int.max_value() }
}

const digits = ascii_set("0123456789")
const letters = ascii_set_where(c => c.is_letter())
const max_offset_hours = 24
const max_change_hours = 167
const default_change_time = 2 * seconds_per_hour

// Whether each number has as many digits as Python insists on.
pub fn Rule.has_usual_digits(self) -> Bool {
  text = @text.bytes
  var at = 0
  while at < text.size {
    if text[at] == '<' { at = text.skip(at + 1, time_type.portable_bytes) }
    count = text.skip(at + 1, digits) - at - 1
    is_usual = match text[at] {
      ':' => count == 2
      '.' => count == 1
      'M' if text[..at].ends_with(",") => count <= 2
      else => count <= 3
    }

    if not is_usual { return false }
    at += 1 + count
  }

  true
}

pub data Malformed { column: Int, message: Text }

pub Malformed is Shown {
  fn text(self) -> Text { "column {@column} of the closing rule: {@message}" }
}

pub fn Rule.parse(text: Str) -> Rule {
  claim never panics
  claim terminates
  claim if succeeds {
    result.text == text and text.size > 0 and not text.bytes.has('\n')
  }

  read_rule(text) catch e { fail Malformed { column: e.column, message: e.message } }
}

// Whether its text is one line, which parses to this same rule.
pub spec fn Rule.reads_back(self) -> Bool {
  @text.size > 0
    and not @text.bytes.has('\n')
    and Rule.parse(@text) returns parsed
    and parsed == self
}

// Parsing is the only way to get a rule.
pub proof fn every_rule_reads_back(text: Str) {
  claim if Rule.parse(text) returns rule { rule.reads_back() }
}

fn read_rule(text: Str) -> Rule {
  claim if succeeds {
    result.text == text and text.size > 0 and not text.bytes.has('\n')
  }

  var scanner = scan.new(text)
  standard_name = read_abbreviation(edit scanner)
  standard = TimeType(read_offset(edit scanner), standard_name)
  if scanner.is_at_end() { return Rule { text, standard } }

  name = read_abbreviation(edit scanner)
  has_offset = not scanner.is_at_end() and scanner.peek_byte() != ','
  offset = if has_offset { read_offset(edit scanner) } else { standard.offset + seconds_per_hour }
  time_type = TimeType(offset, name, is_dst: true)
  start = read_change(edit scanner, standard)
  end = read_change(edit scanner, time_type)
  if not scanner.is_at_end() { fail scanner.error("expected the end of the rule") }

  has_signed_time = text.contains("/+") or text.contains("/-")
  Rule {
    text,
    is_extended: has_signed_time or max(start.time, end.time) > seconds_per_day,
    has_usual_dates: seasons.are_usual(start, end),
    standard,
    daylight: Daylight { time_type, seasons: Seasons(start, end) },
  }
}

spec fn stays_on_its_line(before: Scanner, after: Scanner) -> Bool {
  if before.rest.bytes.has('\n') { after.rest.bytes.has('\n') } else { true }
}

fn read_abbreviation(edit scanner: Scanner) -> Text {
  claim if succeeds { stays_on_its_line(old scanner, scanner) }

  is_quoted = scanner.eat("<")
  name = scanner.eat_while(if is_quoted { time_type.portable_bytes } else { letters })
  if name.size < 3 {
    fail scanner.error("expected an abbreviation of at least 3 characters")
  }

  if is_quoted and not scanner.eat(">") { fail scanner.error("expected >") }
  name
}

// POSIX counts west of UTC, and TZif counts east.
fn read_offset(edit scanner: Scanner) -> Int { -read_time(edit scanner, max_offset_hours) }

fn read_change(edit scanner: Scanner, before: TimeType) -> Change {
  claim if succeeds { stays_on_its_line(old scanner, scanner) }

  if not scanner.eat(",") {
    fail scanner.error("expected a comma and the day that clocks change")
  }

  day = read_day(edit scanner)
  time = if scanner.eat("/") {
    read_time(edit scanner, max_change_hours)
  } else {
    default_change_time
  }

  Change { day, time, offset: before.offset }
}

fn read_day(edit scanner: Scanner) -> Day {
  claim if succeeds { stays_on_its_line(old scanner, scanner) }

  if scanner.eat("J") { return :julian(read_number(edit scanner, "a day", 1, 365)) }
  if not scanner.eat("M") {
    return :zero_based(read_number(edit scanner, "a day", 0, 365))
  }

  month = read_number(edit scanner, "a month", 1, 12)
  if not scanner.eat(".") { fail scanner.error("expected a dot and a week") }
  week = read_number(edit scanner, "a week", 1, 5)
  if not scanner.eat(".") { fail scanner.error("expected a dot and a weekday") }
  :weekday_of(month, week, read_number(edit scanner, "a weekday", 0, 6))
}

// Reads [+-]h[:mm[:ss]] as seconds.
fn read_time(edit scanner: Scanner, max_hours: Int) -> Int {
  claim if succeeds { stays_on_its_line(old scanner, scanner) }

  is_negative = not scanner.eat("+") and scanner.eat("-")
  var seconds = read_number(edit scanner, "hours", 0, max_hours) * seconds_per_hour
  if scanner.eat(":") {
    seconds += read_number(edit scanner, "minutes", 0, 59) * 60
    if scanner.eat(":") { seconds += read_number(edit scanner, "seconds", 0, 59) }
  }

  if is_negative { -seconds } else { seconds }
}

fn read_number(edit scanner: Scanner, what: Str, low: Int, high: Int) -> Int {
  claim if succeeds { stays_on_its_line(old scanner, scanner) }

  start = scanner.offset()
  if scanner.eat_while(digits).to_int() is some(number) and low <= number <= high { return number }
  fail scanner.error_at(start, "expected {what} from {low} to {high}")
}
