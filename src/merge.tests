import ./compare
import ./listing
import ./samples { kept_hours, us_rule }
import ./trim

data Source { name: Text, list: Text, layout: tzif.Layout = :slim }

fn Source.trimmed(self, years: Span) -> List<u8> {
  tzif.encode(trim.trim(listing.parse(@list), years, @layout), @layout, years)
}

fn image_of(sources: [Source], years: Span) -> Image {
  var plain = Image()
  for source in sources { plain.add(source.name, source.trimmed(years)) }
  plain
}

fn Image.file_of(self, name: Str) -> List<u8> {
  [bytes] = @files.keys().filter(bytes => @files[bytes].has(name)) else panic("not one file")
  bytes
}

const year_2001 = Span.of_years(2001, 2001)

// For each zone, returns the name of the first zone that had the file which it gets.
fn lenders(sources: [Source], years: Span = year_2001) -> List<Text> {
  merged = merge(image_of(sources, years), years)
  sources.map(source => {
    lender = sources.first_where(other => other.trimmed(years) == merged.file_of(source.name))
    lender?.name else panic("a file that no zone had")
  })
}

const est = "initial -05:00 EST"

test "zones share the smallest file, unless their offset, abbreviation or flag differs" {
  sources = [
    Source { name: "ruled", list: "{est}\nrule EST5" },
    Source { name: "offset", list: "initial -05:00:01 EST" },
    Source { name: "abbreviation", list: "initial -05:00 XST" },
    Source { name: "flag", list: "{est} dst" },
    Source { name: "small", list: est },
  ]

  expect lenders(sources) == ["small", "offset", "abbreviation", "flag", "small"]
}

test "of equally small files, the one whose name sorts first by bytes is shared" {
  odd = system.decode_file_name([0x80])
  sources = [
    Source { name: "é", list: "{est}\nrule EST05" },
    Source { name: "ü", list: "{est}\nrule EST+5" },
    Source { name: odd, list: "{est}\nrule EST+5" },
  ]

  expect lenders(sources) == ["ü", "ü", "ü"]
}

test "an end that's left out stays open" {
  sources = [
    Source { name: "always", list: est },
    Source { name: "since", list: "initial +00:00 LMT\n-90000-01-01T00:00Z -05:00 EST\nrule EST5" },
    Source { name: "until", list: "{est}\n90000-01-01T00:00Z +00:00 UTC" },
  ]

  expect lenders(sources, Span.of_years(none, none)) == ["always", "since", "until"]
  expect lenders(sources, Span.of_years(2001, none)) == ["always", "always", "until"]
  expect lenders(sources, Span.of_years(none, 2001)) == ["always", "since", "always"]
}

test "a fat file is lent to any zone, but only gives way to another that's fat" {
  long_rule = "EST{"0".repeat(50)}5"
  sources = [
    Source { name: "fat", list: est, layout: :fat },
    Source { name: "fatter", list: "{est}\nrule EST5", layout: :fat },
    Source { name: "long", list: "{est}\nrule {long_rule}" },
  ]

  expect lenders(sources) == ["fat", "fat", "fat"]
  expect lenders(sources + [Source { name: "slim", list: est }]) == ["fat", "fat", "slim", "slim"]
}

test "a zone doesn't lose the transitions that other readers need" {
  summer = "1965-03-14T07:00Z -04:00 EDT dst\n1965-11-07T06:00Z -05:00 EST"
  sources = [
    Source { name: "listed", list: "{est}\n{summer}\nrule {us_rule}" },
    Source { name: "ruled", list: "{est}\nrule {us_rule}" },
  ]

  expect lenders(sources, Span.of_years(1965, 1980)) == ["listed", "ruled"]
}

test "a file that Python can't load is only lent to a zone with the same trouble" {
  sources = [
    Source { name: "digits", list: "{est}\nrule EST5:0" },
    Source { name: "more digits", list: "{est}\nrule EST5:000" },
    Source { name: "usual", list: "{est}\nrule EST5:00:00" },
  ]

  expect lenders(sources) == ["digits", "digits", "usual"]

  change = "2000-12-31T23:00Z -05:00 EST"
  named = ["%FF", "ABC"].map(name => Source { name, list: "initial -05:00 {name}\n{change}" })
  expect lenders(named) == ["%FF", "ABC"]
}

// The parts of a generated zone. There are few, so that zones are often alike.
table Start | lines: Str {
  steady    | est
  earlier   | "initial -06:00 CST\n2000-12-31T23:00Z -05:00 EST"
  ahead     | "initial +01:00 CET\n2001-01-01T00:00Z -05:00 EST"
}

table End | lines: Str {
  steady  | ""
  ruled   | "2002-01-01T06:00Z -05:00 EST\nrule EST5"
  spelled | "2002-01-01T06:00Z -05:00 EST\nrule EST+5"
  later   | "2002-01-01T05:00Z -04:00 AST"
  evening | "2002-01-01T04:00Z -04:00 AST"
  inside  | "2001-12-31T23:00Z -04:00 AST"
}

data Parts { start: Start, end: End, layout: tzif.Layout, has_leap: Bool }

fn Parts.source(self, name: Str) -> Source {
  leap = if @has_leap { "leap 78796800 1" } else { "" }
  Source { name, list: "{@start.lines}\n{@end.lines}\n{leap}", layout: @layout }
}

// A plain model, which sets each original against every other.
fn expected_file(own: Source, sources: [Source]) -> List<u8> {
  original = listing.parse(own.list)
  choices = sources.filter(source => {
    other = listing.parse(source.list)
    compare.compare(original.zone, other.zone, year_2001, 1).differences.is_empty()
      and kept_hours(original.zone) == kept_hours(other.zone)
      and original.leaps == other.leaps
      and (own.layout is :slim or source.layout is :fat)
  })

  choices.sorted_by(source => (source.trimmed(year_2001).size, source.name))[0].trimmed(year_2001)
}

test "each zone gets the model's file, in any order, and the image doesn't grow" (
  drawn: [Parts; 12],
) {
  sources = List.filled_by(drawn.size, i => drawn[i].source("zone{i}"))
  plain = image_of(if each(false, true) { sources.reversed() } else { sources }, year_2001)
  merged = merge(plain, year_2001)
  for source in sources {
    expect merged.file_of(source.name) == expected_file(source, sources)
  }

  expect merged.files.values().sum(names => names.size) == sources.size
  expect merged.files.keys().all(bytes => plain.files.has(bytes))
}
