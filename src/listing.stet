// A zone as text, with a line for each fact.
import ./times
import ./tzif { Contents, File, Section }

// Describes how a file is laid out, as comments.
pub fn summary(file: File) -> Text {
  var text = "# TZif version {file.narrow.version}\n# 32-bit section: {describe(file.narrow)}\n"
  if file.wide is some(wide) { text.add("# 64-bit section: {describe(wide)}\n") }
  text
}

fn describe(section: Section) -> Text {
  [
    section.size.with_noun("byte", "bytes"),
    section.counts.transitions.with_noun("transition", "transitions"),
    section.counts.types.with_noun("type", "types"),
    section.counts.leaps.with_noun("leap record", "leap records"),
  ].join(", ")
}

pub fn format(contents: Contents) -> Text {
  zone = contents.zone
  var text = "initial {zone.initial}\n"
  for transition in zone.transitions {
    text.add("{times.format_utc(transition.at)} {transition.to}\n")
  }

  if zone.rule is some(rule) { text.add("rule {rule.text}\n") }
  for leap in contents.leaps.records { text.add("leap {leap.occurrence} {leap.correction}\n") }
  text
}
