// Why other readers may get a rule's daylight-saving time wrong. README.md has the details.
import ./tzif { Contents }

pub table Reason | text: Str {
  before_1970    | "it applies before 1970"
  leap_seconds   | "the file has leap seconds"
  odd_dates      | "its dates are unusual"
}

pub fn reasons(contents: Contents) -> List<Reason> {
  spec has_daylight = contents.zone.rule?.has_daylight() == true
  claim result.has(:before_1970)
    == (has_daylight and every transition in contents.zone.transitions { transition.at < 0 })
  claim result.has(:leap_seconds) == (has_daylight and contents.leaps.records.size > 0)
  claim result.has(:odd_dates) == (has_daylight and contents.zone.rule?.is_portable == false)

  rule = contents.zone.rule else return []
  if not rule.has_daylight() { return [] }
  var found = List<Reason>()
  if contents.zone.settles_at() < 0 { found.push(:before_1970) }
  if contents.leaps.records.size > 0 { found.push(:leap_seconds) }
  if not rule.is_portable { found.push(:odd_dates) }
  found
}

pub fn warning(contents: Contents) -> Text? {
  claim (result is none) == reasons(contents).is_empty()

  found = reasons(contents)
  if found.is_empty() { return none }
  because = found.map(reason => reason.text).join(" and ")
  "other readers may misread the rule, since {because}: list the transitions that matter"
}
