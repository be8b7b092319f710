// Which names in a tree `--only` and `--except` choose.

pub data Choice { only: List<Text> = [], except: List<Text> = [] }

// Whether the name is `top` or is below it.
pub fn is_within(name: Str, top: Str) -> Bool {
  claim result == (name == top or name.bytes.starts_with(top.bytes + ['/']))

  name.starts_with(top) and (name.size == top.size or name[top.size] == '/')
}

// Returns the name that an option's value stands for, which has no slash at its end.
pub fn named_by(option: Str) -> Str {
  var name = option
  while name.strip_suffix("/") is some(shorter) { name = shorter }
  name
}

pub fn covers(option: Str, name: Str) -> Bool { is_within(name, named_by(option)) }

pub fn Choice.has(self, name: Str) -> Bool {
  (@only.is_empty() or @only.any(option => covers(option, name)))
    and not @except.any(option => covers(option, name))
}

// Whether this name, or any that could be below it, is chosen.
pub fn Choice.reaches(self, top: Str) -> Bool {
  // A search that passes over what isn't reached misses nothing that's chosen.
  claim every name: Text {
    if @has(name) and is_within(name, top) { result }
  }

  @has(top) or @only.any(option => is_within(named_by(option), top) and @has(named_by(option)))
}
