// A trimmed tree before it's saved.

// Each distinct file's bytes, with all of its names.
pub type Image { pub readonly files: Map<List<u8>, List<Text>> = Map() }
  claim every _, names in @files { names.size > 0 }

pub fn Image.new() -> Image { Image {} }

pub spec fn Image.holds(self, name: Str, bytes: [u8]) -> Bool {
  @files.get(bytes) is some(names) and names.has(name)
}

pub fn Image.add(edit self, name: Str, take bytes: List<u8>) {
  claim every other: Text, contents: List<u8> {
    @holds(other, contents)
      == ((old self).holds(other, contents) or (other == name and contents == bytes))
  }

  @files.get_or_insert(bytes, []).push(name)
}

pub fn Image.add_all(edit self, names: [Text], take bytes: List<u8>) {
  require names.size > 0
  claim every name: Text, contents: List<u8> {
    @holds(name, contents)
      == ((old self).holds(name, contents) or (names.has(name) and contents == bytes))
  }

  @files.get_or_insert(bytes, []).extend(names)
}

pub fn Image.summary(self) -> Text {
  var zone_count = 0, byte_count = 0
  for bytes, names in @files {
    zone_count += names.size
    byte_count += bytes.size
  }

  "zones {zone_count}, files {@files.size}, bytes {byte_count}"
}

pub type Entry =
  | folder(name: Text)
  | file(name: Text, bytes: List<u8>)
  | hard_link(name: Text, to: Text)

// Returns what to create. Each entry comes after its folder, and after the file that it links to.
pub fn Image.entries(self) -> List<Entry> {
  var entries: List<Entry> = @folders().map(name => Entry.folder(name))
  for bytes, names in @files {
    entries.push(:file(names[0], bytes))
    for name in names[1..] { entries.push(:hard_link(name, names[0])) }
  }

  entries
}

fn Image.folders(self) -> List<Text> {
  var folders = Set<Text>()
  for _, names in @files {
    for name in names {
      for at, byte in name.bytes {
        if byte == '/' { folders.add(name[..at]) }
      }
    }
  }

  folders.keys()
}
