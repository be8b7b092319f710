// A name in a tree is kept as text, in which stand-ins take the place of bytes that aren't UTF-8.
import system

// The stand-ins don't sort as their bytes do.
pub fn sorted(names: Set<Text>) -> List<Text> {
  claim result.size == names.size and every name: Text { result.has(name) == names.has(name) }

  names.keys().sorted_by(name => system.raw_name_bytes(name))
}

expect sorted(Set.of(["a", "Etc0", "Etc/GMT", "Etc-1"])) == ["Etc-1", "Etc/GMT", "Etc0", "a"]

test "a byte that isn't UTF-8 is sorted by its value" {
  odd = system.decode_file_name([0x80])
  expect sorted(Set.of(["é", odd])) == [odd, "é"]
}
