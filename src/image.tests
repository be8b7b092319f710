test "equal files are stored once, below just the folders that they need" {
  var image = Image()
  for (name, text) in [("a/b/c", "one"), ("a/d", "three"), ("e/f", "one"), ("g", "one")] {
    image.add(name, text.bytes)
  }

  expect image.summary() == "zones 4, files 2, bytes 8"
  expect image.entries() == [
    :folder("a"),
    :folder("a/b"),
    :folder("e"),
    :file("a/b/c", "one".bytes),
    :hard_link("e/f", "a/b/c"),
    :hard_link("g", "a/b/c"),
    :file("a/d", "three".bytes),
  ]
}
