fn laid_out(names: [Str]) -> Text? {
  (try lay_out(names.map(name => copy name.bytes))).utf8_lossy().replace("\0", ".")
}

expect laid_out(["HST", "", "LMT", "AHST"]) == "LMT.AHST."

test "the ending of the last name is stored again only if it's out of reach" {
  (reached, too_far) = ("A".repeat(255) + "ST", "A".repeat(256) + "ST")
  expect laid_out(["ST", reached]) == "{reached}."
  expect laid_out(["ST", too_far]) == "ST.{too_far}."
}

test "the longest name isn't always the one to store last" {
  (longest, other) = ("A".repeat(200), "B".repeat(190))
  expect laid_out([longest, other, "A".repeat(100)]) == "{longest}.{other}."
}

expect laid_out(["A".repeat(254), "B".repeat(255)]) is not none
expect laid_out(["A".repeat(255), "B".repeat(255)]) is none
