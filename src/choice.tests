test "an option covers whole names, and all that's below them" {
  expect covers(each("Europe", "Europe/", "Europe//", "Europe/Paris"), "Europe/Paris")
  expect not covers(each("", "/", ".", "./Europe", "Euro", "Paris", "europe"), "Europe/Paris")
  expect not covers("Etc/GMT", "Etc/GMT-1")
  expect not covers("Europe/Paris", "Europe")
}

test "everything is chosen unless there's an --only, and --except wins" {
  expect Choice {}.has("UTC")
  expect not Choice { only: ["Europe"] }.has("UTC")
  expect Choice { only: ["Europe", "UTC"], except: ["right"] }.has("UTC")
  expect not Choice { only: ["Europe/Paris"], except: ["Europe"] }.has("Europe/Paris")
}

test "a folder is only reached if something in it could be chosen" {
  choice = Choice { only: ["America/Indiana/Knox", "Asia/Tokyo", "Etc"], except: ["Asia/Tokyo"] }
  expect choice.reaches(each("America", "America/Indiana", "Etc", "Etc/old"))
  expect not choice.reaches(each("Asia", "Europe", "America/Kentucky", "America/India"))
}
