// Lets zones that are alike in the kept years share a file.
import system
import ./image { Image }
import ./kept_years
import ./misreading
import ./span { Span }
import ./tzif

// One of an image's distinct files. In the years, it answers just as its zones' originals do.
data Stored { bytes: [u8], names: [Text], file: tzif.File }

// Gives each name the smallest file that can stand in for its own.
pub fn merge(plain: Image, years: Span) -> Image {
  files = in_groups(plain, years)
  var merged = Image()
  var lenders = List<Int>()  // The files of the latest group that are staying.
  for at, own in files {
    lender = lenders.first_where(i => can_stand_in(files[i].file, own.file, years)) else at
    for name in own.names { merged.add(name, files[lender].bytes) }
    if lender == at {
      if at > 0 and sorts_before(files[at - 1], own, years) { lenders.clear() }
      lenders.push(at)
    }
  }

  merged
}

// Puts files that may be shared next to each other, with the one that's preferred first.
fn in_groups(plain: Image, years: Span) -> List<Stored> {
  var files = List<Stored>()
  for bytes, names in plain.files {
    files.push(Stored { bytes, names, file: tzif.decode(bytes) })
  }

  files.sort_by(stored => (stored.bytes.size, first_name(stored.names)))
  files.sort_with((a, b) => sorts_before(a, b, years))
  files
}

fn first_name(names: [Text]) -> List<u8> {
  names.map(name => system.raw_name_bytes(name)).min() else panic("each file has a name")
}

fn sorts_before(one: Stored, other: Stored, years: Span) -> Bool {
  a = one.file.contents()
  b = other.file.contents()
  if a.leaps != b.leaps { return a.leaps.records < b.leaps.records }
  kept_years.sorts_before(a.zone, b.zone, years)
}

// Being alike isn't enough, since each name has to keep all that `trim` promises.
fn can_stand_in(lent: tzif.File, own: tzif.File, years: Span) -> Bool {
  (lent.is_fat() or not own.is_fat())
    and lent.contents().leaps == own.contents().leaps
    and misreading.is_read_as_well(lent.contents(), own.contents(), years)
    and kept_years.first_disagreement(lent.contents().zone, own.contents().zone, years) is none
}
