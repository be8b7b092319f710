// Lets zones that are alike in the kept years share a file.
import system
import ./image { Image }
import ./kept_years
import ./lending { can_replace }
import ./misreading { Obstacle }
import ./span { Span }
import ./tzif { Contents, Layout, is_encoded }

// One of an image's distinct files. In the years, it answers just as its zones' originals do.
type Stored {
  bytes: [u8],
  names: [Text],
  contents: Contents,
  layout: Layout,
  obstacles: List<Obstacle>,
}
  claim every contents: Contents, layout: Layout {
    if tzif.encodes(@bytes, contents, layout) { @contents == contents and @layout == layout }
  }

fn Stored.new(bytes: [u8], names: [Text]) -> Stored {
  file = tzif.decode(bytes)
  obstacles = misreading.obstacles(file.contents().zone)
  Stored { bytes, names, contents: file.contents(), layout: file.layout(), obstacles }
}

// Gives each name the smallest file that can stand in for its own.
pub fn merge(plain: Image, years: Span) -> Image {
  proved require every name: Text, bytes: List<u8> {
    if plain.holds(name, bytes) { is_encoded(bytes) }
  }

  claim if succeeds {
    every name: Text, own: List<u8> {
      if plain.holds(name, own) {
        any bytes: List<u8> { result.holds(name, bytes) }
      }
    }
  }

  claim if succeeds {
    every name: Text, bytes: List<u8> {
      if result.holds(name, bytes) {
        any own: List<u8> { plain.holds(name, own) and can_replace(bytes, own, years) }
      }
    }
  }

  // No file is new, so the image can't grow.
  claim if succeeds {
    every bytes, _ in result.files { plain.files.has(bytes) }
  }

  files = in_groups(plain, years)
  var merged = Image()
  var lenders = List<Int>()  // The files of the latest group that are staying.
  for at, own in files {
    invariant every done in files[..at] {
      every name in done.names {
        any bytes: List<u8> { merged.holds(name, bytes) }
      }
    }

    lender = lenders.first_where(i => can_lend(files[i], own, years)) else at

    // The lender is one of the plain image's files, so it's a valid one.
    prove plain.holds(files[lender].names[0], files[lender].bytes)
    merged.add_all(own.names, files[lender].bytes)
    if lender == at {
      if at > 0 and sorts_before(files[at - 1], own, years) { lenders.clear() }
      lenders.push(at)
    }
  }

  merged
}

// Puts files that may be shared next to each other, with the one that's preferred first.
fn in_groups(plain: Image, years: Span) -> List<Stored> {
  claim if succeeds {
    every stored in result {
      plain.files.get(stored.bytes) is some(names) and names == stored.names
    }
  }

  claim if succeeds {
    every bytes, _ in plain.files {
      any stored in result { stored.bytes == bytes }
    }
  }

  var files = List<Stored>()
  for bytes, names in plain.files { files.push(Stored(bytes, names)) }

  files.sort_by(stored => (stored.bytes.size, first_name(stored.names)))
  files.sort_with((a, b) => sorts_before(a, b, years))
  files
}

fn first_name(names: [Text]) -> List<u8> {
  names.map(name => system.raw_name_bytes(name)).min() else panic("each file has a name")
}

fn sorts_before(a: Stored, b: Stored, years: Span) -> Bool {
  if a.contents.leaps != b.contents.leaps {
    return a.contents.leaps.records < b.contents.leaps.records
  }

  kept_years.sorts_before(a.contents.zone, b.contents.zone, years)
}

// Being alike isn't enough, since each name has to keep all that `trim` promises.
fn can_lend(lent: Stored, own: Stored, years: Span) -> Bool {
  claim if result and is_encoded(lent.bytes) { can_replace(lent.bytes, own.bytes, years) }

  (lent.layout is :fat or own.layout is :slim)
    and lent.contents.leaps == own.contents.leaps
    and lent.obstacles.all(obstacle => own.obstacles.has(obstacle))
    and misreading.is_read_as_well(lent.contents, own.contents, years)
    and kept_years.first_kept_disagreement(lent.contents.zone, own.contents.zone, years) is none
}
