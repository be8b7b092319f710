// The commands that work on whole trees of zones.
part of main

data TrimTree {
  from: WholeYear?,    // the first year to keep
  to: WholeYear?,      // the last year to keep
  only: List<Text>,    // choose just this name and all below it
  except: List<Text>,  // leave out this name and all below it
  out: cli.File,       // the folder to make
  fat: Bool,           // fill in the 32-bit sections too, for old readers
  merge: Bool,         // let zones that are alike in the kept years share their smallest file
} where span.is_in_order(from, to), "--from is after --to"

data CompareTree {
  from: WholeYear?,    // the first year to compare
  to: WholeYear?,      // the last year to compare
  only: List<Text>,    // choose just this name and all below it
  except: List<Text>,  // leave out this name and all below it
  narrow: Bool,        // read RIGHT's zones by their 32-bit sections alone, as an old reader does
} where span.is_in_order(from, to), "--from is after --to"

TrimTree is cli.Cli {
  from as "--from YEAR",
  to as "--to YEAR",
  only as "--only NAME",
  except as "--except NAME",
  out as "-o --out FOLDER"
}

CompareTree is cli.Cli {
  from as "--from YEAR",
  to as "--to YEAR",
  only as "--only NAME",
  except as "--except NAME",
  narrow as "--32-bit"
}

fn load_zone(source: Tree, name: Str) -> tzif.File {
  claim if succeeds { tzif.is_readable(result.contents().zone.rule) }
  claim if succeeds { (result.wide is not none) == (result.narrow.version > 1) }

  decode(source.read(name), source.full_name(name))
}

fn trim_tree(folder: cli.File, options: TrimTree) -> u8 {
  claim before save_tree(saved, _, _) {
    any Tree.inventory(_, searched) returned found {
      searched.only == options.only and searched.except == options.except and every name: Text {
        found.zones.has(name) == any bytes: List<u8> { saved.holds(name, bytes) }
      }
    }
  }

  claim before save_tree(saved, _, _) {
    years = Span.of_years(options.from, options.to)
    every name: Text, bytes: List<u8> {
      if saved.holds(name, bytes) {
        any load_zone(_, loaded) returned original {
          loaded == name
            and if options.merge {
              lending.keeps_promises(bytes, original, years, asked_layout(options.fat))
            } else {
              trim.is_trim_of(bytes, original, years, asked_layout(options.fat))
            }
        }
      }
    }
  }

  trees = [Tree.open(folder.path())]
  check_new_folder(options.out, folder)
  choice = Choice { only: options.only, except: options.except }
  chosen = trees[0].inventory(choice)
  tree.check_choice(choice, trees, chosen.zones)
  years = Span.of_years(options.from, options.to)
  asked = asked_layout(options.fat)
  var trimmed = trim_zones(trees[0], names.sorted(chosen.zones), years, asked)
  if options.merge {
    proof lending.lending_is_safe(years, asked)
    trimmed = merge.merge(trimmed, years)
  }

  var lines = ""
  for name in names.sorted(chosen.skipped) { lines.add("skipped {name}\n") }
  lines.add("{trimmed.summary()}\n")
  save_tree(trimmed, options.out, system.raw_name_bytes(lines))
  exit_success
}

fn check_new_folder(out: cli.File, source: cli.File) {
  if io.exists(out.path()) { fail io.error(out.path(), :exists) }
  if io.is_within(out.path(), source.path()) {
    fail FileError { name: out.text(), problem: "the output would be inside the source" }
  }
}

fn trim_zones(source: Tree, chosen: [Text], years: Span, asked: Layout) -> Image {
  claim if succeeds {
    every name in chosen {
      any bytes: List<u8> { result.holds(name, bytes) }
    }
  }

  claim if succeeds {
    every name: Text, bytes: List<u8> {
      if result.holds(name, bytes) {
        chosen.has(name) and tzif.is_encoded(bytes) and any load_zone(_, loaded) returned original {
          loaded == name and trim.is_trim_of(bytes, original, years, asked)
        }
      }
    }
  }

  var trimmed = Image()
  for at, name in chosen {
    invariant every done in chosen[..at] {
      any held: List<u8> { trimmed.holds(done, held) }
    }

    original = load_zone(source, name)
    bytes = trim.trimmed_bytes(original, years, asked) catch e {
      fail FileError { name: source.full_name(name), problem: "{e}" }
    }

    trimmed.add(name, bytes)
  }

  trimmed
}

fn compare_trees(left: cli.File, right: cli.File, options: CompareTree) -> u8 {
  // Nothing is printed until every zone is known to be valid.
  claim before print_mismatches(listed) {
    any find_mismatches returned found { listed == found }
  }

  claim if succeeds {
    any find_mismatches returned found {
      result == if found.is_empty() { 0 } else { 1 }
    }
  }

  choice = Choice { only: options.only, except: options.except }
  trees = [Tree.open(left.path()), Tree.open(right.path())]
  in_left = trees[0].inventory(choice).zones
  in_right = trees[1].inventory(choice).zones
  tree.check_choice(choice, trees, in_left.union(in_right))
  mismatches = find_mismatches(trees, in_left, in_right, options)
  print_mismatches(mismatches)
  if mismatches.is_empty() { exit_success } else { exit_no_match }
}

fn find_mismatches(
  trees: [Tree; 2],
  in_left: Set<Text>,
  in_right: Set<Text>,
  options: CompareTree,
) -> List<(Text, Mismatch)> {
  claim before mismatch_at(name, _, is_in_left, is_in_right, _) {
    is_in_left == in_left.has(name)
      and is_in_right == in_right.has(name)
      and (is_in_left or is_in_right)
  }

  claim if succeeds {
    every name: Text {
      if in_left.has(name) or in_right.has(name) { mismatch_at(name) returned _ }
    }
  }

  claim if succeeds { are_all_mismatches(result) }

  var mismatches = List<(Text, Mismatch)>()
  ordered = names.sorted(in_left.union(in_right))
  for name in ordered {
    found = mismatch_at(name, trees, in_left.has(name), in_right.has(name), options)
    if found is some(mismatch) { mismatches.push((name, mismatch)) }
  }

  mismatches
}

// Whether the list has each mismatch that was found so far, and no other.
spec fn are_all_mismatches(listed: [(Text, Mismatch)]) -> Bool {
  (every mismatch_at(name) returned found {
    if found is some(mismatch) {
      any line in listed { line.0 == name and line.1 == mismatch }
    }
  })
    and every line in listed {
      any mismatch_at(name) returned found { name == line.0 and found == line.1 }
    }
}

fn mismatch_at(
  name: Str,
  trees: [Tree; 2],
  is_in_left: Bool,
  is_in_right: Bool,
  options: CompareTree,
) -> Mismatch? {
  claim if succeeds and is_in_left != is_in_right {
    result == if is_in_left { Mismatch.only_in_left } else { Mismatch.only_in_right }
  }

  claim if succeeds and is_in_left and is_in_right {
    any load_zone(left_tree, left_name) returned left {
      any load_zone(right_tree, right_name) returned right {
        years = Span.of_years(options.from, options.to)
        checked = if options.narrow { right.narrow.contents } else { right.contents() }
        left_tree.path == trees[0].path
          and left_name == name
          and right_tree.path == trees[1].path
          and right_name == name
          and (result is none)
            == compare.agree(left.contents().zone, checked.zone, years.first, years.last)
      }
    }
  }

  var a: Zone? = none, b: Zone? = none
  if is_in_left { a = load_zone(trees[0], name).contents().zone }
  if is_in_right {
    b = chosen_contents(load_zone(trees[1], name), options.narrow).zone
  }

  Mismatch.between(a, b, Span.of_years(options.from, options.to))
}

fn print_mismatches(mismatches: [(Text, Mismatch)]) {
  io.with_stdout(
    add => for (name, mismatch) in mismatches { add(system.raw_name_bytes("{name}: {mismatch}\n")) }
  )
}
