// The commands that work on whole trees of zones.
part of main

data CompareTree {
  from: WholeYear?,    // the first year to compare
  to: WholeYear?,      // the last year to compare
  only: List<Text>,    // choose just this name and all below it
  except: List<Text>,  // leave out this name and all below it
  narrow: Bool,        // read RIGHT's zones by their 32-bit sections alone, as an old reader does
} where span.is_in_order(from, to), "--from is after --to"

CompareTree is cli.Cli {
  from as "--from YEAR",
  to as "--to YEAR",
  only as "--only NAME",
  except as "--except NAME",
  narrow as "--32-bit"
}

fn load_zone(source: Tree, name: Str) -> tzif.File {
  decode(source.read(name), source.full_name(name))
}

fn compare_trees(left: cli.File, right: cli.File, options: CompareTree) -> u8 {
  choice = Choice { only: options.only, except: options.except }
  trees = [Tree.open(left.path()), Tree.open(right.path())]
  in_left = trees[0].inventory(choice).zones
  in_right = trees[1].inventory(choice).zones
  chosen = in_left.union(in_right)
  tree.check_choice(choice, trees, chosen)

  years = Span.of_years(options.from, options.to)
  var mismatches = List<(Text, Mismatch)>()
  for name in names.sorted(chosen) {
    a: Zone? = if in_left.has(name) { load_zone(trees[0], name).contents().zone } else { none }
    b: Zone? = if in_right.has(name) {
      chosen_contents(load_zone(trees[1], name), options.narrow).zone
    } else {
      none
    }

    if Mismatch.between(a, b, years) is some(mismatch) { mismatches.push((name, mismatch)) }
  }

  // Nothing is printed until every zone is known to be valid.
  io.with_stdout(
    add => for (name, mismatch) in mismatches { add(system.raw_name_bytes("{name}: {mismatch}\n")) }
  )

  if mismatches.is_empty() { exit_success } else { exit_no_match }
}
