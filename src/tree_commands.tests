// These tests run the real main on a simulated machine. test/trees.py has links and pipes.
import server/scenarios {
  CommandResult, check_all_or_nothing, check_concurrent, main_host, read_file_bytes, run_command,
  write_file,
}
import ./samples { encoded }

const cet_rule = "rule CET-1CEST,M3.5.0,M10.5.0/3"
const paris = "initial +00:00 WET\n@33554432 +01:00 CET\n{cet_rule}"
const berlin = "initial +02:00 CEST dst\n@67108864 +01:00 CET\n{cet_rule}"
const gmt = "initial +00:00 GMT\nrule GMT0"
const gmt_minus_1 = "initial +01:00 +01\nrule <+01>-1"

fn write_zone(path: Str, list: Str) { write_file(path, encoded(listing.parse(list), :fat)) }

fn with_tree(scene: fn()) {
  scenarios.run(main, autostart: false, () => {
    write_zone("in/Europe/Paris", paris)
    write_zone("in/Europe/Berlin", berlin)
    write_zone("in/Etc/GMT", gmt)
    write_zone("in/Etc/GMT-1", gmt_minus_1)
    write_file("in/Etc/README", "Fixed offsets.\n")
    write_file("in/zone.tab", "FR\t+4852+00220\tEurope/Paris\n")
    scene()
  })
}

test "compare-tree lists the zones that are missing or disagree" with scenarios {
  with_tree(() => {
    last_summer = "2030-03-31T01:00Z +02:00 CEST dst\n2030-10-27T01:00Z +01:00 CET"
    write_zone("new/Europe/Paris", "initial +01:00 CET\n{last_summer}\nrule CET-1")
    write_zone("new/Europe/Berlin", paris)
    write_zone("new/Etc-1", gmt_minus_1)
    write_file("new/Etc/GMT", "not a zone\n")
    write_file("new/zone.tab", "new\n")
    compared = run_command("compare-tree in new --from 2030 --to 2040")
    expect compared.exit_code == 1 and compared.stderr == ""
    expect compared.stdout.lines() == [
      "Etc-1: only in right",
      "Etc/GMT: only in left",
      "Etc/GMT-1: only in left",
      "Europe/Paris: 2031-03-30T01:00:00Z to 2031-10-26T00:59:59Z: +02:00 CEST dst | +01:00 CET",
    ]
    expect run_command("compare-tree in new --from 2030 --to 2030 --only Europe")
      == CommandResult {}
    expect run_command("compare-tree in new --only Etc-1")
      == CommandResult { exit_code: 1, stdout: "Etc-1: only in right\n" }
  })
}

test "compare-tree --32-bit reads only RIGHT as an old reader does" with scenarios {
  with_tree(() => {
    write_file("slim/Etc/GMT", encoded(listing.parse(gmt), :slim))
    expect run_command("compare-tree slim in --only Etc/GMT --32-bit") == CommandResult {}
    expect run_command("compare-tree in slim --only Etc/GMT --32-bit").stdout
      == "Etc/GMT: beginning to forever: +00:00 GMT | +00:00 \"\"\n"
  })
}

test "compare-tree refuses a bad tree, choice or zone, and prints nothing" with scenarios {
  with_tree(() => {
    write_file("new/Zulu", "TZif")
    trees = each("in new", "new in")
    expect run_command("compare-tree {trees}")
      == trouble("\"new/Zulu\": invalid file: the file is cut short")
    expect run_command("compare-tree {trees} --except Zulu").exit_code == 1
    expect run_command("compare-tree {trees} --only Etc --only zone.tab")
      == trouble("--only \"zone.tab\" covers no zone")
    expect run_command("compare-tree in new --only Etc --except Etc")
      == trouble("no zone is chosen in \"in\" or \"new\"")
    expect run_command("compare-tree in x") == trouble("\"x\": no such file or folder")
    expect run_command("compare-tree in/Etc/GMT in") == trouble("\"in/Etc/GMT\": it isn't a folder")
  })
}

test "an --only may cover just zones that are excepted, but has to cover one" with scenarios {
  with_tree(() => {
    command = "compare-tree in in --only Etc --except Europe"
    expect run_command("{command} --only Europe/Paris") == CommandResult {}
    expect run_command("{command} --only Europe/Pari")
      == trouble("--only \"Europe/Pari\" covers no zone")
  })
}

test "what can't be read only fails a run if it's chosen" with scenarios {
  with_tree(() => {
    name = each("Europe", "Europe/Paris", "zone.tab")
    main_host().edit_disk(disk => { disk.denied = ["in/{name}"] })
    expect run_command("compare-tree in in") == trouble("\"in/{name}\": access is denied")
    for choice in ["--except {name}", "--only Etc", "--only Etc --only {name} --except {name}"] {
      expect run_command("compare-tree in in {choice}") == CommandResult {}
    }
  })
}

// Lists the working folder, apart from the data folder that every scenario has.
fn top_names() -> List<Text> {
  main_host().edit_disk(disk => {
    paths = disk.files.keys() + disk.folders.keys()
    names.sorted(Set.of(paths.filter(path => path != "data" and not path.contains("/"))))
  })
}

test "trim-tree trims the chosen zones, and reports what it skipped" with scenarios {
  with_tree(() => {
    command = "trim-tree in --from 2027 --to 2040"
    expect run_command("{command} -o out") == CommandResult {
      stdout: "skipped Etc/README\nskipped zone.tab\nzones 4, files 3, bytes 367\n",
    }

    expect run_command("compare-tree in out --from 2027 --to 2040") == CommandResult {}
    expect run_command("{command} --only Europe/ --only Etc/GMT --except Europe/Berlin -o few")
      == CommandResult { stdout: "zones 2, files 2, bytes 253\n" }
    expect run_command("compare-tree out few").stdout
      == "Etc/GMT-1: only in left\nEurope/Berlin: only in left\n"
    expect top_names() == ["few", "in", "out"]
  })
}

test "trim-tree writes the bytes that trim does" with scenarios {
  with_tree(() => {
    write_file("in/old", version_1_bytes())
    options = each("", "--fat", "--from 2030", "--to 2030")

    // The fake disk only shows a file under one of its names, so this leaves out Berlin's twin.
    expect run_command("trim-tree in -o out --except Europe/Paris {options}").exit_code == 0
    for name in ["old", "Europe/Berlin", "Etc/GMT"] {
      expect run_command("trim in/{name} -o one {options}") == CommandResult {}
      expect read_file_bytes("out/{name}") == read_file_bytes("one")
    }
  })
}

const summer_2030 = "2030-03-31T01:00:00Z +02:00 CEST dst\n2030-10-27T01:00:00Z +01:00 CET"

fn with_alike_zones(scene: fn()) {
  scenarios.run(main, autostart: false, () => {
    write_zone("in/Europe/Paris", paris)
    write_zone("in/Europe/Berlin", "initial +03:00 CEMT dst\n@67108864 +01:00 CET\n{cet_rule}")
    write_zone("in/Europe/Rome", "initial +01:00 CET\n{summer_2030}\nrule CET-1")
    write_zone("in/Africa/Algiers", "initial +00:00 WET\n@33554432 +01:00 CET\nrule CET-1")
    write_zone("in/Africa/Lagos", "initial +00:00 WET\n@33554432 +01:00 WAT\nrule WAT-1")
    write_file("in/zone.tab", "FR\t+4852+00220\tEurope/Paris\n")
    scene()
  })
}

fn reported(summary: Str) -> CommandResult {
  CommandResult { stdout: "skipped zone.tab\n{summary}\n" }
}

test "--merge stores zones that are alike as one file" with scenarios {
  with_alike_zones(() => {
    command = "trim-tree in --from 2027 --to 2040"
    expect run_command("{command} -o plain") == reported("zones 5, files 5, bytes 649")
    expect run_command("{command} --merge -o out") == reported("zones 5, files 4, bytes 507")
    expect run_command("compare-tree in out --from 2027 --to 2040") == CommandResult {}

    // This is Berlin's file, which is as small as Paris's and sorts first.
    expect inspected("out/Europe/Paris")
      == "initial +01:00 CET\n2026-12-31T21:00:00Z +01:00 CET\n{cet_rule}"
  })
}

test "--merge shares the smallest file of the zones that are chosen" with scenarios {
  with_alike_zones(() => {
    command = "trim-tree in --from 2030 --to 2030 --merge"
    expect run_command("{command} -o year") == reported("zones 5, files 3, bytes 365")
    expect inspected("year/Europe/Berlin") == "initial +01:00 CET\n{summer_2030}\nrule CET-1"
    expect run_command("{command} --except Europe/Rome -o few")
      == reported("zones 4, files 3, bytes 366")
    expect run_command("{command} --only Europe/Paris --only Europe/Berlin -o two").stdout
      == "zones 2, files 1, bytes 142\n"
  })
}

test "--merge works with --fat" with scenarios {
  with_alike_zones(() => {
    years = "--from 2031 --to 2035"
    expect run_command("trim-tree in {years} --merge --fat -o fat")
      == reported("zones 5, files 3, bytes 471")
    expect run_command("compare-tree in fat {years} --32-bit") == CommandResult {}
  })
}

test "a version 1 zone keeps its 32-bit section when others are merged" with scenarios {
  with_alike_zones(() => {
    write_file("in/old", version_1_bytes())
    years = "--from 2030 --to 2030"
    expect run_command("trim-tree in {years} --merge -o out").stdout.contains("zones 6, files 4,")
    expect run_command("compare --32-bit in/old out/old {years}") == CommandResult {}
  })
}

test "only trim-tree takes --merge" with scenarios {
  with_tree(() => {
    expect run_command("trim-tree --help").stdout.contains("--merge")
    refused = run_command("{each("trim ny -o out", "compare ny ny", "compare-tree in in")} --merge")
    expect refused.exit_code == 2 and refused.stderr.contains("--merge")
  })
}

test "a trim-tree that's refused leaves nothing" with scenarios {
  with_tree(() => {
    write_file("in/Europe/Rome", "TZif")
    trim_tree = each("trim-tree in", "trim-tree in --merge")
    expect run_command("{trim_tree} -o out")
      == trouble("\"in/Europe/Rome\": invalid file: the file is cut short")
    command = "{trim_tree} --except Europe/Rome --except right"
    expect run_command("{command} --only Etc --only Europe/Pari -o out")
      == trouble("--only \"Europe/Pari\" covers no zone")
    for taken in ["in", "in/zone.tab", "."] {
      expect run_command("{command} -o {taken}") == trouble("\"{taken}\": it already exists")
    }

    expect run_command("{command} -o no/out") == trouble("\"no/out\": no such file or folder")
    expect run_command("{command} -o in/Etc/../out")
      == trouble("\"in/Etc/../out\": the output would be inside the source")
    expect top_names() == ["in"]
    expect run_command("{command} -o out").exit_code == 0
  })
}

test "whichever change to the disk fails, the exit code says whether the tree is there"
    with scenarios {
  with_tree(() => {
    passed = each(0..40)
    main_host().edit_disk(disk => { disk.failing_changes = [disk.changes_tried + passed] })
    exit_code = run_command("trim-tree in --from 2027 -o out").exit_code
    if exit_code == 0 {
      expect run_command("compare-tree in out --from 2027") == CommandResult {}
    } else {
      expect exit_code == 2 and top_names() == ["in"]
    }
  })
}

test "a tree appears whole or not at all" with scenarios {
  set_time_limit(120s)
  with_tree(() => check_all_or_nothing("trim-tree in --from 2027 -o out"))
}

test "a merged tree appears whole or not at all" with scenarios {
  set_time_limit(120s)
  with_alike_zones(
    () => check_all_or_nothing("trim-tree in --from 2027 --only Europe --merge -o out")
  )
}

test "of two runs that make the same tree, only one succeeds" with scenarios {
  with_tree(
    () => check_concurrent(
      "trim-tree in --only Etc -o out",
      "trim-tree in --only Europe -o out",
      busy: ["busy"],
    )
  )
}
