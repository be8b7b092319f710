// These tests run the real main on a simulated machine. test/trees.py has links and pipes.
import server/scenarios { CommandResult, main_host, run_command, write_file }

const cet_rule = "rule CET-1CEST,M3.5.0,M10.5.0/3"
const paris = "initial +00:00 WET\n@33554432 +01:00 CET\n{cet_rule}"
const berlin = "initial +02:00 CEST dst\n@67108864 +01:00 CET\n{cet_rule}"
const gmt = "initial +00:00 GMT\nrule GMT0"
const gmt_minus_1 = "initial +01:00 +01\nrule <+01>-1"

fn write_zone(path: Str, list: Str) { write_file(path, tzif.encode(listing.parse(list), :fat)) }

fn with_tree(scene: fn()) {
  scenarios.run(main, autostart: false, () => {
    write_zone("in/Europe/Paris", paris)
    write_zone("in/Europe/Berlin", berlin)
    write_zone("in/Etc/GMT", gmt)
    write_zone("in/Etc/GMT-1", gmt_minus_1)
    write_file("in/Etc/README", "Fixed offsets.\n")
    write_file("in/zone.tab", "FR\t+4852+00220\tEurope/Paris\n")
    scene()
  })
}

test "compare-tree lists the zones that are missing or disagree" with scenarios {
  with_tree(() => {
    last_summer = "2030-03-31T01:00Z +02:00 CEST dst\n2030-10-27T01:00Z +01:00 CET"
    write_zone("new/Europe/Paris", "initial +01:00 CET\n{last_summer}\nrule CET-1")
    write_zone("new/Europe/Berlin", paris)
    write_zone("new/Etc-1", gmt_minus_1)
    write_file("new/Etc/GMT", "not a zone\n")
    write_file("new/zone.tab", "new\n")
    compared = run_command("compare-tree in new --from 2030 --to 2040")
    expect compared.exit_code == 1 and compared.stderr == ""
    expect compared.stdout.lines() == [
      "Etc-1: only in right",
      "Etc/GMT: only in left",
      "Etc/GMT-1: only in left",
      "Europe/Paris: 2031-03-30T01:00:00Z to 2031-10-26T00:59:59Z: +02:00 CEST dst | +01:00 CET",
    ]
    expect run_command("compare-tree in new --from 2030 --to 2030 --only Europe")
      == CommandResult {}
    expect run_command("compare-tree in new --only Etc-1")
      == CommandResult { exit_code: 1, stdout: "Etc-1: only in right\n" }
  })
}

test "compare-tree --32-bit reads only RIGHT as an old reader does" with scenarios {
  with_tree(() => {
    write_file("slim/Etc/GMT", tzif.encode(listing.parse(gmt), :slim))
    expect run_command("compare-tree slim in --only Etc/GMT --32-bit") == CommandResult {}
    expect run_command("compare-tree in slim --only Etc/GMT --32-bit").stdout
      == "Etc/GMT: beginning to forever: +00:00 GMT | +00:00 \"\"\n"
  })
}

test "compare-tree refuses a bad tree, choice or zone, and prints nothing" with scenarios {
  with_tree(() => {
    write_file("new/Zulu", "TZif")
    trees = each("in new", "new in")
    expect run_command("compare-tree {trees}")
      == trouble("\"new/Zulu\": invalid file: the file is cut short")
    expect run_command("compare-tree {trees} --except Zulu").exit_code == 1
    expect run_command("compare-tree {trees} --only Etc --only zone.tab")
      == trouble("--only \"zone.tab\" covers no zone")
    expect run_command("compare-tree in new --only Etc --except Etc")
      == trouble("no zone is chosen in \"in\" or \"new\"")
    expect run_command("compare-tree in x") == trouble("\"x\": no such file or folder")
    expect run_command("compare-tree in/Etc/GMT in") == trouble("\"in/Etc/GMT\": it isn't a folder")
  })
}

test "an --only may cover just zones that are excepted, but has to cover one" with scenarios {
  with_tree(() => {
    command = "compare-tree in in --only Etc --except Europe"
    expect run_command("{command} --only Europe/Paris") == CommandResult {}
    expect run_command("{command} --only Europe/Pari")
      == trouble("--only \"Europe/Pari\" covers no zone")
  })
}

test "what can't be read only fails a run if it's chosen" with scenarios {
  with_tree(() => {
    name = each("Europe", "Europe/Paris", "zone.tab")
    main_host().edit_disk(disk => { disk.denied = ["in/{name}"] })
    expect run_command("compare-tree in in") == trouble("\"in/{name}\": access is denied")
    for choice in ["--except {name}", "--only Etc", "--only Etc --only {name} --except {name}"] {
      expect run_command("compare-tree in in {choice}") == CommandResult {}
    }
  })
}
