// These tests run the real main on a simulated machine.
import server/scenarios {
  CommandResult, check_all_or_nothing, check_concurrent, main_host, read_file, read_file_bytes,
  run_command, write_file,
}
import system { FakeDisk }
import ./calendar { Date }
import ./odd_samples { Landmark, OddSample }
import ./samples { encoded, new_york_bytes }

fn with_tool(scene: fn()) {
  scenarios.run(main, autostart: false, () => {
    write_file("ny", new_york_bytes)
    scene()
  })
}

fn trouble(message: Str) -> CommandResult {
  CommandResult { exit_code: 2, stderr: "tztrim: {message}\n" }
}

test "inspect lists a file" with scenarios {
  with_tool(() => {
    output = run_command("inspect ny").stdout
    expect output.lines()[..6].join("\n") == """
      # TZif version 2
      # 32-bit section: 1,292 bytes, 236 transitions, 6 types, 0 leap records
      # 64-bit section: 2,236 bytes, 236 transitions, 6 types, 0 leap records
      initial -04:56:02 LMT
      1883-11-18T17:00:00Z -05:00 EST
      1918-03-31T07:00:00Z -04:00 EDT dst
      """
    expect output.ends_with("2037-11-01T06:00:00Z -05:00 EST\nrule EST5EDT,M3.2.0,M11.1.0\n")

    narrow = run_command("inspect ny --32-bit").stdout
    expect narrow.contains("LMT\n1901-12-13T20:45:52Z -05:00 EST\n")
    expect not narrow.contains("rule")
  })
}

test "a missing or invalid file is reported" with scenarios {
  with_tool(() => {
    write_file("text", "hello")
    expect run_command("inspect x") == trouble("\"x\": no such file or folder")
    expect run_command("inspect text") == trouble("\"text\": invalid file: expected a TZif header")
  })
}

const small_list = """
  initial -05:00 EST
  2020-03-08T07:00:00Z -04:00 EDT dst
  2020-11-01T06:00:00Z -05:00 EST
  rule EST5EDT,M3.2.0,M11.1.0
  """

// Returns what inspect prints, without its comments.
fn inspected(arguments: Str) -> Text {
  run_command("inspect {arguments}").stdout
    .lines()
    .filter(line => not line.starts_with("#"))
    .join("\n")
}

test "build writes what the list says" with scenarios {
  with_tool(() => {
    write_file("list", small_list)
    expect run_command("build list -o slim") == CommandResult {}
    expect inspected("slim") == small_list
    expect inspected("slim --32-bit") == "initial +00:00 \"\""
    expect run_command("build - -o fat --fat", input: small_list) == CommandResult {}
    expect inspected("fat") == small_list
    expect inspected("fat --32-bit").ends_with("2037-11-01T06:00:00Z -05:00 EST")
  })
}

test "a build that fails changes no file" with scenarios {
  with_tool(() => {
    write_file("list", small_list)
    expect run_command("build list -o ./list")
      == trouble("\"./list\": the output would replace the input")
    expect run_command("build - -o list", input: "initial +00:00 A\n@9 +01:00 B\n@8 +00:00 A")
      == trouble(
        "\"-\": transitions are out of order: 1970-01-01T00:00:08Z follows 1970-01-01T00:00:09Z"
      )
    expect read_file("list") == small_list
  })
}

test "whatever fails, the output is the old file or the new one" with scenarios {
  with_tool(() => check_all_or_nothing("build - -o ny", input: small_list))
}

test "a run whose last sync fails leaves the old output, or none" with scenarios {
  with_tool(() => {
    before: Text? = each("old", none)
    if before is some(text) { write_file("out", text) }
    command = each("trim ny --from 2027", "build -")

    // A run's last change is that sync, so a rehearsal shows how many come before it.
    if before is some(text) { write_file("rehearsal", text) }
    start = main_host().edit_disk(disk => disk.changes_tried)
    expect run_command("{command} -o rehearsal", input: small_list) == CommandResult {}
    main_host().edit_disk(disk => { disk.failing_changes = [disk.changes_tried - start - 1] })

    expect run_command("{command} -o out", input: small_list)
      == trouble("\"out\": the system reported an error")
    expect read_file_bytes("out") == before.map(text => copy text.bytes)
  })
}

table Saving | arguments: Str {
  build_over | "build - -o old"
  build_new  | "build - -o new"
  trim_over  | "trim in/EST -o old"
  trim_new   | "trim in/EST -o new"
  tree       | "trim-tree in -o new"
}

type DiskFault = one_call | two_calls | every_call | every_sync

fn DiskFault.start(self, edit disk: FakeDisk, passed: Int) {
  match self {
    :one_call => disk.failing_calls = [passed]
    :two_calls => disk.failing_calls = [passed, 0]
    :every_call => disk.failing_calls = [passed] + List.filled(999, 0)
    :every_sync => disk.syncs_before_failure = passed
  }
}

test "however the disk fails, a failed run leaves the files as they were, or says so"
    with scenarios {
  set_time_limit(120s)
  (saving, fault) = (each(Saving.all), each(DiskFault.all))
  most = if fault is :every_sync { 8 } else if saving is :tree { 120 } else { 50 }
  passed = each(0..=most)
  scenarios.run(main, autostart: false, () => {
    write_file("old", "old")
    write_file("in/EST", encoded(listing.parse(small_list), :slim))
    before = main_host().edit_disk(disk => copy disk.files)
    main_host().edit_disk(disk => fault.start(edit disk, passed))
    ran = run_command(saving.arguments, input: small_list)
    if ran.exit_code == 0 { return }

    expect ran.exit_code == 2 and passed < most
    var after = main_host().edit_disk(disk => copy disk.files)
    after.retain((path, _) => path[0].is_letter())  // Others are hidden, or have lost their names.
    if after != before {
      expect ran.stderr.contains("written") and fault is not :one_call
    } else {
      expect not ran.stderr.contains("was written")
    }

    has_hidden_tree = main_host().edit_disk(disk => disk.is_folder(".partial-tree-of-new"))
    expect not has_hidden_tree or ran.stderr.contains("hidden folder")
  })
}

table Concurrent | arguments: Str {
  inspect        | "inspect ny"
  trim           | "trim ny --from 2019 -o small"
  build          | "build list -o ny"
  build_fat      | "build list -o ny --fat"
}

test "two commands at once act as if one ran after the other" (
  first: Concurrent,
  second: Concurrent,
) with scenarios {
  with_tool(() => {
    write_file("list", small_list)
    check_concurrent(first.arguments, second.arguments)
  })
}

test "times convert in both directions" with scenarios {
  with_tool(() => {
    expect run_command("to-local ny 2024-03-10T07:00:00Z")
      == CommandResult { stdout: "2024-03-10T03:00:00-04:00 EDT dst\n" }
    expect run_command("to-utc ny 2024-11-03T01:30") == CommandResult {
      stdout: "2024-11-03T05:30:00Z -04:00 EDT dst\n2024-11-03T06:30:00Z -05:00 EST\n",
    }

    expect run_command("to-utc ny 2024-03-10T02:30")
      == CommandResult { exit_code: 1, stderr: "tztrim: the clocks skip 2024-03-10T02:30\n" }
    expect run_command("to-local ny 2024-03-10T07:00") == trouble(BadArgument.instant.message)
    expect run_command("to-utc ny 2024-03-10T07:00Z") == trouble(BadArgument.local_time.message)
  })
}

test "compare lists where two files disagree" with scenarios {
  with_tool(() => {
    expect run_command("build - -o small", input: small_list) == CommandResult {}
    summer = "2019-03-10T07:00:00Z to 2019-11-03T05:59:59Z: -04:00 EDT dst | -05:00 EST\n"
    expect run_command("compare ny small --from 2019")
      == CommandResult { exit_code: 1, stdout: summer }
    expect run_command("compare ny small --from 2020") == CommandResult {}
    expect run_command("compare ny small --from 1884 --to 1917") == CommandResult {}
    expect run_command("compare ny small --limit 1").stdout.lines() == [
      "beginning to 1883-11-18T16:59:59Z: -04:56:02 LMT | -05:00 EST",
      "and more from 1918-03-31T07:00:00Z on: use --from or --limit to see them",
    ]
    expect run_command("compare ny small --from 2021 --to 2020").stderr
      .contains("--from is after --to")
    expect run_command("compare ny small --limit 0").exit_code == 2
  })
}

test "trim writes a small file that agrees within its span" with scenarios {
  with_tool(() => {
    expect run_command("trim ny --from 2020 --to 2040 -o small") == CommandResult {}
    expect read_file_bytes("small")?.size == 138
    expect run_command("compare ny small --from 2020 --to 2040") == CommandResult {}
    expect run_command("compare ny small").exit_code == 1
    expect run_command("trim ny -o whole") == CommandResult {}
    expect run_command("compare ny whole") == CommandResult {}
    expect run_command("trim ny -o ny") == trouble("\"ny\": the output would replace the input")
    expect run_command("trim ny --from 2 --to 1 -o x").stderr.contains("--from is after --to")
  })
}

// A version 1 file that has CET, and CEST for the summer of 2030.
fn version_1_bytes() -> List<u8> {
  var bytes = concat(["TZif", [u8(0); 16]])
  for count in [u32(0), 0, 0, 2, 2, 9] { bytes.put_be32(count) }
  for time in [u32(1_901_149_200), 1_919_293_200] { bytes.put_be32(time) }
  bytes.extend([1, 0])
  bytes.extend([0, 0, 0x0E, 0x10, 0, 0])
  bytes.extend([0, 0, 0x1C, 0x20, 1, 4])
  bytes.extend("CET\0CEST\0")
  bytes
}

test "a trimmed version 1 file keeps its 32-bit section, until it's trimmed again" with scenarios {
  with_tool(() => {
    write_file("old", version_1_bytes())
    expect run_command("trim old --from 2030 --to 2030 -o small") == CommandResult {}
    expect inspected("small --32-bit") == """
      initial +01:00 CET
      1901-12-13T20:45:52Z +01:00 CET
      2030-03-31T01:00:00Z +02:00 CEST dst
      2030-10-27T01:00:00Z +01:00 CET
      """
    expect run_command("compare --32-bit old small --from 2030 --to 2030") == CommandResult {}
    expect run_command("trim old --from 2030 --to 2030 -o fat --fat") == CommandResult {}
    expect read_file_bytes("small") == read_file_bytes("fat")

    expect run_command("trim small -o again") == CommandResult {}
    expect inspected("again --32-bit") == "initial +00:00 \"\""
  })
}

// Returns a version 1 file, with as much of the contents as 32-bit times can say.
fn as_version_1(contents: Contents) -> List<u8> {
  var bytes = encoded(contents, :fat)
  bytes.truncate(tzif.decode(bytes).narrow.size)
  bytes[4] = 0
  bytes
}

test "an old reader gets the same answers from any version 1 file once it's trimmed" (
  sample: OddSample,
  from: Landmark?,
  to: Landmark?,
) with scenarios {
  var first = from.map(landmark => year_of(landmark)), last = to.map(landmark => year_of(landmark))
  if not span.is_in_order(first, last) { swap(edit first, edit last) }
  var arguments = "trim old -o small"
  if first is some(year) { arguments.add(" --from={year}") }
  if last is some(year) { arguments.add(" --to={year}") }
  years = Span.of_years(first, last)
  bytes = as_version_1(sample.contents())
  original = tzif.decode(bytes).contents().zone
  with_tool(() => {
    write_file("old", bytes)
    expect run_command(arguments) == CommandResult {}
    kept = tzif.decode(read_file_bytes("small") else []).narrow.contents.zone
    for instant in sample.probes() {
      if years.has(instant) and i32.of(sample.file_time(instant)) is not none {
        expect kept.type_at(instant) == original.type_at(instant)
      }
    }
  })
}

fn year_of(landmark: Landmark) -> WholeYear {
  Date.from_day_number(landmark.at.floor_div(86_400)).year
}

test "compare --32-bit reads RIGHT as an old reader does, and LEFT as usual" with scenarios {
  with_tool(() => {
    list = "initial +01:00 CET\n2020-01-01T00:00:00Z +01:00 CET\nrule CET-1CEST,M3.5.0,M10.5.0/3\n"
    expect run_command("build - --fat -o fat", input: list) == CommandResult {}
    expect run_command("compare --32-bit fat fat --to 2037") == CommandResult {}
    summer = "2038-03-28T01:00:00Z to 2038-10-31T00:59:59Z: +02:00 CEST dst | +01:00 CET\n"
    expect run_command("compare --32-bit fat fat --from 2027 --to 2038")
      == CommandResult { exit_code: 1, stdout: summer }
    expect run_command("compare --32-bit fat fat --limit 1").stdout
      == "{summer}and more from 2039-03-27T01:00:00Z on: use --from or --limit to see them\n"

    expect run_command("trim fat --from 2027 --to 2030 -o slim") == CommandResult {}
    expect run_command("compare --32-bit slim fat --from 2027 --to 2030") == CommandResult {}
    emptied = run_command("compare --32-bit fat slim --from 2027 --to 2027")
    expect emptied.exit_code == 1
    expect emptied.stdout.lines() == [
      `2027-01-01T00:00:00Z to 2027-03-28T00:59:59Z: +01:00 CET | +00:00 ""`,
      `2027-03-28T01:00:00Z to 2027-10-31T00:59:59Z: +02:00 CEST dst | +00:00 ""`,
      `2027-10-31T01:00:00Z to 2027-12-31T23:59:59Z: +01:00 CET | +00:00 ""`,
    ]

    expect run_command("compare --32-bit ny ny --to 2037").stdout
      == "1883-11-18T17:00:00Z to 1901-12-13T20:45:51Z: -05:00 EST | -04:56:02 LMT\n"
  })
}

test "compare --32-bit refuses a file that's only damaged in its 64-bit section" with scenarios {
  with_tool(() => {
    write_file("cut", new_york_bytes[..2000])
    for files in ["ny cut", "cut ny"] {
      expect run_command("compare --32-bit {files}")
        == trouble("\"cut\": invalid file: the file is cut short")
    }
  })
}

fn warned(because: Str) -> CommandResult {
  start = "tztrim: warning: other readers may misread the rule"
  CommandResult { stderr: "{start}, since {because}: list the transitions that matter\n" }
}

test "build warns of a rule that others misread, and no other command does" with scenarios {
  with_tool(() => {
    only_rule = "initial -05:00 EST\nrule EST5EDT,M3.2.0,M11.1.0\n"
    expect run_command("build - -o rule", input: only_rule) == warned("it applies before 1970")

    odd_day = "initial -05:00 EST\n2020-01-01T00:00:00Z -05:00 EST\nrule EST5EDT,J59,J300\n"
    expect run_command("build - -o day", input: odd_day) == warned("its dates are unusual")
    expect read_file_bytes("day") == encoded(listing.parse(odd_day), :slim)
    expect run_command("trim day -o small") == CommandResult {}

    failed = run_command("build - -o missing/day", input: odd_day)
    expect failed.exit_code == 2 and not failed.stderr.contains("warning")
  })
}

test "build warns of a join that others misread, and writes just what's listed" with scenarios {
  with_tool(() => {
    list = each(
      "initial +10:00 AEST\n2030-10-05T16:00:00Z +11:00 AEDT dst\nrule AEST-10AEDT,M9.1.0,M4.1.0/3",
      "initial +01:00 CET\n2027-10-31T01:00:00Z +02:00 EET\nrule EET-2EEST,M3.5.0/3,M10.5.0/4",
    )

    expect run_command("build - -o late", input: list)
      == warned("it doesn't join smoothly onto the last transition")
    expect read_file_bytes("late") == encoded(listing.parse(list), :slim)
    expect inspected("late") == list
  })
}

test "a fat file that ends in summer is built and trimmed without a word" with scenarios {
  with_tool(() => {
    list = """
      initial +10:00 AEST
      1999-10-30T16:00Z +11:00 AEDT dst
      2000-03-25T16:00Z +10:00 AEST
      2000-08-26T16:00Z +11:00 AEDT dst
      2001-03-24T16:00Z +10:00 AEST
      rule AEST-10
      """
    expect run_command("build - -o south", input: list) == CommandResult {}
    expect run_command("trim south --from 2000 --to 2000 --fat -o small") == CommandResult {}
    expect run_command("compare --32-bit south small --from 2000 --to 2000") == CommandResult {}
    expect run_command("compare --32-bit small small") == CommandResult {}
  })
}

test "build warns of a file that Python can't load, and writes just what's listed" with scenarios {
  with_tool(() => {
    rule =
      each("EST5EDT,M3.2.0/2:0,M11.1.0", "EST5:0", "EST5EDT,M3.02.0,M11.1.0", "EST5EDT,J0060,J300")
    start = "tztrim: warning: other readers may fail to load the file, since"
    for (list, because) in [
      (
        "initial -05:00 EST\n2020-01-01T00:00:00Z -05:00 EST\nrule {rule}",
        "a number in its rule has too many or too few digits",
      ),
      ("initial +01:00 M%C9Z", "an abbreviation isn't UTF-8"),
    ] {
      expect run_command("build - -o odd", input: list)
        == CommandResult { stderr: "{start} {because}\n" }
      expect read_file_bytes("odd") == encoded(listing.parse(list), :slim)
    }
  })
}

test "a zone that moves east is built, trimmed, converted and compared" with scenarios {
  with_tool(() => {
    lines = [
      "# This zone moves east.",
      "initial +01:00 CET",
      "",
      "2027-10-31T02:00+01:00 +02:00 EET # by the old clocks",
      "rule EET-2EEST,M3.5.0/3,M10.5.0/4",
    ]

    write_file("list", "{lines.join("\r\n")}\r\n")
    expect run_command("build list -o join")
      == warned("it doesn't join smoothly onto the last transition")
    expect run_command("trim join --from 2027 -o small") == CommandResult {}
    expect run_command("inspect small").stdout.lines() == [
      "# TZif version 2",
      "# 32-bit section: 51 bytes, 0 transitions, 1 type, 0 leap records",
      "# 64-bit section: 93 bytes, 2 transitions, 3 types, 0 leap records",
      "initial +01:00 CET",
      "2027-10-31T01:00:00Z +02:00 EET",
      "2028-03-26T01:00:00Z +03:00 EEST dst",
      "rule EET-2EEST,M3.5.0/3,M10.5.0/4",
    ]

    expect run_command("to-utc small 2028-10-29T03:30") == CommandResult {
      stdout: "2028-10-29T00:30:00Z +03:00 EEST dst\n2028-10-29T01:30:00Z +02:00 EET\n",
    }

    expect run_command("to-utc small 2027-10-31T02:30")
      == CommandResult { exit_code: 1, stderr: "tztrim: the clocks skip 2027-10-31T02:30\n" }
    expect run_command("to-local small 2029-03-25T02:00+01:00")
      == CommandResult { stdout: "2029-03-25T04:00:00+03:00 EEST dst\n" }

    compared = run_command("compare --32-bit join small --from 2028 --limit 1")
    expect compared.exit_code == 1
    expect compared.stdout.lines() == [
      `2028-01-01T00:00:00Z to 2028-03-26T00:59:59Z: +02:00 EET | +00:00 ""`,
      "and more from 2028-03-26T01:00:00Z on: use --from or --limit to see them",
    ]
  })
}

test "one instant that's spelled in two ways is out of order" with scenarios {
  with_tool(() => {
    list =
      "initial +01:00 CET\n2027-03-28T01:00Z +02:00 CEST dst\n2027-03-28T03:00+02:00 +01:00 CET\n"
    expect run_command("build - -o tied", input: list) == trouble(
      "\"-\": transitions are out of order: 2027-03-28T01:00:00Z follows 2027-03-28T01:00:00Z"
    )
  })
}
