// These tests run the real main on a simulated machine.
import server/scenarios { CommandResult, run_command, write_file }
import ./samples { new_york_bytes }

fn with_tool(scene: fn()) {
  scenarios.run(main, autostart: false, () => {
    write_file("ny", new_york_bytes)
    scene()
  })
}

fn trouble(message: Str) -> CommandResult {
  CommandResult { exit_code: 2, stderr: "tztrim: {message}\n" }
}

test "inspect lists a file" with scenarios {
  with_tool(() => {
    output = run_command("inspect ny").stdout
    expect output.lines()[..6].join("\n") == """
      # TZif version 2
      # 32-bit section: 1,292 bytes, 236 transitions, 6 types, 0 leap records
      # 64-bit section: 2,236 bytes, 236 transitions, 6 types, 0 leap records
      initial -04:56:02 LMT
      1883-11-18T17:00:00Z -05:00 EST
      1918-03-31T07:00:00Z -04:00 EDT dst
      """
    expect output.ends_with("2037-11-01T06:00:00Z -05:00 EST\nrule EST5EDT,M3.2.0,M11.1.0\n")

    narrow = run_command("inspect ny --32-bit").stdout
    expect narrow.contains("LMT\n1901-12-13T20:45:52Z -05:00 EST\n")
    expect not narrow.contains("rule")
  })
}

test "a missing or invalid file is reported" with scenarios {
  with_tool(() => {
    write_file("text", "hello")
    expect run_command("inspect x") == trouble("\"x\": no such file or folder")
    expect run_command("inspect text") == trouble("\"text\": invalid file: expected a TZif header")
  })
}
