// These tests run the real main on a simulated machine. They cover what every command shares, and
// commands/ has a file for each other subject.
import server/scenarios { CommandResult, run_command, start_command, write_file }
import ./commands/fixtures { march }

pub const example: [u8] = embed "../examples/conference.txt"

pub fn with_tool(scene: fn()) {
  scenarios.run(main, autostart: false, () => {
    write_file("in.txt", example)
    scene()
  })
}

test "each exit code" with scenarios {
  with_tool(() => {
    expect run_command("expand - {march}", input: "\nhello") == CommandResult {
      exit_code: 1,
      stderr: "confcal: standard input:2: expected a line like `key: value`\n",
    }

    expect run_command("expand x {march}")
      == CommandResult { exit_code: 2, stderr: "confcal: x: no such file or folder\n" }
    expect run_command("expand in.txt {march} -o in.txt")
      == CommandResult { exit_code: 2, stderr: "confcal: --out would overwrite the input\n" }
    expect run_command("expand in.txt --from 2027-03-02 --to 2027-03-01").exit_code == 2
    expect run_command("expand in.txt {march} -o nowhere/list").exit_code == 3
    expect run_command("--help").stdout.contains("usage")
  })
}

test "a reader that goes away ends the tool with 141" with scenarios {
  with_tool(() => {
    process = start_command("expand in.txt {march}")
    process.close_output()
    expect process.wait_for_exit(1m) == 141
  })
}

test "whatever fails, --out holds the old file or the new one" with scenarios {
  with_tool(() => {
    write_file("list", "old")
    scenarios.check_all_or_nothing("expand in.txt {march} -o list")
  })
}
