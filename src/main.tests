// These tests run the real main on a simulated machine.
import server/scenarios { CommandResult, run_command, start_command }

const title = "2 x 6 cans, 330ml, model 500\n"
const row = "\t3960000000000000\tfL\t3960 ml\t\t0-10=2 x 6 cans;12-17=330ml\n"

fn with_tool(scene: fn()) {
  scenarios.run(main, autostart: false, files: [("in", title)], scene)
}

test "titles come from a file or standard input" with scenarios {
  with_tool(() => {
    expected = CommandResult { stdout: "{rows.header}1{row}" }
    expect run_command("in") == expected
    expect run_command("-", input: title) == expected
    expect run_command("", input: "\u{feff}{title}") == expected
    expect run_command("--ids", input: "A7\t{title}").stdout == "{rows.header}A7{row}"
    expect run_command("", input: "") == CommandResult { stdout: rows.header }
  })
}

test "rows keep their order and numbers from one batch to the next" with scenarios {
  count = 400_000 / title.size
  var expected = "{rows.header}"
  for line in 1..=count { expected.add("{line}{row}") }
  with_tool(() => {
    expect run_command("", input: title.repeat(count)).stdout == expected
  })
}

test "input that can't be read, and output that's lost, have their own exit codes" with scenarios {
  with_tool(() => {
    expect run_command("x")
      == CommandResult { exit_code: 2, stderr: "pack-sizes: \"x\": no such file or folder\n" }

    expect run_command("in --wrong").exit_code == 2

    process = start_command("in")
    process.close_output()
    expect process.wait_for_exit(1m) == 3
  })
}
