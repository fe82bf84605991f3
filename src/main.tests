// These tests run the real main on a simulated machine.
import server/scenarios { CommandResult, run_command }

fn with_tool(scene: fn()) {
  scenarios.run(main, autostart: false, files: [("survey.csv", "x,y,depth\n0,0,5\n")], scene)
}

test "reads a file or standard input" with scenarios {
  with_tool(() => {
    expected = CommandResult { stderr: "soundings: 1 read\n" }
    expect run_command("survey.csv") == expected
    expect run_command("", input: "0 0 5") == expected
    expect run_command("-", input: "\u{feff}x,y,depth\r\n0,0,5\r\n") == expected
  })
}

test "a bad line or a missing file stops the run" with scenarios {
  with_tool(() => {
    expect run_command("", input: "0,0,5\n1,1,4.5\n") == CommandResult {
      exit_code: 1,
      stderr: "soundings: line 2: expected x, y and depth, as whole numbers of at most 18 digits\n",
    }

    expect run_command("x")
      == CommandResult { exit_code: 2, stderr: "soundings: \"x\": no such file or folder\n" }
  })
}
