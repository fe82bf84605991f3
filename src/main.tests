// Runs the real main on a simulated machine, and tests its options. The tests of the other rules
// are in command/, which has a file for each.
import server/scenarios { CommandResult, run_command, start_command }

pub const header = "kind,line,x,y,depth,printed,near,spacing,reason"
pub const upside_down = "soundings: most depths are negative, but depth is positive down"

pub fn with_tool(scene: fn()) {
  scenarios.run(main, autostart: false, files: [("survey.csv", "x,y,depth\n0,0,5\n")], scene)
}

// Runs the command once, with `survey` on its standard input.
pub fn run_tool(arguments: Str, survey: Str = "") -> CommandResult {
  var result = CommandResult {}
  with_tool(() => { result = run_command(arguments, input: survey) })
  result
}

// A run that succeeds, as a terminal would show it below the table's header.
pub fn charted(lines: Str) -> CommandResult {
  var result = CommandResult { stdout: "{header}\n" }
  for line in lines.lines() {
    edit stream = if line.starts_with("soundings: ") { result.stderr } else { result.stdout }
    stream.add("{line}\n")
  }

  result
}

pub fn refused(exit_code: Int, message: Str) -> CommandResult {
  CommandResult { exit_code, stderr: "soundings: {message}\n" }
}

pub fn cut_off_at(line: Int) -> CommandResult {
  refused(1, "line {line}: no line ending, so the survey may be cut off")
}

pub fn unreadable_at(line: Int) -> CommandResult {
  refused(1, "line {line}: expected x, y and depth, as whole numbers of at most 18 digits")
}

test "wrong options are refused" with scenarios {
  (arguments, complaint) = each(
    ("", "--spacing"),
    ("-s 0", "--spacing"),
    ("-s 5 -r 0", "--round"),
    ("-s 5 -s 6", "--spacing"),
    ("-s 5 --lean=1", "--lean"),
    ("-s 5 -k 0", "--keep"),
    ("-s 5 -k -2", "--keep"),
    ("-s 5 -k 2.5", "--keep"),
    ("-s 5 -k", "-k"),
    ("-s 5 -b 10", "DEPTH:DISTANCE"),
    ("-s 5 -b 10:0", "DEPTH:DISTANCE"),
    ("-s 5 -b 10:6 -b 10:7", "two bands start at the same depth"),
  )
  result = run_tool("survey.csv {arguments}")
  expect result.exit_code == 2 and result.stdout == ""
  expect result.stderr.lines()[0].contains(complaint)
}

test "the help says which way depths are rounded" with scenarios {
  expect run_tool("--help").stdout.contains("toward shallower water")
}

test "the help describes --keep" with scenarios {
  expect run_tool("--help").stdout.contains("-k, --keep LINE")
}

test "a reader that goes away ends the tool with 141" with scenarios {
  with_tool(() => {
    process = start_command("-s 5 survey.csv")
    process.close_output()
    expect process.wait_for_exit(1m) == 141
  })
}
