// These tests run the real main on a simulated machine.
import server/scenarios { CommandResult, run_command, start_command, write_file }
import ./model
import ./samples {
  Sample, SmallDepth, SmallDistance, deep_lines, shoals, straight_track, survey_of, text_of,
}
import ./sounding { Sounding, max_number }

const header = "kind,line,x,y,depth,printed,near,spacing,reason"
const upside_down = "soundings: most depths are negative, but depth is positive down"

fn with_tool(scene: fn()) {
  scenarios.run(main, autostart: false, files: [("survey.csv", "x,y,depth\n0,0,5\n")], scene)
}

// Runs the command once, with `survey` on its standard input.
fn run_tool(arguments: Str, survey: Str = "") -> CommandResult {
  var result = CommandResult {}
  with_tool(() => { result = run_command(arguments, input: survey) })
  result
}

// A run that succeeds, as a terminal would show it below the table's header.
fn charted(lines: Str) -> CommandResult {
  var result = CommandResult { stdout: "{header}\n" }
  for line in lines.lines() {
    edit stream = if line.starts_with("soundings: ") { result.stderr } else { result.stdout }
    stream.add("{line}\n")
  }

  result
}

fn refused(exit_code: Int, message: Str) -> CommandResult {
  CommandResult { exit_code, stderr: "soundings: {message}\n" }
}

fn cut_off_at(line: Int) -> CommandResult {
  refused(1, "line {line}: no line ending, so the survey may be cut off")
}

fn unreadable_at(line: Int) -> CommandResult {
  refused(1, "line {line}: expected x, y and depth, as whole numbers of at most 18 digits")
}

test "reads a file or standard input" with scenarios {
  expected = charted("""
    selected,2,0,0,5,5,,,
    soundings: selected 1, hazards 0, conflicts 0, omitted 0
    """)
  expect run_tool("-s 5 survey.csv") == expected
  expect run_tool("-s 5", "\n0 0 5\n") == expected
  expect run_tool("-s 5 -", "\u{feff}x,y,depth\r\n0,0,5\r\n") == expected
}

// The padding takes lines past the reader's buffer, whatever power of two its size is.
test "no line is lost, whatever its length and ending" with scenarios {
  ending = each("\n", "\r\n")
  lines = List.filled_by(19, i => "{10 * i},0,{" ".repeat(1 << i)}{i}")
  rows = List.filled_by(19, i => "selected,{i + 1},{10 * i},0,{i},{i},,,\n")
  survey = lines.join(ending)
  expect run_tool("-s 5", survey + ending).stdout == "{header}\n{rows.join("")}"
  expect run_tool("-s 5", survey) == cut_off_at(19)
}

test "a survey that's cut off is refused, whatever its last line holds" with scenarios {
  (input, line) = each(
    ("0,0,10\n50,0,-1", 2),
    ("x,y,depth\r\n0,0,10\r\n# second tra", 3),
    ("0,0,10\r", 1),
    ("0,0,10\n\n ", 3),
    ("x,y,depth", 1),
    ("\u{feff}0,0,10", 1),
    ("\u{feff}", 1),
  )
  with_tool(() => {
    write_file("cut.csv", input)
    expect run_command("-s 10 cut.csv") == cut_off_at(line)
    expect run_command("-s 10", input: input) == cut_off_at(line)
  })
}

test "a line that can't be read is reported before a missing line ending" with scenarios {
  survey = each("0,0,10\n50,0,-", "0,0,10\n50,0\n70,0,1", "0,0,10\n\u{feff}50,0,1")
  expect run_tool("-s 10", survey) == unreadable_at(2)
}

test "wherever a survey is cut, it has a table only if that's at a line's end" with scenarios {
  whole = "x,y,depth\r\n0,0,10\n\n# second track\n50 0 -15\r\n"
  for size in 1..=whole.size {
    result = run_tool("-s 10", whole[..size])
    is_at_end = whole[size - 1] == '\n'
    expect result.exit_code == if is_at_end { 0 } else { 1 }
    expect result.stdout.is_empty() == not is_at_end
  }
}

test "a bad line or a missing file stops the run" with scenarios {
  expect run_tool("-s 5", "0,0,5\n1,1,4.5\n") == unreadable_at(2)
  expect run_tool("-s 5 x") == refused(2, "\"x\": no such file or folder")
}

test "bands set the spacing, even above the datum" with scenarios {
  survey = "0,0,-15\n3,4,-2\n20,0,-1\n28,0,7\n100,0,104\n130,0,104\n"
  expect run_tool("--spacing 5 --band 100:30 --band -3:8", survey) == charted("""
    selected,1,0,0,-15,-15,,,
    selected,3,20,0,-1,-1,,,
    selected,5,100,0,104,104,,,
    omitted,2,3,4,-2,,1,5,covered by line 1 at depth -15; outside the triangles
    omitted,4,28,0,7,,3,8,covered by line 3 at depth -1; outside the triangles
    omitted,6,130,0,104,,5,30,covered by line 5 at depth 104; outside the triangles
    soundings: selected 3, hazards 0, conflicts 0, omitted 3
    """)
}

test "the order of the bands doesn't matter" with scenarios {
  var bands: List<Text> = ["-b 3:9", "-b 10:2", "-b 25:7", "-b 41:4"]
  (survey, _) = shoals(0)
  input = text_of(survey)
  in_order = bands.join(" ")
  bands.swap(each(0..3), 3)
  result = run_tool("-s 5 {bands.join(" ")}", input)
  expect result.exit_code == 0 and result == run_tool("-s 5 {in_order}", input)
}

test "depths are rounded only when they're printed" with scenarios {
  expect run_tool("-s 5 --round 10", "0,0,19\n1,0,18\n50,0,-1\n") == charted("""
    selected,3,50,0,-1,-10,,,
    selected,2,1,0,18,10,,,
    omitted,1,0,0,19,,2,5,covered by line 2 at depth 18; outside the triangles
    soundings: selected 2, hazards 0, conflicts 0, omitted 1
    """)
}

test "an empty survey has an empty table" with scenarios {
  expect run_tool("-s 5", "") == charted("soundings: selected 0, hazards 0, conflicts 0, omitted 0")
}

test "wrong options are refused" with scenarios {
  (arguments, complaint) = each(
    ("", "--spacing"),
    ("-s 0", "--spacing"),
    ("-s 5 -r 0", "--round"),
    ("-s 5 -s 6", "--spacing"),
    ("-s 5 --lean=1", "--lean"),
    ("-s 5 -k 0", "--keep"),
    ("-s 5 -k -2", "--keep"),
    ("-s 5 -k 2.5", "--keep"),
    ("-s 5 -k", "-k"),
    ("-s 5 -b 10", "DEPTH:DISTANCE"),
    ("-s 5 -b 10:0", "DEPTH:DISTANCE"),
    ("-s 5 -b 10:6 -b 10:7", "two bands start at the same depth"),
  )
  result = run_tool("survey.csv {arguments}")
  expect result.exit_code == 2 and result.stdout == ""
  expect result.stderr.lines()[0].contains(complaint)
}

test "the help says which way depths are rounded" with scenarios {
  expect run_tool("--help").stdout.contains("toward shallower water")
}

test "the help describes --keep" with scenarios {
  expect run_tool("--help").stdout.contains("-k, --keep LINE")
}

test "a reader that goes away ends the tool with 141" with scenarios {
  with_tool(() => {
    process = start_command("-s 5 survey.csv")
    process.close_output()
    expect process.wait_for_exit(1m) == 141
  })
}

// The peak on line 1 covers lines 5 and 6, which lie in a triangle of deep water.
const reef = "0,-8,10\n-20,0,50\n20,0,60\n0,90,70\n0,1,49\n1,1,37\n0,-4,20\n0,-9,11\n"

test "hidden soundings are restored, and their depths are rounded too" with scenarios {
  expect run_tool("-s 10 -r 5", reef) == charted("""
    selected,1,0,-8,10,10,,,
    selected,2,-20,0,50,50,,,
    selected,3,20,0,60,60,,,
    selected,4,0,90,70,70,,,
    hazard,6,1,1,37,35,,,shallower than the corners at lines 2 3 4
    hazard,5,0,1,49,45,,,shallower than the corners at lines 2 3 4
    conflict,6,1,1,37,,1,10,crowds line 1 at depth 10
    conflict,6,1,1,37,,5,10,crowds line 5 at depth 49
    conflict,5,0,1,49,,1,10,crowds line 1 at depth 10
    omitted,8,0,-9,11,,1,10,covered by line 1 at depth 10; outside the triangles
    omitted,7,0,-4,20,,1,10,covered by line 1 at depth 10
    soundings: selected 4, hazards 2, conflicts 3, omitted 2
    """)
}

test "a conflict and an omission give the shallower sounding's spacing" with scenarios {
  result = run_tool("-s 10 -b 15:19 -b 37:20 -b 40:3", reef)
  expect result.stderr == "soundings: selected 4, hazards 2, conflicts 4, omitted 2\n"
  expect result.stdout.lines()[7..].join("\n") == """
    conflict,6,1,1,37,,1,10,crowds line 1 at depth 10
    conflict,6,1,1,37,,5,20,crowds line 5 at depth 49
    conflict,6,1,1,37,,3,20,crowds line 3 at depth 60
    conflict,5,0,1,49,,1,10,crowds line 1 at depth 10
    omitted,8,0,-9,11,,1,10,covered by line 1 at depth 10; outside the triangles
    omitted,7,0,-4,20,,1,10,covered by line 1 at depth 10
    """
}

test "a shoal that faces an outline edge is restored, rounded and in conflict" with scenarios {
  survey = "0,0,50\n40,0,60\n20,60,70\n20,6,10\n20,-2,14\n"
  expect run_tool("-s 10 -r 5", survey) == charted("""
    selected,4,20,6,10,10,,,
    selected,1,0,0,50,50,,,
    selected,2,40,0,60,60,,,
    selected,3,20,60,70,70,,,
    hazard,5,20,-2,14,10,,,shallower than the outline at lines 1 2
    conflict,5,20,-2,14,,4,10,crowds line 4 at depth 10
    soundings: selected 4, hazards 1, conflicts 1, omitted 0
    """)
}

test "a sounding that's as deep as an end of its edge stays omitted" with scenarios {
  survey = "0,0,50\n40,0,60\n20,60,70\n20,6,10\n18,-2,50\n22,-2,55\n"
  expect run_tool("-s 10", survey) == charted("""
    selected,4,20,6,10,10,,,
    selected,1,0,0,50,50,,,
    selected,2,40,0,60,60,,,
    selected,3,20,60,70,70,,,
    omitted,5,18,-2,50,,4,10,covered by line 4 at depth 10; outside the triangles
    omitted,6,22,-2,55,,4,10,covered by line 4 at depth 10; outside the triangles
    soundings: selected 4, hazards 0, conflicts 0, omitted 2
    """)
}

test "\"outside the triangles\" refers to the finished chart's outline" with scenarios {
  survey = "0,0,50\n40,0,60\n20,60,70\n20,6,10\n20,-3,14\n21,-1,52\n23,-3,51\n19,1,12\n"
  expect run_tool("-s 10", survey) == charted("""
    selected,4,20,6,10,10,,,
    selected,1,0,0,50,50,,,
    selected,2,40,0,60,60,,,
    selected,3,20,60,70,70,,,
    hazard,5,20,-3,14,14,,,shallower than the outline at lines 1 2
    conflict,5,20,-3,14,,4,10,crowds line 4 at depth 10
    omitted,8,19,1,12,,4,10,covered by line 4 at depth 10
    omitted,7,23,-3,51,,4,10,covered by line 4 at depth 10; outside the triangles
    omitted,6,21,-1,52,,4,10,covered by line 4 at depth 10
    soundings: selected 4, hazards 1, conflicts 1, omitted 3
    """)
}

test "a corner splits a straight side, and the shallower end is named first" with scenarios {
  survey = "0,0,60\n40,0,50\n70,0,5\n25,60,70\n20,6,10\n20,-2,14\n64,-3,8\n"
  expect run_tool("-s 10", survey) == charted("""
    selected,3,70,0,5,5,,,
    selected,5,20,6,10,10,,,
    selected,2,40,0,50,50,,,
    selected,1,0,0,60,60,,,
    selected,4,25,60,70,70,,,
    hazard,6,20,-2,14,14,,,shallower than the outline at lines 2 1
    conflict,6,20,-2,14,,5,10,crowds line 5 at depth 10
    omitted,7,64,-3,8,,3,10,covered by line 3 at depth 5; outside the triangles
    soundings: selected 5, hazards 1, conflicts 1, omitted 1
    """)
}

test "a hazard at the rim makes triangles that are searched too" with scenarios {
  survey = "0,0,50\n23,0,60\n27,11,65\n25,13,45\n18,6,15\n10,4,5\n13,9,25\n"
  expect run_tool("-s 10", survey) == charted("""
    selected,6,10,4,5,5,,,
    selected,4,25,13,45,45,,,
    selected,1,0,0,50,50,,,
    selected,2,23,0,60,60,,,
    hazard,7,13,9,25,25,,,shallower than the outline at lines 4 1
    hazard,5,18,6,15,15,,,shallower than the corners at lines 7 2 4
    conflict,5,18,6,15,,6,10,crowds line 6 at depth 5
    conflict,5,18,6,15,,7,10,crowds line 7 at depth 25
    conflict,5,18,6,15,,4,10,crowds line 4 at depth 45
    conflict,5,18,6,15,,2,10,crowds line 2 at depth 60
    conflict,7,13,9,25,,6,10,crowds line 6 at depth 5
    omitted,3,27,11,65,,4,10,covered by line 4 at depth 45; outside the triangles
    soundings: selected 4, hazards 2, conflicts 5, omitted 1
    """)
}

test "on a straight track, a sounding that faces a shallower end stays omitted" with scenarios {
  survey = "0,0,10\n9,0,11\n11,0,90\n5,3,12\n"
  expect run_tool("-s 10", survey) == charted("""
    selected,1,0,0,10,10,,,
    selected,3,11,0,90,90,,,
    omitted,2,9,0,11,,1,10,covered by line 1 at depth 10; outside the triangles
    omitted,4,5,3,12,,1,10,covered by line 1 at depth 10; outside the triangles
    soundings: selected 2, hazards 0, conflicts 0, omitted 2
    """)
}

test "ends of equal depth are named by x, then y" with scenarios {
  (input, lines) = each(
    ("40,0,50\n0,0,50\n20,60,70\n20,6,10\n20,-2,14\n", "2 1"),
    ("40,0,50\n0,1,50\n20,-60,70\n20,-6,10\n20,2,14\n", "2 1"),
    ("0,0,50\n0,40,50\n60,20,70\n6,20,10\n-2,20,14\n", "1 2"),
    ("0,40,50\n0,0,50\n-60,20,70\n-6,20,10\n2,20,14\n", "2 1"),
  )
  expect run_tool("-s 10", input).stdout.contains("the outline at lines {lines}\n")
}

fn without_corners(row: Str) -> Text {
  (start, some(lines)) = row.cut_text("the corners at lines") else return row
  "{start}the corners{lines[lines.bytes.find_or_end(';')..]}"
}

// What's expected on standard error, given the model's rows.
fn messages(survey: [Sounding], rows: [Text], is_lean: Bool, keep: [Int]) -> Text {
  counts = ["selected", "hazard", "conflict", "omitted"].map(
    kind => rows.count(row => row.starts_with(kind))
  )
  kept = if keep.is_empty() { "" } else { ", kept {rows.count(row => row.starts_with("kept"))}" }
  held_back = if is_lean {
    ", held back {rows.count(row => row.contains("held back"))}"
  } else {
    ""
  }

  (negative, others) = (survey.count(each => each.depth < 0), survey.count(each => each.depth >= 0))
  warning = if negative > others { "{upside_down}\n" } else { "" }
  "{warning}soundings: selected {counts[0]}, hazards {counts[1]}{kept}, "
    + "conflicts {counts[2]}, omitted {counts[3]}{held_back}\n"
}

// Runs the command with and without --lean, and with and without keeping these lines.
fn expect_the_models_tables(survey: [Sounding], spacing: Spacing, step: Int, lines: [Int]) {
  bands = spacing.bands.map(band => " -b {band}").join("")
  for is_lean in [false, true] {
    for keep in [lines[..0], lines] {
      lean = if is_lean { " --lean" } else { "" }
      requests = keep.map(line => " -k {line}").join("")
      result = run_tool("-s {spacing.base} -r {step}{bands}{lean}{requests}", text_of(survey))
      rows = model.rows(survey, spacing, step, is_lean, keep)
      expect result.exit_code == 0
      expect result.stdout.lines()[1..].map(row => without_corners(row)) == rows
      expect result.stderr == messages(survey, rows, is_lean, keep)
    }
  }
}

// Seeds 36 and 57 need a second search. In the six after 57, a held-back sounding is later
// restored, or is held back again.
test "the tables of shoals are the model's" with scenarios {
  seed = each(
    List.filled_by(40, i => i)
      + List.filled_by(40, i => 1780 + i)
      + [57, 88, 97, 171, 269, 323, 352]
  )
  (survey, spacing) = shoals(seed)
  for step in Set.of([1, 4, 1 + seed % 7]) {
    expect_the_models_tables(survey, spacing, step, deep_lines)
  }
}

test "any small survey's tables are the model's" (
  samples: List<(Sample, Bool)>,
  numbers: [SmallDistance; 3],
  from: SmallDepth,
) with scenarios {
  [base, distance, step] = numbers
  survey = survey_of(samples.map(each => each.0))
  keep = survey.map(each => Int(each.line)).filter(line => samples[line - 1].1)
  expect_the_models_tables(survey, Spacing { base, bands: [Band { from, distance }] }, step, keep)
}

test "the tables of straight tracks are the model's" with scenarios {
  seed = each(0..150)
  (survey, spacing) = straight_track(seed)
  expect_the_models_tables(survey, spacing, 1 + seed % 7, List.filled_by(1 + seed % 5, i => i + 1))
}

test "a hazard is found in a survey that spans the whole range" with scenarios {
  (far, next) = (max_number, max_number - 1)
  input = "-{far},0,{far}\n{far},0,{far}\n0,{far},{far}\n0,-{far},-{far}\n0,0,{next}\n"
  expect run_tool("-s {far} -r 10", input).stdout.lines()[5..].join("\n") == """
    hazard,5,0,0,{next},{far - 9},,,shallower than the corners at lines 1 2 3
    conflict,5,0,0,{next},,4,{far},crowds line 4 at depth -{far}
    conflict,5,0,0,{next},,1,{far},crowds line 1 at depth {far}
    conflict,5,0,0,{next},,3,{far},crowds line 3 at depth {far}
    conflict,5,0,0,{next},,2,{far},crowds line 2 at depth {far}
    """
}

test "a lean chart leaves out what its printed numbers already show" with scenarios {
  survey = "0,-8,12\n-20,0,57\n20,0,63\n0,90,70\n0,1,50\n3,1,56\n"
  expect run_tool("-s 10 -r 10 -l", survey) == charted("""
    selected,1,0,-8,12,10,,,
    selected,2,-20,0,57,50,,,
    selected,3,20,0,63,60,,,
    selected,4,0,90,70,70,,,
    omitted,5,0,1,50,,1,10,covered by line 1 at depth 12
    omitted,6,3,1,56,,1,10,covered by line 1 at depth 12
    soundings: selected 4, hazards 0, conflicts 0, omitted 2, held back 0
    """)
}

test "a lean chart restores a shoal's top, and says what it holds back" with scenarios {
  survey = "0,-8,12\n-20,0,50\n20,0,63\n0,90,70\n3,1,25\n0,1,20\n-3,1,30\n"
  expect run_tool("-s 10 --lean", survey) == charted("""
    selected,1,0,-8,12,12,,,
    selected,2,-20,0,50,50,,,
    selected,3,20,0,63,63,,,
    selected,4,0,90,70,70,,,
    hazard,6,0,1,20,20,,,shallower than the corners at lines 2 3 4; holds back 2
    conflict,6,0,1,20,,1,10,crowds line 1 at depth 12
    omitted,5,3,1,25,,1,10,covered by line 1 at depth 12; held back by line 6
    omitted,7,-3,1,30,,1,10,covered by line 1 at depth 12; held back by line 6
    soundings: selected 4, hazards 1, conflicts 1, omitted 2, held back 2
    """)
}

test "without --lean, a shoal's whole flank is restored" with scenarios {
  survey = "0,-8,12\n-20,0,50\n20,0,63\n0,90,70\n3,1,25\n0,1,20\n-3,1,30\n"
  expect run_tool("-s 10", survey) == charted("""
    selected,1,0,-8,12,12,,,
    selected,2,-20,0,50,50,,,
    selected,3,20,0,63,63,,,
    selected,4,0,90,70,70,,,
    hazard,6,0,1,20,20,,,shallower than the corners at lines 2 3 4
    hazard,5,3,1,25,25,,,shallower than the corners at lines 2 3 4
    hazard,7,-3,1,30,30,,,shallower than the corners at lines 2 3 4
    conflict,6,0,1,20,,1,10,crowds line 1 at depth 12
    conflict,6,0,1,20,,5,10,crowds line 5 at depth 25
    conflict,6,0,1,20,,7,10,crowds line 7 at depth 30
    conflict,5,3,1,25,,1,10,crowds line 1 at depth 12
    conflict,7,-3,1,30,,1,10,crowds line 1 at depth 12
    soundings: selected 4, hazards 3, conflicts 5, omitted 0
    """)
}

test "above the datum, equal finds go by x, then y, then line" with scenarios {
  survey = "0,-8,-30\n-20,0,-5\n20,0,3\n0,90,70\n2,1,-11\n-2,1,-11\n-2,1,-11\n0,1,-10\n"
  expect run_tool("-s 10 -r 10 -l", survey) == charted("""
    selected,1,0,-8,-30,-30,,,
    selected,2,-20,0,-5,-10,,,
    selected,3,20,0,3,0,,,
    selected,4,0,90,70,70,,,
    hazard,6,-2,1,-11,-20,,,shallower than the corners at lines 2 3 4; holds back 2
    conflict,6,-2,1,-11,,1,10,crowds line 1 at depth -30
    omitted,7,-2,1,-11,,1,10,covered by line 1 at depth -30; held back by line 6
    omitted,5,2,1,-11,,1,10,covered by line 1 at depth -30; held back by line 6
    omitted,8,0,1,-10,,1,10,covered by line 1 at depth -30
    {upside_down}
    soundings: selected 4, hazards 1, conflicts 1, omitted 3, held back 2
    """)
}

test "a held-back sounding that's still hidden is restored, however close" with scenarios {
  survey = "0,0,50\n22,0,60\n24,12,65\n11,2,5\n11,-1,10\n9,8,25\n"
  expect run_tool("-s 10 -l", survey) == charted("""
    selected,4,11,2,5,5,,,
    selected,1,0,0,50,50,,,
    selected,2,22,0,60,60,,,
    selected,3,24,12,65,65,,,
    hazard,5,11,-1,10,10,,,shallower than the outline at lines 1 2
    hazard,6,9,8,25,25,,,shallower than the outline at lines 1 3
    conflict,5,11,-1,10,,4,10,crowds line 4 at depth 5
    conflict,6,9,8,25,,4,10,crowds line 4 at depth 5
    soundings: selected 4, hazards 2, conflicts 2, omitted 0, held back 0
    """)
}

test "of two hazards, the nearer holds a sounding back" with scenarios {
  survey = "0,0,50\n24,0,60\n26,13,65\n12,5,5\n7,8,15\n10,8,30\n16,14,10\n"
  expect run_tool("-s 10 -l", survey) == charted("""
    selected,4,12,5,5,5,,,
    selected,1,0,0,50,50,,,
    selected,2,24,0,60,60,,,
    selected,3,26,13,65,65,,,
    hazard,7,16,14,10,10,,,shallower than the outline at lines 1 3
    hazard,5,7,8,15,15,,,shallower than the outline at lines 1 3; holds back 1
    conflict,7,16,14,10,,4,10,crowds line 4 at depth 5
    conflict,5,7,8,15,,4,10,crowds line 4 at depth 5
    omitted,6,10,8,30,,4,10,covered by line 4 at depth 5; held back by line 5
    soundings: selected 4, hazards 2, conflicts 2, omitted 1, held back 1
    """)
}

test "a held-back sounding may be outside the triangles" with scenarios {
  survey = "0,0,52\n40,0,60\n20,60,70\n20,6,10\n20,-1,14\n21,-3,16\n24,-2,50\n"
  expect run_tool("-s 10 -r 5 -l", survey) == charted("""
    selected,4,20,6,10,10,,,
    selected,1,0,0,52,50,,,
    selected,2,40,0,60,60,,,
    selected,3,20,60,70,70,,,
    hazard,5,20,-1,14,10,,,shallower than the outline at lines 1 2; holds back 1
    conflict,5,20,-1,14,,4,10,crowds line 4 at depth 10
    omitted,6,21,-3,16,,4,10,covered by line 4 at depth 10; held back by line 5; outside the triangles
    omitted,7,24,-2,50,,4,10,covered by line 4 at depth 10; outside the triangles
    soundings: selected 4, hazards 1, conflicts 1, omitted 2, held back 1
    """)
}

test "the hazard's depth sets the spacing that it holds back within" with scenarios {
  survey = "0,-6,12\n-20,0,50\n20,0,63\n0,90,70\n0,1,20\n4,1,30\n-5,1,32\n"
  expect run_tool("-s 10 -b 15:4 -b 25:10 -l", survey) == charted("""
    selected,1,0,-6,12,12,,,
    selected,2,-20,0,50,50,,,
    selected,3,20,0,63,63,,,
    selected,4,0,90,70,70,,,
    hazard,5,0,1,20,20,,,shallower than the corners at lines 2 3 4; holds back 1
    hazard,7,-5,1,32,32,,,shallower than the corners at lines 2 3 4
    conflict,5,0,1,20,,1,10,crowds line 1 at depth 12
    conflict,7,-5,1,32,,1,10,crowds line 1 at depth 12
    omitted,6,4,1,30,,1,10,covered by line 1 at depth 12; held back by line 5
    soundings: selected 4, hazards 2, conflicts 2, omitted 1, held back 1
    """)
}

test "a sounding that would be omitted is kept on request" with scenarios {
  survey = "0,0,30\n40,0,40\n20,35,50\n5,3,87\n36,2,45\n"
  expect run_tool("-s 10 --keep 4", survey) == charted("""
    selected,1,0,0,30,30,,,
    selected,2,40,0,40,40,,,
    selected,3,20,35,50,50,,,
    kept,4,5,3,87,87,,,kept on request
    conflict,4,5,3,87,,1,10,crowds line 1 at depth 30
    omitted,5,36,2,45,,2,10,covered by line 2 at depth 40
    soundings: selected 3, hazards 0, kept 1, conflicts 1, omitted 1
    """)
}

test "kept rows are rounded and shallowest first, and a line may be named twice" with scenarios {
  survey = "x,y,depth\n# the anchorage\n0,0,-13\n40,0,40\n20,35,50\n22,14,96\n4,2,-4\n20,31,58\n"
  with_tool(() => {
    write_file("bay.csv", survey)
    expect run_command("-s 10 -b 40:25 -r 10 -k 6 -k 7 -k 6 bay.csv") == charted("""
      selected,3,0,0,-13,-20,,,
      selected,4,40,0,40,40,,,
      selected,5,20,35,50,50,,,
      kept,7,4,2,-4,-10,,,kept on request
      kept,6,22,14,96,90,,,kept on request
      conflict,7,4,2,-4,,3,10,crowds line 3 at depth -13
      conflict,6,22,14,96,,4,25,crowds line 4 at depth 40
      conflict,6,22,14,96,,5,25,crowds line 5 at depth 50
      omitted,8,20,31,58,,5,25,covered by line 5 at depth 50
      soundings: selected 3, hazards 0, kept 2, conflicts 3, omitted 1
      """)
  })
}

test "naming a selected sounding or a hazard changes nothing in the table" with scenarios {
  survey = "0,-8,12\n-20,0,50\n20,0,63\n0,90,70\n0,1,49\n0,-4,20\n"
  expect run_tool("-s 10 -k 5 -k 2", survey) == charted("""
    selected,1,0,-8,12,12,,,
    selected,2,-20,0,50,50,,,
    selected,3,20,0,63,63,,,
    selected,4,0,90,70,70,,,
    hazard,5,0,1,49,49,,,shallower than the corners at lines 2 3 4
    conflict,5,0,1,49,,1,10,crowds line 1 at depth 12
    omitted,6,0,-4,20,,1,10,covered by line 1 at depth 12
    soundings: selected 4, hazards 1, kept 0, conflicts 1, omitted 1
    """)
}

test "a kept sounding's conflicts are listed among the hazards'" with scenarios {
  survey = "0,-8,12\n-20,0,50\n20,0,63\n0,90,70\n0,1,49\n0,82,91\n1,-5,20\n"
  expect run_tool("-s 10 -k 7 -k 6", survey) == charted("""
    selected,1,0,-8,12,12,,,
    selected,2,-20,0,50,50,,,
    selected,3,20,0,63,63,,,
    selected,4,0,90,70,70,,,
    hazard,5,0,1,49,49,,,shallower than the corners at lines 2 3 4
    kept,7,1,-5,20,20,,,kept on request
    kept,6,0,82,91,91,,,kept on request
    conflict,7,1,-5,20,,1,10,crowds line 1 at depth 12
    conflict,7,1,-5,20,,5,10,crowds line 5 at depth 49
    conflict,5,0,1,49,,1,10,crowds line 1 at depth 12
    conflict,6,0,82,91,,4,10,crowds line 4 at depth 70
    soundings: selected 4, hazards 1, kept 2, conflicts 4, omitted 0
    """)
}

test "a kept sounding no longer counts as held back" with scenarios {
  survey = "0,-8,12\n-20,0,50\n20,0,63\n0,90,70\n3,1,25\n0,1,20\n-3,1,30\n"
  expect run_tool("-s 10 --lean -k 5", survey) == charted("""
    selected,1,0,-8,12,12,,,
    selected,2,-20,0,50,50,,,
    selected,3,20,0,63,63,,,
    selected,4,0,90,70,70,,,
    hazard,6,0,1,20,20,,,shallower than the corners at lines 2 3 4; holds back 1
    kept,5,3,1,25,25,,,kept on request
    conflict,6,0,1,20,,1,10,crowds line 1 at depth 12
    conflict,6,0,1,20,,5,10,crowds line 5 at depth 25
    conflict,5,3,1,25,,1,10,crowds line 1 at depth 12
    omitted,7,-3,1,30,,1,10,covered by line 1 at depth 12; held back by line 6
    soundings: selected 4, hazards 1, kept 1, conflicts 3, omitted 1, held back 1
    """)
}

test "the lowest named line that has no sounding is reported" with scenarios {
  (arguments, line) = each(
    ("-k 9 -k 3 -k 2", 3),
    ("-k 4 -k 1", 1),
    ("-k 2 -k 5", 5),
    ("-k {Int.max_value()}", Int.max_value()),
  )
  expect run_tool("-s 10 {arguments}", "x,y,depth\n0,0,30\n# the anchorage\n5,3,87\n")
    == refused(2, "line {line} has no sounding to keep")
}

test "an empty survey has no sounding to keep" with scenarios {
  expect run_tool("-s 10 -k 1", "") == refused(2, "line 1 has no sounding to keep")
}

test "a bad survey is reported before a line that has no sounding to keep" with scenarios {
  expect run_tool("-s 10 -k 9", "0,0,30\n5,3,8") == cut_off_at(2)
  expect run_tool("-s 10 -k 1", "\n5,3\n") == unreadable_at(2)
}

test "no number is kept at a position without the shallower ones there" with scenarios {
  survey = "0,0,30\n5,3,87\n5,3,35\n5,3,40\n5,3,87\n5,3,90\n"
  expect run_tool("-s 10 -k 2", survey) == charted("""
    selected,1,0,0,30,30,,,
    kept,3,5,3,35,35,,,shallower than a kept sounding at its position
    kept,4,5,3,40,40,,,shallower than a kept sounding at its position
    kept,2,5,3,87,87,,,kept on request
    conflict,3,5,3,35,,1,10,crowds line 1 at depth 30
    conflict,3,5,3,35,,4,10,crowds line 4 at depth 40
    conflict,3,5,3,35,,2,10,crowds line 2 at depth 87
    conflict,4,5,3,40,,1,10,crowds line 1 at depth 30
    conflict,2,5,3,87,,1,10,crowds line 1 at depth 30
    omitted,5,5,3,87,,1,10,covered by line 1 at depth 30; outside the triangles
    omitted,6,5,3,90,,1,10,covered by line 1 at depth 30; outside the triangles
    soundings: selected 1, hazards 0, kept 3, conflicts 5, omitted 2
    """)
}

// Three triangles meet at line 4, and just one of them doesn't have the peak as a corner.
test "a sounding under a kept one is a hazard if any triangle there hides it" with scenarios {
  survey = "0,0,10\n-20,30,50\n20,30,60\n0,4,90\n0,4,20\n"
  expect run_tool("-s 10 -k 4", survey) == charted("""
    selected,1,0,0,10,10,,,
    selected,2,-20,30,50,50,,,
    selected,3,20,30,60,60,,,
    hazard,5,0,4,20,20,,,shallower than the corners at lines 2 4 3
    kept,4,0,4,90,90,,,kept on request
    conflict,5,0,4,20,,1,10,crowds line 1 at depth 10
    conflict,5,0,4,20,,4,10,crowds line 4 at depth 90
    conflict,4,0,4,90,,1,10,crowds line 1 at depth 10
    soundings: selected 3, hazards 1, kept 1, conflicts 3, omitted 0
    """)
}

test "on a straight track, a shoal between two deeper numbers is restored" with scenarios {
  survey = "0,0,10\n8,0,90\n9,0,11\n30,0,50\n4,0,20\n"
  expect run_tool("-s 10 -k 2", survey) == charted("""
    selected,1,0,0,10,10,,,
    selected,4,30,0,50,50,,,
    hazard,3,9,0,11,11,,,shallower than the outline at lines 4 2
    kept,2,8,0,90,90,,,kept on request
    conflict,3,9,0,11,,1,10,crowds line 1 at depth 10
    conflict,3,9,0,11,,2,10,crowds line 2 at depth 90
    conflict,2,8,0,90,,1,10,crowds line 1 at depth 10
    omitted,5,4,0,20,,1,10,covered by line 1 at depth 10; outside the triangles
    soundings: selected 2, hazards 1, kept 1, conflicts 3, omitted 1
    """)
}

test "a shoal that's off a deeper corner is restored" with scenarios {
  survey = "0,0,10\n40,0,40\n20,35,50\n-6,-6,90\n-7,-7,11\n"
  expect run_tool("-s 10 -k 4", survey) == charted("""
    selected,1,0,0,10,10,,,
    selected,2,40,0,40,40,,,
    selected,3,20,35,50,50,,,
    hazard,5,-7,-7,11,11,,,shallower than the outline at line 4
    kept,4,-6,-6,90,90,,,kept on request
    conflict,5,-7,-7,11,,1,10,crowds line 1 at depth 10
    conflict,5,-7,-7,11,,4,10,crowds line 4 at depth 90
    conflict,4,-6,-6,90,,1,10,crowds line 1 at depth 10
    soundings: selected 3, hazards 1, kept 1, conflicts 3, omitted 0
    """)
}

test "off a corner, a lean chart goes by the printed number, and holds finds back" with scenarios {
  survey = "0,0,10\n40,0,40\n20,35,50\n-3,-3,57\n-5,-7,20\n-6,-8,30\n-8,-3,50\n"
  expect run_tool("-s 10 -r 10 -l -k 4", survey) == charted("""
    selected,1,0,0,10,10,,,
    selected,2,40,0,40,40,,,
    selected,3,20,35,50,50,,,
    hazard,5,-5,-7,20,20,,,shallower than the outline at line 4; holds back 1
    kept,4,-3,-3,57,50,,,kept on request
    conflict,5,-5,-7,20,,1,10,crowds line 1 at depth 10
    conflict,5,-5,-7,20,,4,10,crowds line 4 at depth 57
    conflict,4,-3,-3,57,,1,10,crowds line 1 at depth 10
    omitted,6,-6,-8,30,,1,10,covered by line 1 at depth 10; held back by line 5; outside the triangles
    omitted,7,-8,-3,50,,1,10,covered by line 1 at depth 10; outside the triangles
    soundings: selected 3, hazards 1, kept 1, conflicts 3, omitted 2, held back 1
    """)
}

test "a shoal that's off a straight track's deeper end is restored" with scenarios {
  survey = "0,0,10\n5,0,60\n8,0,25\n5,0,40\n9,0,60\n"
  expect run_tool("-s 10 -k 2", survey) == charted("""
    selected,1,0,0,10,10,,,
    hazard,3,8,0,25,25,,,shallower than the outline at line 2
    kept,4,5,0,40,40,,,shallower than a kept sounding at its position
    kept,2,5,0,60,60,,,kept on request
    conflict,3,8,0,25,,1,10,crowds line 1 at depth 10
    conflict,3,8,0,25,,4,10,crowds line 4 at depth 40
    conflict,4,5,0,40,,1,10,crowds line 1 at depth 10
    conflict,4,5,0,40,,2,10,crowds line 2 at depth 60
    conflict,2,5,0,60,,1,10,crowds line 1 at depth 10
    omitted,5,9,0,60,,1,10,covered by line 1 at depth 10; outside the triangles
    soundings: selected 1, hazards 1, kept 2, conflicts 5, omitted 1
    """)
}

test "a shoal that's exactly opposite a deeper number on a track is restored" with scenarios {
  survey = "0,0,10\n30,0,50\n6,0,90\n8,3,12\n6,-4,40\n"
  expect run_tool("-s 10 -k 3", survey) == charted("""
    selected,1,0,0,10,10,,,
    selected,2,30,0,50,50,,,
    hazard,4,8,3,12,12,,,shallower than the outline at lines 2 3
    hazard,5,6,-4,40,40,,,shallower than the outline at line 3
    kept,3,6,0,90,90,,,kept on request
    conflict,4,8,3,12,,1,10,crowds line 1 at depth 10
    conflict,4,8,3,12,,5,10,crowds line 5 at depth 40
    conflict,4,8,3,12,,3,10,crowds line 3 at depth 90
    conflict,5,6,-4,40,,1,10,crowds line 1 at depth 10
    conflict,5,6,-4,40,,3,10,crowds line 3 at depth 90
    conflict,3,6,0,90,,1,10,crowds line 1 at depth 10
    soundings: selected 2, hazards 2, kept 1, conflicts 6, omitted 0
    """)
}

test "a survey of elevations gets a warning, and the same table" with scenarios {
  expect run_tool("-s 10", "0,0,-2\n5,0,-40\n30,0,3\n") == charted("""
    selected,2,5,0,-40,-40,,,
    selected,3,30,0,3,3,,,
    omitted,1,0,0,-2,,2,10,covered by line 2 at depth -40; outside the triangles
    {upside_down}
    soundings: selected 2, hazards 0, conflicts 0, omitted 1
    """)
}

test "it takes more than half of the soundings, and a table, to get that warning" with scenarios {
  depths = List.filled_by(each(0..=4), _ => each(-1, 0, 1))
  input = depths.map(depth => "# a comment\n0,0,{depth}\n").join("")
  expect run_tool("-s 10 -r 10", input).stderr.starts_with(upside_down)
    == (depths.count(depth => depth == -1) > depths.count(depth => depth != -1))
  expect run_tool("-s 10 -k 1", input) == refused(2, "line 1 has no sounding to keep")
}

test "two kept numbers that are neighbors on a straight track have a conflict" with scenarios {
  survey = "0,0,10\n8,0,40\n9,0,90\n30,0,50\n"
  expect run_tool("-s 10 -k 2 -k 3", survey) == charted("""
    selected,1,0,0,10,10,,,
    selected,4,30,0,50,50,,,
    kept,2,8,0,40,40,,,kept on request
    kept,3,9,0,90,90,,,kept on request
    conflict,2,8,0,40,,1,10,crowds line 1 at depth 10
    conflict,2,8,0,40,,3,10,crowds line 3 at depth 90
    conflict,3,9,0,90,,1,10,crowds line 1 at depth 10
    soundings: selected 2, hazards 0, kept 2, conflicts 3, omitted 0
    """)
}

test "a number that's kept at a selected one's position has a conflict along an edge"
    with scenarios {
  survey = "0,0,10\n40,0,40\n20,35,50\n0,0,90\n1,1,80\n"
  expect run_tool("-s 10 -k 4 -k 5", survey) == charted("""
    selected,1,0,0,10,10,,,
    selected,2,40,0,40,40,,,
    selected,3,20,35,50,50,,,
    kept,5,1,1,80,80,,,kept on request
    kept,4,0,0,90,90,,,kept on request
    conflict,5,1,1,80,,1,10,crowds line 1 at depth 10
    conflict,5,1,1,80,,4,10,crowds line 4 at depth 90
    conflict,4,0,0,90,,1,10,crowds line 1 at depth 10
    soundings: selected 3, hazards 0, kept 2, conflicts 3, omitted 0
    """)
}
