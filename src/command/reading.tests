// Reading the survey, refusing a bad one, and warning of one that seems upside down.
import server/scenarios { run_command, write_file }
import /src/main {
  charted, cut_off_at, header, refused, run_tool, unreadable_at, upside_down, with_tool,
}

test "reads a file or standard input" with scenarios {
  expected = charted("""
    selected,2,0,0,5,5,,,
    soundings: selected 1, hazards 0, conflicts 0, omitted 0
    """)
  expect run_tool("-s 5 survey.csv") == expected
  expect run_tool("-s 5", "\n0 0 5\n") == expected
  expect run_tool("-s 5 -", "\u{feff}x,y,depth\r\n0,0,5\r\n") == expected
}

test "separators, padding and leading zeros can be mixed in one survey" with scenarios {
  survey = "\u{feff}X Y Depth\r\n0 0 -15\r\n3\t4  -2\r\n\r\n20 , 0 , -3\r\n28,0,7\r\n"
    + "100,0,100\r\n130,0,100\r\n131,0,0000000000000000000104\r\n"
  expect run_tool("-s 5 -b 100:30 -b -3:8 -", survey) == charted("""
    selected,2,0,0,-15,-15,,,
    selected,5,20,0,-3,-3,,,
    selected,7,100,0,100,100,,,
    selected,9,131,0,104,104,,,
    omitted,3,3,4,-2,,2,5,covered by line 2 at depth -15; outside the triangles
    omitted,6,28,0,7,,5,8,covered by line 5 at depth -3; outside the triangles
    omitted,8,130,0,100,,7,30,covered by line 7 at depth 100; outside the triangles
    soundings: selected 4, hazards 0, conflicts 0, omitted 3
    """)
}

// The padding takes lines past the reader's buffer, whatever power of two its size is.
test "no line is lost, whatever its length and ending" with scenarios {
  ending = each("\n", "\r\n")
  lines = List.filled_by(19, i => "{10 * i},0,{" ".repeat(1 << i)}{i}")
  rows = List.filled_by(19, i => "selected,{i + 1},{10 * i},0,{i},{i},,,\n")
  survey = lines.join(ending)
  expect run_tool("-s 5", survey + ending).stdout == "{header}\n{rows.join("")}"
  expect run_tool("-s 5", survey) == cut_off_at(19)
}

test "an empty survey has an empty table" with scenarios {
  expect run_tool("-s 5", "") == charted("soundings: selected 0, hazards 0, conflicts 0, omitted 0")
  expect run_tool("-s 10 --lean", "")
    == charted("soundings: selected 0, hazards 0, conflicts 0, omitted 0, held back 0")
}

test "a bad line or a missing file stops the run" with scenarios {
  expect run_tool("-s 5", "0,0,5\n1,1,4.5\n") == unreadable_at(2)
  expect run_tool("-s 10", "x,y,depth\n0,0,10\nx,y,depth\n40,0,2\n") == unreadable_at(3)
  expect run_tool("-s 5 x") == refused(2, "\"x\": no such file or folder")
}

test "a survey that's cut off is refused, whatever its last line holds" with scenarios {
  (input, line) = each(
    ("0,0,10\n50,0,-1", 2),
    ("x,y,depth\r\n0,0,10\r\n# second tra", 3),
    ("0,0,10\r", 1),
    ("0,0,10\n\n ", 3),
    ("x,y,depth", 1),
    ("\u{feff}0,0,10", 1),
    ("\u{feff}", 1),
  )
  with_tool(() => {
    write_file("cut.csv", input)
    expect run_command("-s 10 cut.csv") == cut_off_at(line)
    expect run_command("-s 10", input: input) == cut_off_at(line)
  })
}

test "a line that can't be read is reported before a missing line ending" with scenarios {
  survey = each("0,0,10\n50,0,-", "0,0,10\n50,0\n70,0,1", "0,0,10\n\u{feff}50,0,1")
  expect run_tool("-s 10", survey) == unreadable_at(2)
}

test "wherever a survey is cut, it has a table only if that's at a line's end" with scenarios {
  whole = "x,y,depth\r\n0,0,10\n\n# second track\n50 0 -15\r\n"
  for size in 1..=whole.size {
    result = run_tool("-s 10", whole[..size])
    is_at_end = whole[size - 1] == '\n'
    expect result.exit_code == if is_at_end { 0 } else { 1 }
    expect result.stdout.is_empty() == not is_at_end
  }
}

test "a survey of elevations gets a warning, and the same table" with scenarios {
  expect run_tool("-s 10", "0,0,-2\n5,0,-40\n30,0,3\n") == charted("""
    selected,2,5,0,-40,-40,,,
    selected,3,30,0,3,3,,,
    omitted,1,0,0,-2,,2,10,covered by line 2 at depth -40; outside the triangles
    {upside_down}
    soundings: selected 2, hazards 0, conflicts 0, omitted 1
    """)
}

test "it takes more than half of the soundings, and a table, to get that warning" with scenarios {
  depths = List.filled_by(each(0..=4), _ => each(-1, 0, 1))
  input = depths.map(depth => "# a comment\n0,0,{depth}\n").join("")
  expect run_tool("-s 10 -r 10", input).stderr.starts_with(upside_down)
    == (depths.count(depth => depth == -1) > depths.count(depth => depth != -1))
  expect run_tool("-s 10 -k 1", input) == refused(2, "line 1 has no sounding to keep")
}
