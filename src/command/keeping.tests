// What --keep prints, and the lines that it refuses.
import server/scenarios { run_command, write_file }
import /src/main { charted, cut_off_at, refused, run_tool, unreadable_at, with_tool }
import /src/samples { cove, reef, reef_with_shoal }

test "a sounding that would be omitted is kept on request" with scenarios {
  survey = "0,0,30\n40,0,40\n20,35,50\n5,3,87\n36,2,45\n"
  expect run_tool("-s 10 --keep 4", survey) == charted("""
    selected,1,0,0,30,30,,,
    selected,2,40,0,40,40,,,
    selected,3,20,35,50,50,,,
    kept,4,5,3,87,87,,,kept on request
    conflict,4,5,3,87,,1,10,crowds line 1 at depth 30
    omitted,5,36,2,45,,2,10,covered by line 2 at depth 40
    soundings: selected 3, hazards 0, kept 1, conflicts 1, omitted 1
    """)
}

test "kept rows are rounded and shallowest first, and a line may be named twice" with scenarios {
  survey = "x,y,depth\n# the anchorage\n0,0,-13\n40,0,40\n20,35,50\n22,14,96\n4,2,-4\n20,31,58\n"
  with_tool(() => {
    write_file("bay.csv", survey)
    expect run_command("-s 10 -b 40:25 -r 10 -k 6 -k 7 -k 6 bay.csv") == charted("""
      selected,3,0,0,-13,-20,,,
      selected,4,40,0,40,40,,,
      selected,5,20,35,50,50,,,
      kept,7,4,2,-4,-10,,,kept on request
      kept,6,22,14,96,90,,,kept on request
      conflict,7,4,2,-4,,3,10,crowds line 3 at depth -13
      conflict,6,22,14,96,,4,25,crowds line 4 at depth 40
      conflict,6,22,14,96,,5,25,crowds line 5 at depth 50
      omitted,8,20,31,58,,5,25,covered by line 5 at depth 50
      soundings: selected 3, hazards 0, kept 2, conflicts 3, omitted 1
      """)
  })
}

test "naming a selected sounding or a hazard changes nothing in the table" with scenarios {
  survey = reef + "0,1,49\n0,-4,20\n"
  expect run_tool("-s 10 -k 5 -k 2", survey) == charted("""
    selected,1,0,-8,12,12,,,
    selected,2,-20,0,50,50,,,
    selected,3,20,0,63,63,,,
    selected,4,0,90,70,70,,,
    hazard,5,0,1,49,49,,,shallower than the corners at lines 2 3 4
    conflict,5,0,1,49,,1,10,crowds line 1 at depth 12
    omitted,6,0,-4,20,,1,10,covered by line 1 at depth 12
    soundings: selected 4, hazards 1, kept 0, conflicts 1, omitted 1
    """)
}

test "a kept sounding no longer counts as held back" with scenarios {
  expect run_tool("-s 10 --lean -k 5", reef_with_shoal) == charted("""
    selected,1,0,-8,12,12,,,
    selected,2,-20,0,50,50,,,
    selected,3,20,0,63,63,,,
    selected,4,0,90,70,70,,,
    hazard,6,0,1,20,20,,,shallower than the corners at lines 2 3 4; holds back 1
    kept,5,3,1,25,25,,,kept on request
    conflict,6,0,1,20,,1,10,crowds line 1 at depth 12
    conflict,6,0,1,20,,5,10,crowds line 5 at depth 25
    conflict,5,3,1,25,,1,10,crowds line 1 at depth 12
    omitted,7,-3,1,30,,1,10,covered by line 1 at depth 12; held back by line 6
    soundings: selected 4, hazards 1, kept 1, conflicts 3, omitted 1, held back 1
    """)
}

test "no number is kept at a position without the shallower ones there" with scenarios {
  survey = "0,0,30\n5,3,87\n5,3,35\n5,3,40\n5,3,87\n5,3,90\n"
  expect run_tool("-s 10 -k 2", survey) == charted("""
    selected,1,0,0,30,30,,,
    kept,3,5,3,35,35,,,shallower than a kept sounding at its position
    kept,4,5,3,40,40,,,shallower than a kept sounding at its position
    kept,2,5,3,87,87,,,kept on request
    conflict,3,5,3,35,,1,10,crowds line 1 at depth 30
    conflict,3,5,3,35,,4,10,crowds line 4 at depth 40
    conflict,3,5,3,35,,2,10,crowds line 2 at depth 87
    conflict,4,5,3,40,,1,10,crowds line 1 at depth 30
    conflict,2,5,3,87,,1,10,crowds line 1 at depth 30
    omitted,5,5,3,87,,1,10,covered by line 1 at depth 30; outside the triangles
    omitted,6,5,3,90,,1,10,covered by line 1 at depth 30; outside the triangles
    soundings: selected 1, hazards 0, kept 3, conflicts 5, omitted 2
    """)
}

// Three triangles meet at line 4, and just one of them doesn't have the peak as a corner.
test "a sounding under a kept one is a hazard if any triangle there hides it" with scenarios {
  survey = cove + "0,4,90\n0,4,20\n"
  expect run_tool("-s 10 -k 4", survey) == charted("""
    selected,1,0,0,10,10,,,
    selected,2,-20,30,50,50,,,
    selected,3,20,30,60,60,,,
    hazard,5,0,4,20,20,,,shallower than the corners at lines 2 4 3
    kept,4,0,4,90,90,,,kept on request
    conflict,5,0,4,20,,1,10,crowds line 1 at depth 10
    conflict,5,0,4,20,,4,10,crowds line 4 at depth 90
    conflict,4,0,4,90,,1,10,crowds line 1 at depth 10
    soundings: selected 3, hazards 1, kept 1, conflicts 3, omitted 0
    """)
}

test "under a kept sounding, one can be a hazard while a deeper one is kept" with scenarios {
  survey = cove + "0,4,90\n0,4,20\n0,4,55\n"
  expect run_tool("-s 10 -k 4", survey) == charted("""
    selected,1,0,0,10,10,,,
    selected,2,-20,30,50,50,,,
    selected,3,20,30,60,60,,,
    hazard,5,0,4,20,20,,,shallower than the corners at lines 2 4 3
    kept,6,0,4,55,55,,,shallower than a kept sounding at its position
    kept,4,0,4,90,90,,,kept on request
    conflict,5,0,4,20,,1,10,crowds line 1 at depth 10
    conflict,5,0,4,20,,6,10,crowds line 6 at depth 55
    conflict,5,0,4,20,,4,10,crowds line 4 at depth 90
    conflict,6,0,4,55,,1,10,crowds line 1 at depth 10
    conflict,4,0,4,90,,1,10,crowds line 1 at depth 10
    soundings: selected 3, hazards 1, kept 2, conflicts 5, omitted 0
    """)
}

test "the lowest named line that has no sounding is reported" with scenarios {
  (arguments, line) = each(
    ("-k 9 -k 3 -k 2", 3),
    ("-k 4 -k 1", 1),
    ("-k 2 -k 5", 5),
    ("-k {Int.max_value()}", Int.max_value()),
  )
  expect run_tool("-s 10 {arguments}", "x,y,depth\n0,0,30\n# the anchorage\n5,3,87\n")
    == refused(2, "line {line} has no sounding to keep")
}

test "an empty survey has no sounding to keep" with scenarios {
  expect run_tool("-s 10 -k 1", "") == refused(2, "line 1 has no sounding to keep")
}

test "a bad survey is reported before a line that has no sounding to keep" with scenarios {
  expect run_tool("-s 10 -k 9", "0,0,30\n5,3,8") == cut_off_at(2)
  expect run_tool("-s 10 -k 1", "\n5,3\n") == unreadable_at(2)
}
