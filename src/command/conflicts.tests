// Which crowded pairs are listed, and with what spacing.
import server/scenarios
import /src/main { charted, run_tool }
import /src/samples { headland, reef }

test "a conflict and an omission give the shallower sounding's spacing" with scenarios {
  survey = reef + "0,1,49\n1,1,37\n0,-4,20\n0,-9,13\n"
  result = run_tool("-s 10 -b 15:19 -b 37:20 -b 40:3", survey)
  expect result.stderr == "soundings: selected 4, hazards 2, conflicts 4, omitted 2\n"
  expect result.stdout.lines()[7..].join("\n") == """
    conflict,6,1,1,37,,1,10,crowds line 1 at depth 12
    conflict,6,1,1,37,,5,20,crowds line 5 at depth 49
    conflict,6,1,1,37,,3,20,crowds line 3 at depth 63
    conflict,5,0,1,49,,1,10,crowds line 1 at depth 12
    omitted,8,0,-9,13,,1,10,covered by line 1 at depth 12; outside the triangles
    omitted,7,0,-4,20,,1,10,covered by line 1 at depth 12
    """
}

test "hazards at one position each have a conflict with the shallowest there" with scenarios {
  survey = reef + "0,1,20\n0,1,49\n0,1,35\n"
  expect run_tool("-s 10", survey) == charted("""
    selected,1,0,-8,12,12,,,
    selected,2,-20,0,50,50,,,
    selected,3,20,0,63,63,,,
    selected,4,0,90,70,70,,,
    hazard,5,0,1,20,20,,,shallower than the corners at lines 2 3 4
    hazard,7,0,1,35,35,,,shallower than the corners at lines 2 3 4
    hazard,6,0,1,49,49,,,shallower than the corners at lines 2 3 4
    conflict,5,0,1,20,,1,10,crowds line 1 at depth 12
    conflict,5,0,1,20,,7,10,crowds line 7 at depth 35
    conflict,5,0,1,20,,6,10,crowds line 6 at depth 49
    conflict,7,0,1,35,,1,10,crowds line 1 at depth 12
    conflict,6,0,1,49,,1,10,crowds line 1 at depth 12
    soundings: selected 4, hazards 3, conflicts 5, omitted 0
    """)
}

test "a kept sounding's conflicts are listed among the hazards'" with scenarios {
  survey = reef + "0,1,49\n0,82,91\n1,-5,20\n"
  expect run_tool("-s 10 -k 7 -k 6", survey) == charted("""
    selected,1,0,-8,12,12,,,
    selected,2,-20,0,50,50,,,
    selected,3,20,0,63,63,,,
    selected,4,0,90,70,70,,,
    hazard,5,0,1,49,49,,,shallower than the corners at lines 2 3 4
    kept,7,1,-5,20,20,,,kept on request
    kept,6,0,82,91,91,,,kept on request
    conflict,7,1,-5,20,,1,10,crowds line 1 at depth 12
    conflict,7,1,-5,20,,5,10,crowds line 5 at depth 49
    conflict,5,0,1,49,,1,10,crowds line 1 at depth 12
    conflict,6,0,82,91,,4,10,crowds line 4 at depth 70
    soundings: selected 4, hazards 1, kept 2, conflicts 4, omitted 0
    """)
}

test "two kept numbers that are neighbors on a straight track have a conflict" with scenarios {
  survey = "0,0,10\n8,0,40\n9,0,90\n30,0,50\n"
  expect run_tool("-s 10 -k 2 -k 3", survey) == charted("""
    selected,1,0,0,10,10,,,
    selected,4,30,0,50,50,,,
    kept,2,8,0,40,40,,,kept on request
    kept,3,9,0,90,90,,,kept on request
    conflict,2,8,0,40,,1,10,crowds line 1 at depth 10
    conflict,2,8,0,40,,3,10,crowds line 3 at depth 90
    conflict,3,9,0,90,,1,10,crowds line 1 at depth 10
    soundings: selected 2, hazards 0, kept 2, conflicts 3, omitted 0
    """)
}

test "a number that's kept at a selected one's position has a conflict along an edge"
    with scenarios {
  survey = headland + "0,0,90\n1,1,80\n"
  expect run_tool("-s 10 -k 4 -k 5", survey) == charted("""
    selected,1,0,0,10,10,,,
    selected,2,40,0,40,40,,,
    selected,3,20,35,50,50,,,
    kept,5,1,1,80,80,,,kept on request
    kept,4,0,0,90,90,,,kept on request
    conflict,5,1,1,80,,1,10,crowds line 1 at depth 10
    conflict,5,1,1,80,,4,10,crowds line 4 at depth 90
    conflict,4,0,0,90,,1,10,crowds line 1 at depth 10
    soundings: selected 3, hazards 0, kept 2, conflicts 3, omitted 0
    """)
}
