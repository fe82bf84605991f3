// Hazards beside a straight track, which has an outline but no triangles.
import server/scenarios
import /src/main { charted, run_tool }

test "on a straight track, a sounding that faces a shallower end stays omitted" with scenarios {
  survey = "0,0,10\n9,0,11\n11,0,90\n5,3,12\n"
  expect run_tool("-s 10", survey) == charted("""
    selected,1,0,0,10,10,,,
    selected,3,11,0,90,90,,,
    omitted,2,9,0,11,,1,10,covered by line 1 at depth 10; outside the triangles
    omitted,4,5,3,12,,1,10,covered by line 1 at depth 10; outside the triangles
    soundings: selected 2, hazards 0, conflicts 0, omitted 2
    """)
}

test "on a straight track, a shoal between two deeper numbers is restored" with scenarios {
  survey = "0,0,10\n8,0,90\n9,0,11\n30,0,50\n4,0,20\n"
  expect run_tool("-s 10 -k 2", survey) == charted("""
    selected,1,0,0,10,10,,,
    selected,4,30,0,50,50,,,
    hazard,3,9,0,11,11,,,shallower than the outline at lines 4 2
    kept,2,8,0,90,90,,,kept on request
    conflict,3,9,0,11,,1,10,crowds line 1 at depth 10
    conflict,3,9,0,11,,2,10,crowds line 2 at depth 90
    conflict,2,8,0,90,,1,10,crowds line 1 at depth 10
    omitted,5,4,0,20,,1,10,covered by line 1 at depth 10; outside the triangles
    soundings: selected 2, hazards 1, kept 1, conflicts 3, omitted 1
    """)
}

test "a shoal that's off a straight track's deeper end is restored" with scenarios {
  survey = "0,0,10\n5,0,60\n8,0,25\n5,0,40\n9,0,60\n"
  expect run_tool("-s 10 -k 2", survey) == charted("""
    selected,1,0,0,10,10,,,
    hazard,3,8,0,25,25,,,shallower than the outline at line 2
    kept,4,5,0,40,40,,,shallower than a kept sounding at its position
    kept,2,5,0,60,60,,,kept on request
    conflict,3,8,0,25,,1,10,crowds line 1 at depth 10
    conflict,3,8,0,25,,4,10,crowds line 4 at depth 40
    conflict,4,5,0,40,,1,10,crowds line 1 at depth 10
    conflict,4,5,0,40,,2,10,crowds line 2 at depth 60
    conflict,2,5,0,60,,1,10,crowds line 1 at depth 10
    omitted,5,9,0,60,,1,10,covered by line 1 at depth 10; outside the triangles
    soundings: selected 1, hazards 1, kept 2, conflicts 5, omitted 1
    """)
}

test "a shoal that's exactly opposite a deeper number on a track is restored" with scenarios {
  survey = "0,0,10\n30,0,50\n6,0,90\n8,3,12\n6,-4,40\n"
  expect run_tool("-s 10 -k 3", survey) == charted("""
    selected,1,0,0,10,10,,,
    selected,2,30,0,50,50,,,
    hazard,4,8,3,12,12,,,shallower than the outline at lines 2 3
    hazard,5,6,-4,40,40,,,shallower than the outline at line 3
    kept,3,6,0,90,90,,,kept on request
    conflict,4,8,3,12,,1,10,crowds line 1 at depth 10
    conflict,4,8,3,12,,5,10,crowds line 5 at depth 40
    conflict,4,8,3,12,,3,10,crowds line 3 at depth 90
    conflict,5,6,-4,40,,1,10,crowds line 1 at depth 10
    conflict,5,6,-4,40,,3,10,crowds line 3 at depth 90
    conflict,3,6,0,90,,1,10,crowds line 1 at depth 10
    soundings: selected 2, hazards 2, kept 1, conflicts 6, omitted 0
    """)
}
