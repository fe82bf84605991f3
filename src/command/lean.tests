// What --lean restores, and what it holds back.
import server/scenarios
import /src/main { charted, run_tool, upside_down }
import /src/samples { reef_with_shoal }

test "a lean chart leaves out what its printed numbers already show" with scenarios {
  survey = "0,-8,12\n-20,0,57\n20,0,63\n0,90,70\n0,1,50\n3,1,56\n"
  expect run_tool("-s 10 -r 10 -l", survey) == charted("""
    selected,1,0,-8,12,10,,,
    selected,2,-20,0,57,50,,,
    selected,3,20,0,63,60,,,
    selected,4,0,90,70,70,,,
    omitted,5,0,1,50,,1,10,covered by line 1 at depth 12
    omitted,6,3,1,56,,1,10,covered by line 1 at depth 12
    soundings: selected 4, hazards 0, conflicts 0, omitted 2, held back 0
    """)
}

test "a lean chart restores a shoal's top, and says what it holds back" with scenarios {
  expect run_tool("-s 10 --lean", reef_with_shoal) == charted("""
    selected,1,0,-8,12,12,,,
    selected,2,-20,0,50,50,,,
    selected,3,20,0,63,63,,,
    selected,4,0,90,70,70,,,
    hazard,6,0,1,20,20,,,shallower than the corners at lines 2 3 4; holds back 2
    conflict,6,0,1,20,,1,10,crowds line 1 at depth 12
    omitted,5,3,1,25,,1,10,covered by line 1 at depth 12; held back by line 6
    omitted,7,-3,1,30,,1,10,covered by line 1 at depth 12; held back by line 6
    soundings: selected 4, hazards 1, conflicts 1, omitted 2, held back 2
    """)
}

test "above the datum, equal finds go by x, then y, then line" with scenarios {
  survey = "0,-8,-30\n-20,0,-5\n20,0,3\n0,90,70\n2,1,-11\n-2,1,-11\n-2,1,-11\n0,1,-10\n"
  expect run_tool("-s 10 -r 10 -l", survey) == charted("""
    selected,1,0,-8,-30,-30,,,
    selected,2,-20,0,-5,-10,,,
    selected,3,20,0,3,0,,,
    selected,4,0,90,70,70,,,
    hazard,6,-2,1,-11,-20,,,shallower than the corners at lines 2 3 4; holds back 2
    conflict,6,-2,1,-11,,1,10,crowds line 1 at depth -30
    omitted,7,-2,1,-11,,1,10,covered by line 1 at depth -30; held back by line 6
    omitted,5,2,1,-11,,1,10,covered by line 1 at depth -30; held back by line 6
    omitted,8,0,1,-10,,1,10,covered by line 1 at depth -30
    {upside_down}
    soundings: selected 4, hazards 1, conflicts 1, omitted 3, held back 2
    """)
}

test "a held-back sounding that's still hidden is restored, however close" with scenarios {
  survey = "0,0,50\n22,0,60\n24,12,65\n11,2,5\n11,-1,10\n9,8,25\n"
  expect run_tool("-s 10 -l", survey) == charted("""
    selected,4,11,2,5,5,,,
    selected,1,0,0,50,50,,,
    selected,2,22,0,60,60,,,
    selected,3,24,12,65,65,,,
    hazard,5,11,-1,10,10,,,shallower than the outline at lines 1 2
    hazard,6,9,8,25,25,,,shallower than the outline at lines 1 3
    conflict,5,11,-1,10,,4,10,crowds line 4 at depth 5
    conflict,6,9,8,25,,4,10,crowds line 4 at depth 5
    soundings: selected 4, hazards 2, conflicts 2, omitted 0, held back 0
    """)
}

test "of two hazards, the nearer holds a sounding back" with scenarios {
  survey = "0,0,50\n24,0,60\n26,13,65\n12,5,5\n7,8,15\n10,8,30\n16,14,10\n"
  expect run_tool("-s 10 -l", survey) == charted("""
    selected,4,12,5,5,5,,,
    selected,1,0,0,50,50,,,
    selected,2,24,0,60,60,,,
    selected,3,26,13,65,65,,,
    hazard,7,16,14,10,10,,,shallower than the outline at lines 1 3
    hazard,5,7,8,15,15,,,shallower than the outline at lines 1 3; holds back 1
    conflict,7,16,14,10,,4,10,crowds line 4 at depth 5
    conflict,5,7,8,15,,4,10,crowds line 4 at depth 5
    omitted,6,10,8,30,,4,10,covered by line 4 at depth 5; held back by line 5
    soundings: selected 4, hazards 2, conflicts 2, omitted 1, held back 1
    """)
}

test "a held-back sounding may be outside the triangles" with scenarios {
  survey = "0,0,52\n40,0,60\n20,60,70\n20,6,10\n20,-1,14\n21,-3,16\n24,-2,50\n"
  expect run_tool("-s 10 -r 5 -l", survey) == charted("""
    selected,4,20,6,10,10,,,
    selected,1,0,0,52,50,,,
    selected,2,40,0,60,60,,,
    selected,3,20,60,70,70,,,
    hazard,5,20,-1,14,10,,,shallower than the outline at lines 1 2; holds back 1
    conflict,5,20,-1,14,,4,10,crowds line 4 at depth 10
    omitted,6,21,-3,16,,4,10,covered by line 4 at depth 10; held back by line 5; outside the triangles
    omitted,7,24,-2,50,,4,10,covered by line 4 at depth 10; outside the triangles
    soundings: selected 4, hazards 1, conflicts 1, omitted 2, held back 1
    """)
}

test "the hazard's depth sets the spacing that it holds back within" with scenarios {
  survey = "0,-6,12\n-20,0,50\n20,0,63\n0,90,70\n0,1,20\n4,1,30\n-5,1,32\n"
  expect run_tool("-s 10 -b 15:4 -b 25:10 -l", survey) == charted("""
    selected,1,0,-6,12,12,,,
    selected,2,-20,0,50,50,,,
    selected,3,20,0,63,63,,,
    selected,4,0,90,70,70,,,
    hazard,5,0,1,20,20,,,shallower than the corners at lines 2 3 4; holds back 1
    hazard,7,-5,1,32,32,,,shallower than the corners at lines 2 3 4
    conflict,5,0,1,20,,1,10,crowds line 1 at depth 12
    conflict,7,-5,1,32,,1,10,crowds line 1 at depth 12
    omitted,6,4,1,30,,1,10,covered by line 1 at depth 12; held back by line 5
    soundings: selected 4, hazards 2, conflicts 2, omitted 1, held back 1
    """)
}
