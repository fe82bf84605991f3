// Hazards that face an edge of the triangles' outline, or are off one of its corners.
import server/scenarios
import /src/main { charted, run_tool }
import /src/samples { headland, rim }

test "a shoal that faces an outline edge is restored, rounded and in conflict" with scenarios {
  survey = rim + "20,-2,14\n"
  expect run_tool("-s 10 -r 5", survey) == charted("""
    selected,4,20,6,10,10,,,
    selected,1,0,0,50,50,,,
    selected,2,40,0,60,60,,,
    selected,3,20,60,70,70,,,
    hazard,5,20,-2,14,10,,,shallower than the outline at lines 1 2
    conflict,5,20,-2,14,,4,10,crowds line 4 at depth 10
    soundings: selected 4, hazards 1, conflicts 1, omitted 0
    """)
}

test "a sounding that's as deep as an end of its edge stays omitted" with scenarios {
  survey = rim + "18,-2,50\n22,-2,55\n"
  expect run_tool("-s 10", survey) == charted("""
    selected,4,20,6,10,10,,,
    selected,1,0,0,50,50,,,
    selected,2,40,0,60,60,,,
    selected,3,20,60,70,70,,,
    omitted,5,18,-2,50,,4,10,covered by line 4 at depth 10; outside the triangles
    omitted,6,22,-2,55,,4,10,covered by line 4 at depth 10; outside the triangles
    soundings: selected 4, hazards 0, conflicts 0, omitted 2
    """)
}

test "a corner splits a straight side, and the shallower end is named first" with scenarios {
  survey = "0,0,60\n40,0,50\n70,0,5\n25,60,70\n20,6,10\n20,-2,14\n64,-3,8\n"
  expect run_tool("-s 10", survey) == charted("""
    selected,3,70,0,5,5,,,
    selected,5,20,6,10,10,,,
    selected,2,40,0,50,50,,,
    selected,1,0,0,60,60,,,
    selected,4,25,60,70,70,,,
    hazard,6,20,-2,14,14,,,shallower than the outline at lines 2 1
    conflict,6,20,-2,14,,5,10,crowds line 5 at depth 10
    omitted,7,64,-3,8,,3,10,covered by line 3 at depth 5; outside the triangles
    soundings: selected 5, hazards 1, conflicts 1, omitted 1
    """)
}

test "ends of equal depth are named by x, then y" with scenarios {
  (input, lines) = each(
    ("40,0,50\n0,0,50\n20,60,70\n20,6,10\n20,-2,14\n", "2 1"),
    ("40,0,50\n0,1,50\n20,-60,70\n20,-6,10\n20,2,14\n", "2 1"),
    ("0,0,50\n0,40,50\n60,20,70\n6,20,10\n-2,20,14\n", "1 2"),
    ("0,40,50\n0,0,50\n-60,20,70\n-6,20,10\n2,20,14\n", "2 1"),
  )
  expect run_tool("-s 10", input).stdout.contains("the outline at lines {lines}\n")
}

test "\"outside the triangles\" refers to the finished chart's outline" with scenarios {
  survey = rim + "20,-3,14\n21,-1,52\n23,-3,51\n19,1,12\n"
  expect run_tool("-s 10", survey) == charted("""
    selected,4,20,6,10,10,,,
    selected,1,0,0,50,50,,,
    selected,2,40,0,60,60,,,
    selected,3,20,60,70,70,,,
    hazard,5,20,-3,14,14,,,shallower than the outline at lines 1 2
    conflict,5,20,-3,14,,4,10,crowds line 4 at depth 10
    omitted,8,19,1,12,,4,10,covered by line 4 at depth 10
    omitted,7,23,-3,51,,4,10,covered by line 4 at depth 10; outside the triangles
    omitted,6,21,-1,52,,4,10,covered by line 4 at depth 10
    soundings: selected 4, hazards 1, conflicts 1, omitted 3
    """)
}

test "a hazard at the rim makes triangles that are searched too" with scenarios {
  survey = "0,0,50\n23,0,60\n27,11,65\n25,13,45\n18,6,15\n10,4,5\n13,9,25\n"
  expect run_tool("-s 10", survey) == charted("""
    selected,6,10,4,5,5,,,
    selected,4,25,13,45,45,,,
    selected,1,0,0,50,50,,,
    selected,2,23,0,60,60,,,
    hazard,7,13,9,25,25,,,shallower than the outline at lines 4 1
    hazard,5,18,6,15,15,,,shallower than the corners at lines 7 2 4
    conflict,5,18,6,15,,6,10,crowds line 6 at depth 5
    conflict,5,18,6,15,,7,10,crowds line 7 at depth 25
    conflict,5,18,6,15,,4,10,crowds line 4 at depth 45
    conflict,5,18,6,15,,2,10,crowds line 2 at depth 60
    conflict,7,13,9,25,,6,10,crowds line 6 at depth 5
    omitted,3,27,11,65,,4,10,covered by line 4 at depth 45; outside the triangles
    soundings: selected 4, hazards 2, conflicts 5, omitted 1
    """)
}

test "a shoal that's off a deeper corner is restored" with scenarios {
  survey = headland + "-6,-6,90\n-7,-7,11\n"
  expect run_tool("-s 10 -k 4", survey) == charted("""
    selected,1,0,0,10,10,,,
    selected,2,40,0,40,40,,,
    selected,3,20,35,50,50,,,
    hazard,5,-7,-7,11,11,,,shallower than the outline at line 4
    kept,4,-6,-6,90,90,,,kept on request
    conflict,5,-7,-7,11,,1,10,crowds line 1 at depth 10
    conflict,5,-7,-7,11,,4,10,crowds line 4 at depth 90
    conflict,4,-6,-6,90,,1,10,crowds line 1 at depth 10
    soundings: selected 3, hazards 1, kept 1, conflicts 3, omitted 0
    """)
}

test "off a corner, a lean chart goes by the printed number, and holds finds back" with scenarios {
  survey = headland + "-3,-3,57\n-5,-7,20\n-6,-8,30\n-8,-3,50\n"
  expect run_tool("-s 10 -r 10 -l -k 4", survey) == charted("""
    selected,1,0,0,10,10,,,
    selected,2,40,0,40,40,,,
    selected,3,20,35,50,50,,,
    hazard,5,-5,-7,20,20,,,shallower than the outline at line 4; holds back 1
    kept,4,-3,-3,57,50,,,kept on request
    conflict,5,-5,-7,20,,1,10,crowds line 1 at depth 10
    conflict,5,-5,-7,20,,4,10,crowds line 4 at depth 57
    conflict,4,-3,-3,57,,1,10,crowds line 1 at depth 10
    omitted,6,-6,-8,30,,1,10,covered by line 1 at depth 10; held back by line 5; outside the triangles
    omitted,7,-8,-3,50,,1,10,covered by line 1 at depth 10; outside the triangles
    soundings: selected 3, hazards 1, kept 1, conflicts 3, omitted 2, held back 1
    """)
}
