// Hazards that a triangle hides.
import server/scenarios
import /src/main { charted, run_tool }
import /src/samples { reef, reef_with_shoal, rim }
import /src/sounding { max_number }

test "hidden soundings are restored, and their depths are rounded too" with scenarios {
  survey = reef + "0,1,49\n1,1,37\n0,-4,20\n0,-9,13\n"
  expect run_tool("-s 10 -r 5", survey) == charted("""
    selected,1,0,-8,12,10,,,
    selected,2,-20,0,50,50,,,
    selected,3,20,0,63,60,,,
    selected,4,0,90,70,70,,,
    hazard,6,1,1,37,35,,,shallower than the corners at lines 2 3 4
    hazard,5,0,1,49,45,,,shallower than the corners at lines 2 3 4
    conflict,6,1,1,37,,1,10,crowds line 1 at depth 12
    conflict,6,1,1,37,,5,10,crowds line 5 at depth 49
    conflict,5,0,1,49,,1,10,crowds line 1 at depth 12
    omitted,8,0,-9,13,,1,10,covered by line 1 at depth 12; outside the triangles
    omitted,7,0,-4,20,,1,10,covered by line 1 at depth 12
    soundings: selected 4, hazards 2, conflicts 3, omitted 2
    """)
}

test "without --lean, a shoal's whole flank is restored" with scenarios {
  expect run_tool("-s 10", reef_with_shoal) == charted("""
    selected,1,0,-8,12,12,,,
    selected,2,-20,0,50,50,,,
    selected,3,20,0,63,63,,,
    selected,4,0,90,70,70,,,
    hazard,6,0,1,20,20,,,shallower than the corners at lines 2 3 4
    hazard,5,3,1,25,25,,,shallower than the corners at lines 2 3 4
    hazard,7,-3,1,30,30,,,shallower than the corners at lines 2 3 4
    conflict,6,0,1,20,,1,10,crowds line 1 at depth 12
    conflict,6,0,1,20,,5,10,crowds line 5 at depth 25
    conflict,6,0,1,20,,7,10,crowds line 7 at depth 30
    conflict,5,3,1,25,,1,10,crowds line 1 at depth 12
    conflict,7,-3,1,30,,1,10,crowds line 1 at depth 12
    soundings: selected 4, hazards 3, conflicts 5, omitted 0
    """)
}

test "a square is cut in the way that shows its hazard" with scenarios {
  survey = "0,0,10\n20,0,50\n20,20,60\n0,20,70\n11,10,30\n"
  expect run_tool("-s 15", survey) == charted("""
    selected,1,0,0,10,10,,,
    selected,2,20,0,50,50,,,
    selected,3,20,20,60,60,,,
    selected,4,0,20,70,70,,,
    hazard,5,11,10,30,30,,,shallower than the corners at lines 2 3 4
    conflict,5,11,10,30,,1,15,crowds line 1 at depth 10
    conflict,5,11,10,30,,2,15,crowds line 2 at depth 50
    conflict,5,11,10,30,,3,15,crowds line 3 at depth 60
    conflict,5,11,10,30,,4,15,crowds line 4 at depth 70
    soundings: selected 4, hazards 1, conflicts 4, omitted 0
    """)
}

test "a triangle counts however long it is" with scenarios {
  survey = rim + "20,-2,14\n20,-{max_number},5\n"
  expect run_tool("-s 10", survey) == charted("""
    selected,6,20,-{max_number},5,5,,,
    selected,4,20,6,10,10,,,
    selected,1,0,0,50,50,,,
    selected,2,40,0,60,60,,,
    selected,3,20,60,70,70,,,
    omitted,5,20,-2,14,,4,10,covered by line 4 at depth 10
    soundings: selected 5, hazards 0, conflicts 0, omitted 1
    """)
}

test "a hazard is found in a survey that spans the whole range" with scenarios {
  (far, next) = (max_number, max_number - 1)
  input = "-{far},0,{far}\n{far},0,{far}\n0,{far},{far}\n0,-{far},-{far}\n0,0,{next}\n"
  expect run_tool("-s {far} -r 10", input).stdout.lines()[5..].join("\n") == """
    hazard,5,0,0,{next},{far - 9},,,shallower than the corners at lines 1 2 3
    conflict,5,0,0,{next},,4,{far},crowds line 4 at depth -{far}
    conflict,5,0,0,{next},,1,{far},crowds line 1 at depth {far}
    conflict,5,0,0,{next},,3,{far},crowds line 3 at depth {far}
    conflict,5,0,0,{next},,2,{far},crowds line 2 at depth {far}
    """
}
