// The spacing at each depth, and the depths that are printed.
import server/scenarios
import /src/main { charted, run_tool }
import /src/samples { shoals, text_of }

test "bands set the spacing, even above the datum" with scenarios {
  survey = "0,0,-15\n3,4,-2\n20,0,-1\n28,0,7\n100,0,104\n130,0,104\n"
  expect run_tool("--spacing 5 --band 100:30 --band -3:8", survey) == charted("""
    selected,1,0,0,-15,-15,,,
    selected,3,20,0,-1,-1,,,
    selected,5,100,0,104,104,,,
    omitted,2,3,4,-2,,1,5,covered by line 1 at depth -15; outside the triangles
    omitted,4,28,0,7,,3,8,covered by line 3 at depth -1; outside the triangles
    omitted,6,130,0,104,,5,30,covered by line 5 at depth 104; outside the triangles
    soundings: selected 3, hazards 0, conflicts 0, omitted 3
    """)
}

test "the order of the bands doesn't matter" with scenarios {
  var bands: List<Text> = ["-b 3:9", "-b 10:2", "-b 25:7", "-b 41:4"]
  (survey, _) = shoals(0)
  input = text_of(survey)
  in_order = bands.join(" ")
  bands.swap(each(0..3), 3)
  result = run_tool("-s 5 {bands.join(" ")}", input)
  expect result.exit_code == 0 and result == run_tool("-s 5 {in_order}", input)
}

test "depths are rounded only when they're printed" with scenarios {
  expect run_tool("-s 5 --round 10", "0,0,19\n1,0,18\n50,0,-1\n") == charted("""
    selected,3,50,0,-1,-10,,,
    selected,2,1,0,18,10,,,
    omitted,1,0,0,19,,2,5,covered by line 2 at depth 18; outside the triangles
    soundings: selected 2, hazards 0, conflicts 0, omitted 1
    """)
}
