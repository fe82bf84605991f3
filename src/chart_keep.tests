import ./model
import ./outline { OuterEdge }
import ./samples { cove, deep_lines, headland, parse, shoals, sounding_at }

// The peak on line 1 is a corner of the only triangle, until the deep water beside it is kept.
test "a sounding that a kept one hides is restored, unless it's named too" {
  (deep, shoal) = (sounding_at(0, 4, 90, 4), sounding_at(0, 9, 20, 5))
  survey = parse(cove) + [deep, shoal]
  (spacing, style) = (Spacing { base: 10 }, each(Style.full, Style.lean(10)))
  expect Chart(survey, spacing, style).added().is_empty()

  chart = Chart(survey, spacing, style, [4])
  expect chart.kept == [deep] and chart.hazards.map(hazard => hazard.sounding) == [shoal]
  expect Chart(survey, spacing, style, [4, 5]).kept == [shoal, deep]
}

test "a sounding that a kept one's outline hides is restored" {
  (deep, shoal) = (sounding_at(5, -8, 90, 4), sounding_at(8, -4, 20, 5))
  survey = parse(cove) + [deep, shoal]
  (spacing, style) = (Spacing { base: 10 }, each(Style.full, Style.lean(10)))
  expect Chart(survey, spacing, style).added().is_empty()
  expect Chart(survey, spacing, style, [4]).hazards
    == [Hazard { sounding: shoal, screen: :outline(OuterEdge { start: deep, end: survey[2] }) }]
}

// The kept 57 is the outline's corner, and the shoal is just beyond it.
test "a sounding that's off a corner is a hazard only if it's shallower than what counts there" {
  (style, counted) = each((Style.full, 57), (Style.lean(1), 57), (Style.lean(10), 50))
  (corner, shoal) = (sounding_at(-3, -3, 57, 4), sounding_at(-5, -5, counted - each(0, 1), 5))
  hazards = Chart(parse(headland) + [corner, shoal], Spacing { base: 10 }, style, [4]).hazards
  expect hazards
    == if shoal.depth < counted { [Hazard { sounding: shoal, screen: :off(corner) }] } else { [] }
}

test "keeping soundings only adds to a chart, and leaves nothing hidden" {
  lean_step: Step? = each(none, 4)
  style = style_of(lean_step)
  var with_more_hazards = 0
  for seed in 0..100 {
    (survey, spacing) = shoals(seed)
    (before, after) = (Chart(survey, spacing, style), Chart(survey, spacing, style, deep_lines))
    expect after.selected == before.selected
    expect after.hazards[..before.hazards.size] == before.hazards
    expect deep_lines.all(line => after.printed().count(each => each.line == line) == 1)
    expect model.searches(survey, after.printed(), spacing, lean_step).is_empty()
    for Omission { sounding, .. } in after.omitted {
      expect after.printed()
        .all(each => each.position != sounding.position or each.depth <= sounding.depth)
    }

    if after.hazards.size > before.hazards.size { with_more_hazards += 1 }
  }

  expect with_more_hazards >= 50
}
