import ./model
import ./samples {
  Sample, SampleSpacing, SmallDistance, parse, reef, shoals, sounding_at, survey_of,
}
import ./spacing { Band }

fn style_of(lean_step: Step?) -> Style {
  if lean_step is some(step) { :lean(step) } else { :full }
}

fn restored(survey: [Sounding], spacing: Spacing, style: Style = :full) -> List<Sounding> {
  Chart(survey, spacing, style).hazards.map(hazard => hazard.sounding)
}

fn is_restored(sounding: Sounding) -> Bool {
  restored(parse(reef) + [sounding], Spacing { base: 10 }) == [sounding]
}

test "a hazard is shallower than all three corners" {
  expect is_restored(sounding_at(0, 1, 49))
  expect not is_restored(sounding_at(0, 1, 50))
  expect not is_restored(sounding_at(0, -1, 13))
}

test "on an edge, either triangle can hide a sounding" { expect is_restored(sounding_at(0, 0, 49)) }

test "a sounding that's off a shallower corner isn't a hazard" {
  expect not is_restored(sounding_at(0, -9, 13))
}

// Expects the chart's selection, hazards and holders to be the model's, and nothing to be hidden.
// Returns how many searches found a hazard.
fn count_checked_searches(survey: [Sounding], spacing: Spacing, lean_step: Step? = none) -> Int {
  chart = Chart(survey, spacing, style_of(lean_step))
  expect chart.selected == model.selected(survey, spacing)
  searches = model.searches(survey, chart.selected, spacing, lean_step)
  expect chart.hazards.map(hazard => hazard.sounding)
    == searches.flat_map(search => search.restored)
  for Omission { sounding, .. } in chart.omitted {
    expect chart.holders.get(sounding) == model.holders(sounding, searches).last()
  }

  for hazard in chart.hazards {
    expect match hazard.screen {
      :corners(triangle) => model.holds(triangle.corners, hazard.sounding)
      :outline(edge) => model.faces(hazard.sounding, (edge.start, edge.end))
      :off(corner) => chart.printed().has(corner) and hazard.sounding.depth < corner.depth
    }
  }

  // However a reader joins soundings that are on one circle, nothing is hidden, except that the
  // selection may hide what was held back.
  omitted = chart.omitted.map(omission => omission.sounding)
  never_held = omitted.filter(sounding => model.holders(sounding, searches).is_empty())
  for (printed, shown) in [(chart.selected, never_held), (chart.printed(), omitted)] {
    every_way = model.triangles(printed, breaks_ties: false)
    expect not shown.any(sounding => model.is_hidden(sounding, every_way, lean_step))
    edges = model.outline(model.triangles(printed))
    expect shown.all(sounding => model.hiding_edges(sounding, edges, lean_step).is_empty())
  }

  searches.size
}

test "any small survey's charts are the model's" (
  samples: List<Sample>,
  sample: SampleSpacing,
  step: SmallDistance,
) {
  _ = count_checked_searches(survey_of(samples), sample.spacing())
  _ = count_checked_searches(survey_of(samples), sample.spacing(), step)
}

test "charts of shoals are the model's" {
  is_lean = each(false, true)
  var with_hazards = 0, with_rim_hazards = 0, with_held_back = 0
  for seed in 0..500 {
    (survey, spacing) = shoals(seed)
    lean_step: Step? = if is_lean { 1 + seed % 7 } else { none }
    if count_checked_searches(survey, spacing, lean_step) > 0 { with_hazards += 1 }
    chart = Chart(survey, spacing, style_of(lean_step))
    if chart.hazards.any(each => each.screen is :outline(_)) { with_rim_hazards += 1 }
    if not chart.holders.is_empty() { with_held_back += 1 }
  }

  expect with_hazards >= 50 and with_rim_hazards >= 50
  expect if is_lean { with_held_back >= 50 } else { with_held_back == 0 }
}

// Only about one seed in 250 needs a second search.
test "a sounding that a restored hazard hides is restored too" {
  (survey, spacing) = shoals(each(36, 57, 3877, 4347, 4725, 5160, 5365, 6005, 9420))
  expect count_checked_searches(survey, spacing) == 2
}

test "one search finds hazards both in a triangle and facing the outline" {
  (survey, spacing) = shoals(1804)
  expect count_checked_searches(survey, spacing) == 1
  expect Chart(survey, spacing).hazards.map(each => each.screen is :outline(_))
    == [false, true, true]
}

// The 30 pushes the outline out past the 5, and then the 20 faces an edge from the 50 to the 30.
test "a sounding that a new outline hides is restored too" {
  (first, second) = (sounding_at(60, -10, 30), sounding_at(0, -10, 20))
  selection = [(-40, 0, 50), (0, 0, 5), (40, 0, 55), (80, 0, 60), (60, 6, 10), (20, 90, 70)].map(
    ((x, y, depth)) => sounding_at(x, y, depth)
  )
  spacing = Spacing { base: 20 }
  expect restored(selection + [second], spacing).is_empty()
  expect restored(selection + [second, first], spacing) == [first, second]
  expect count_checked_searches(selection + [second, first], spacing) == 2
}

// A ridge that zigzags so that each hazard's triangles hide just the next one. README.md warns of
// the time that a long one takes.
test "the search is repeated however many times it takes" {
  (count, unit) = (20, 1_000_000_000)
  around = [
    (0, -5, -1),
    (-500, 450, 0),
    (-100, 0, 99),
    (100, 0, 99),
    (-160, 15, 99),
    (160, 15, 99),
    (0, 600, 99),
  ].map(((x, y, depth)) => sounding_at(x * unit, y * unit, depth * count))
  var ridge = List<Sounding>(), x = -30 * unit, y = 420 * unit + 5
  for i in 0..count {
    ridge.push(sounding_at(x, y, count - i))
    toward = if i % 2 == 0 { 100 * unit } else { -100 * unit }
    x += (toward - x) / (50 * count)
    y += 30 - y / (50 * count)
  }

  bands = [Band { from: 0, distance: 490 * unit }, Band { from: 1, distance: 5 }]
  expect restored(around + ridge, Spacing { base: 5, bands }) == ridge
}

test "on a lean chart, a hazard is shallower than the printed numbers around it" {
  deep = [sounding_at(-20, 0, 57), sounding_at(20, 0, 63), sounding_at(0, 90, 70)]

  // The peak covers a position in the triangle, or one that faces its bottom edge.
  side = each(1, -1)
  survey = deep[..] + [sounding_at(0, -8 * side, 12)]
  (shoal, level) = (sounding_at(0, side, 49), sounding_at(0, side, 50))
  spacing = Spacing { base: 10 }
  expect restored(survey + [shoal], spacing, :lean(10)) == [shoal]
  expect restored(survey + [level], spacing, :lean(10)).is_empty()
  expect restored(survey + [level], spacing, each(Style.full, Style.lean(1))) == [level]
}

test "a held-back sounding that's still hidden is restored by a later search" {
  (survey, spacing) = shoals(each(88, 97, 171, 178, 183, 269))
  expect count_checked_searches(survey, spacing, 1) > 1
  chart = Chart(survey, spacing, :lean(1))
  expect chart.hazards.any(hazard => chart.holders.has(hazard.sounding))
}

test "a sounding that's held back twice names the later hazard" {
  (survey, spacing) = shoals(each(269, 323, 352, 498, 687, 704))
  expect count_checked_searches(survey, spacing, 1) > 1
  searches = model.searches(survey, model.selected(survey, spacing), spacing, 1)
  expect Chart(survey, spacing, :lean(1)).omitted
    .any(omission => model.holders(omission.sounding, searches).size > 1)
}

// Lines 5 and 6 are too far apart to hold each other back, and line 7 is within reach of both.
fn holder_of(x: Int, depth: Int, right_depth: Int) -> Int? {
  find = sounding_at(x, 1, depth, 7)
  survey = parse(reef + "-3,1,20\n3,1,{right_depth}\n") + [find]
  spacing = Spacing { base: 10, bands: [Band { from: 15, distance: 5 }] }
  Chart(survey, spacing, :lean(1)).holders.get(find)?.line
}

test "a find is held back by the nearest hazard that was already restored" {
  expect holder_of(1, 30, right_depth: 21) == 6
  expect holder_of(0, 30, right_depth: 19) == 6 and holder_of(0, 30, right_depth: 21) == 5
  expect holder_of(0, 30, right_depth: 20) == 5

  // Line 6 is nearer and as shallow, but its turn comes later.
  expect holder_of(2, 20, right_depth: 20) == 5
}
