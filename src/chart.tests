import ./model
import ./samples { Sample, SampleSpacing, shoals, sounding_at, survey_of }
import ./spacing { Band }

fn restored(survey: [Sounding], spacing: Spacing) -> List<Sounding> {
  Chart(survey, spacing).hazards.map(hazard => hazard.sounding)
}

// A deep triangle, and a peak below its bottom edge that covers the middle of that edge.
fn is_restored(sounding: Sounding) -> Bool {
  survey = [
    sounding_at(-20, 0, 50),
    sounding_at(20, 0, 60),
    sounding_at(0, 90, 70),
    sounding_at(0, -8, 10),
    sounding,
  ]
  restored(survey, Spacing { base: 10 }) == [sounding]
}

test "a hazard is shallower than all three corners" {
  expect is_restored(sounding_at(0, 1, 49))
  expect not is_restored(sounding_at(0, 1, 50))
  expect not is_restored(sounding_at(0, -1, 11))
}

test "on an edge, either triangle can hide a sounding" { expect is_restored(sounding_at(0, 0, 49)) }

test "a sounding outside the triangles isn't a hazard" {
  expect not is_restored(sounding_at(0, -9, 11))
}

// Returns how many searches found a hazard.
fn compare_with_model(survey: [Sounding], spacing: Spacing) -> Int {
  chart = Chart(survey, spacing)
  expect chart.selected == model.selected(survey, spacing)
  searches = model.searches(survey, chart.selected)
  expect chart.hazards.map(hazard => hazard.sounding) == searches.flat_map(found => found)
  expect chart.hazards.all(hazard => model.holds(hazard.triangle.corners, hazard.sounding))

  // However a reader joins soundings that are on one circle, nothing is hidden.
  for printed in [chart.selected, chart.printed()] {
    every_way = model.triangles(printed, breaks_ties: false)
    expect not chart.omitted.any(omission => model.is_hidden(omission.sounding, every_way))
  }

  searches.size
}

test "any small survey's chart is the model's" (samples: List<Sample>, sample: SampleSpacing) {
  _ = compare_with_model(survey_of(samples), sample.spacing())
}

test "charts of shoals are the model's" {
  var with_hazards = 0
  for seed in 0..500 {
    (survey, spacing) = shoals(seed)
    if compare_with_model(survey, spacing) > 0 { with_hazards += 1 }
  }

  expect with_hazards >= 50
}

// Only about one seed in a thousand needs a second search.
test "a sounding that a restored hazard hides is restored too" {
  (survey, spacing) = shoals(each(1804, 3877, 4347, 4725, 5160, 5365, 6005, 9420))
  expect compare_with_model(survey, spacing) == 2
}

// A ridge that zigzags so that each hazard's triangles hide just the next one. NOTES.md has an open
// question on the time that a long one takes.
test "the search is repeated however many times it takes" {
  (count, unit) = (20, 1_000_000_000)
  around = [
    (0, -5, -1),
    (-500, 450, 0),
    (-100, 0, 99),
    (100, 0, 99),
    (-160, 15, 99),
    (160, 15, 99),
    (0, 600, 99),
  ].map(((x, y, depth)) => sounding_at(x * unit, y * unit, depth * count))
  var ridge = List<Sounding>(), x = -30 * unit, y = 420 * unit + 5
  for i in 0..count {
    ridge.push(sounding_at(x, y, count - i))
    toward = if i % 2 == 0 { 100 * unit } else { -100 * unit }
    x += (toward - x) / (50 * count)
    y += 30 - y / (50 * count)
  }

  bands = [Band { from: 0, distance: 490 * unit }, Band { from: 1, distance: 5 }]
  expect restored(around + ridge, Spacing { base: 5, bands }) == ridge
}
