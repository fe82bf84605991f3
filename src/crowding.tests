import ./model
import ./samples { shoals, sounding_at }

test "conflicts are the model's" {
  var count = 0
  for seed in 0..500 {
    (survey, spacing) = shoals(seed)
    chart = Chart(survey, spacing)
    hazards = chart.hazards.map(hazard => hazard.sounding)
    found = find_conflicts(chart, spacing).map(conflict => (conflict.hazard, conflict.other))
    expect found == model.conflicts(chart.selected, hazards, spacing)
    count += found.size

    printed = chart.printed()
    for sounding in printed {
      expect printed.any(other => other != sounding and model.is_crowded(sounding, other, spacing))
        == found.any(((a, b)) => sounding == a or sounding == b)
    }
  }

  expect count >= 100
}

test "hazards at one position are all kept, and conflict with the shallowest" {
  survey = [
    sounding_at(0, -8, 10, 1),
    sounding_at(-20, 0, 50, 2),
    sounding_at(20, 0, 60, 3),
    sounding_at(0, 90, 70, 4),
    sounding_at(0, 1, 49, 5),
    sounding_at(0, 1, 30, 6),
    sounding_at(0, 1, 30, 7),
  ]
  spacing = Spacing { base: 10 }
  conflicts = find_conflicts(Chart(survey, spacing), spacing)
  expect conflicts.map(each => "{each.hazard.line}-{each.other.line}").join(" ")
    == "6-1 6-7 6-5 7-1 5-1"
}
