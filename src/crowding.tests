import ./model
import ./samples { Sample, parse, reef, shoals, survey_of }

test "conflicts are the model's" {
  var count = 0
  for seed in 0..500 {
    (survey, spacing) = shoals(seed)
    chart = Chart(survey, spacing)
    hazards = chart.hazards.map(hazard => hazard.sounding)
    found = find_conflicts(chart, spacing).map(conflict => (conflict.added, conflict.other))
    expect found == model.conflicts(chart.selected, hazards, spacing)
    count += found.size

    printed = chart.printed()
    for sounding in printed {
      expect printed.any(other => other != sounding and model.is_crowded(sounding, other, spacing))
        == found.any(((a, b)) => sounding == a or sounding == b)
    }
  }

  expect count >= 100
}

// A position is always joined to its nearest, so this needs no rule on which edges there are.
test "a kept number never overprints one at the nearest position without a conflict" (
  samples: List<Sample>,
  is_track: Bool,
) {
  survey =
    survey_of(samples.map(each => if is_track { Sample { ..each, y: -each.x } } else { each }))
  spacing = Spacing { base: 7 }
  chart = Chart(survey, spacing, :full, survey.map(each => Int(each.line)))
  listed = find_conflicts(chart, spacing)
    .filter(each => not chart.selected.has(each.other))
    .map(each => (each.added.position, each.other.position))
  for kept in chart.kept {
    here = kept.position
    nearest = kept.nearest(survey.filter(each => each.position != here)) else continue
    there = nearest.position
    if model.is_crowded(kept, nearest, spacing) and chart.kept.any(each => each.position == there) {
      expect listed.has((here, there)) or listed.has((there, here))
    }
  }
}

test "hazards at one position are all printed, and conflict with the shallowest" {
  survey = parse(reef + "0,1,49\n0,1,30\n0,1,30\n")
  spacing = Spacing { base: 10 }
  conflicts = find_conflicts(Chart(survey, spacing), spacing)
  expect conflicts.map(each => "{each.added.line}-{each.other.line}").join(" ")
    == "6-1 6-7 6-5 7-1 5-1"
}
