// The whole output for many surveys, against the model's.
import server/scenarios
import /src/main { run_tool, upside_down }
import /src/model
import /src/samples {
  Sample, SmallDepth, SmallDistance, deep_lines, shoals, straight_track, survey_of, text_of,
}
import /src/sounding { Sounding }
import /src/spacing { Band, Spacing }

fn without_corners(row: Str) -> Text {
  (start, some(lines)) = row.cut_text("the corners at lines") else return row
  "{start}the corners{lines[lines.bytes.find_or_end(';')..]}"
}

// What's expected on standard error, given the model's rows.
fn messages(survey: [Sounding], rows: [Text], is_lean: Bool, keep: [Int]) -> Text {
  counts = ["selected", "hazard", "conflict", "omitted"].map(
    kind => rows.count(row => row.starts_with(kind))
  )
  kept = if keep.is_empty() { "" } else { ", kept {rows.count(row => row.starts_with("kept"))}" }
  held_back = if is_lean {
    ", held back {rows.count(row => row.contains("held back"))}"
  } else {
    ""
  }

  (negative, others) = (survey.count(each => each.depth < 0), survey.count(each => each.depth >= 0))
  warning = if negative > others { "{upside_down}\n" } else { "" }
  "{warning}soundings: selected {counts[0]}, hazards {counts[1]}{kept}, "
    + "conflicts {counts[2]}, omitted {counts[3]}{held_back}\n"
}

// Runs the command with and without --lean, and with and without keeping these lines.
fn expect_the_models_tables(survey: [Sounding], spacing: Spacing, step: Int, lines: [Int]) {
  bands = spacing.bands.map(band => " -b {band}").join("")
  for is_lean in [false, true] {
    for keep in [lines[..0], lines] {
      lean = if is_lean { " --lean" } else { "" }
      requests = keep.map(line => " -k {line}").join("")
      result = run_tool("-s {spacing.base} -r {step}{bands}{lean}{requests}", text_of(survey))
      rows = model.rows(survey, spacing, step, is_lean, keep)
      expect result.exit_code == 0
      expect result.stdout.lines()[1..].map(row => without_corners(row)) == rows
      expect result.stderr == messages(survey, rows, is_lean, keep)
    }
  }
}

test "any small survey's tables are the model's" (
  samples: List<(Sample, Bool)>,
  numbers: [SmallDistance; 3],
  from: SmallDepth,
) with scenarios {
  [base, distance, step] = numbers
  survey = survey_of(samples.map(each => each.0))
  keep = survey.map(each => Int(each.line)).filter(line => samples[line - 1].1)
  expect_the_models_tables(survey, Spacing { base, bands: [Band { from, distance }] }, step, keep)
}

// Seeds 36 and 57 need a second search. In the six after 57, a held-back sounding is later
// restored, or is held back again.
test "the tables of shoals are the model's" with scenarios {
  seed = each(
    List.filled_by(40, i => i)
      + List.filled_by(40, i => 1780 + i)
      + [57, 88, 97, 171, 269, 323, 352]
  )
  (survey, spacing) = shoals(seed)
  for step in Set.of([1, 4, 1 + seed % 7]) {
    expect_the_models_tables(survey, spacing, step, deep_lines)
  }
}

test "the tables of straight tracks are the model's" with scenarios {
  seed = each(0..150)
  (survey, spacing) = straight_track(seed)
  expect_the_models_tables(survey, spacing, 1 + seed % 7, List.filled_by(1 + seed % 5, i => i + 1))
}
