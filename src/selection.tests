import ./samples { Sample, SampleSpacing, sounding_at, survey_of }
import ./sounding { max_number }
import ./spacing { Band }

test "only a selected sounding can cover another" {
  survey = [sounding_at(20, 0, 3), sounding_at(10, 0, 2), sounding_at(0, 0, 1)]
  expect select(survey, Spacing { base: 10 }) == Selection {
    selected: [survey[2], survey[0]],
    omitted: [Omission { sounding: survey[1], cover: survey[2] }],
  }
}

test "an omission names its nearest cover" {
  survey = [sounding_at(-6, 0, 1), sounding_at(5, 0, 2), sounding_at(0, 0, 3)]
  expect select(survey, Spacing { base: 10 }).omitted[0].cover == survey[1]
}

test "a band thins deep water more" {
  survey = [
    sounding_at(0, 0, 5),
    sounding_at(20, 0, 6),
    sounding_at(40, 0, 50),
    sounding_at(60, 0, 51),
  ]
  spacing = Spacing { base: 10, bands: [Band { from: 50, distance: 100 }] }
  expect select(survey, spacing).selected == survey[..3]
}

test "the ends of the range can be selected" {
  survey = [
    sounding_at(max_number, max_number, -max_number),
    sounding_at(-max_number, -max_number, max_number),
  ]
  expect select(survey, Spacing { base: each(1, max_number) }).selected == survey
}

test "the survey's order doesn't matter" (samples: List<Sample>, sample: SampleSpacing) {
  forward = select(survey_of(samples), sample.spacing()).selected
  backward = select(survey_of(samples.reversed()), sample.spacing()).selected
  expect forward.map(each => (each.position, each.depth))
    == backward.map(each => (each.position, each.depth))
}
