import ./samples { sounding_at }

const banded = Spacing {
  base: 5,
  bands: [Band { from: 100, distance: 20 }, Band { from: 200, distance: 50 }],
}

test "a band starts at its own depth" {
  expect [-7, 99, 100, 199, 200, max_number].map(depth => Int(banded.at(depth)))
    == [5, 5, 20, 20, 50, 50]
}

test "the shallower sounding's spacing applies, up to and including that distance" {
  cover = sounding_at(0, 0, 99)
  expect banded.covers(cover, sounding_at(3, -4, 99))
  expect not banded.covers(cover, sounding_at(4, 4, 300))
  expect not banded.covers(cover, sounding_at(0, 0, 98))
}

test "distances are exact at the ends of the range" {
  widest = Spacing { base: max_number }
  cover = sounding_at(-max_number, -max_number, 0)
  expect widest.covers(cover, sounding_at(0, -max_number, 0))
  expect not widest.covers(cover, sounding_at(0, 1 - max_number, 0))
  expect not widest.covers(cover, sounding_at(max_number, max_number, 0))
}
