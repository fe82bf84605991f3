import ./model
import ./samples { Sample, sounding_at, survey_of }

fn triangles_of(soundings: [Sounding]) -> List<[Sounding; 3]> {
  mesh = Mesh(soundings)
  mesh.faces
    .filter(face => face.hull_edge() is none)
    .map(face => mesh.triangle(face).from_shallowest().corners)
}

fn lines_of(triangles: [[Sounding; 3]]) -> List<List<Int>> {
  triangles.map(corners => corners.map(corner => Int(corner.line))).sorted()
}

test "the triangles are the model's" (samples: List<Sample>) {
  survey = survey_of(samples)
  expect lines_of(triangles_of(survey)) == lines_of(model.triangles(survey))
}

test "on a full grid, where every square is a tie, they're the model's" (depths: [u8; 16]) {
  survey = List.filled_by(16, i => sounding_at(i % 4, i / 4, depths[i], i + 1))
  expect triangles_of(survey).size == 18
  expect lines_of(triangles_of(survey)) == lines_of(model.triangles(survey))
}

test "the unit of distance doesn't change the triangles" (samples: [Sample; 9]) {
  scale = 123_456_789_012_345_678
  survey = survey_of(samples)
  scaled = survey.map(
    each => sounding_at(each.position.x * scale, each.position.y * scale, each.depth, each.line)
  )
  expect lines_of(triangles_of(scaled)) == lines_of(triangles_of(survey))
}

test "soundings on one line make no triangles" {
  expect triangles_of(List.filled_by(each(0..5), i => sounding_at(i, 2 * i, 7, i + 1))).is_empty()
}

test "a search finds just the triangles that hold a position" (samples: List<Sample>) {
  survey = survey_of(samples)
  mesh = Mesh(survey)
  all = triangles_of(survey)
  for x in -9..=9 {
    for y in -9..=9 {
      probe = sounding_at(x, y, 0)
      found = mesh.triangles_at(probe.position).map(triangle => triangle.corners)
      expect lines_of(found) == lines_of(all.filter(corners => model.holds(corners, probe)))
    }
  }
}
