import ./model
import ./samples { Sample, sounding_at, survey_of }
import ./sounding { max_number }

// The edges through these corners, which go counterclockwise. A corner's line is its index.
fn edges_through(corners: [(Int, Int)]) -> List<OuterEdge> {
  soundings = List.filled_by(corners.size, i => sounding_at(corners[i].0, corners[i].1, 0, i))
  List.filled_by(corners.size, i => OuterEdge {
    start: soundings[i],
    end: soundings[(i + 1) % corners.size],
  })
}

fn faced_index(corners: [(Int, Int)], x: Int, y: Int) -> Int? {
  Ring(edges_through(corners)).faced_from(Position { x, y })?.start.line
}

test "an edge is faced from strictly outside it, and strictly between its ends" {
  square: List<(Int, Int)> = [(0, 0), (4, 0), (8, 0), (8, 8), (0, 8)]
  expect faced_index(square, 1, -1) == 0 and faced_index(square, 5, -99) == 1
  expect faced_index(square, 9, 7) == 2 and faced_index(square, -1, 1) == 4

  (x, y) = each((1, 0), (1, 1), (0, -1), (4, -1), (8, -1), (9, -1), (9, 8))
  expect faced_index(square, x, y) is none
}

test "one unit decides whether an edge of any length is faced" {
  far = each(9, max_number)
  corners: List<(Int, Int)> = [(-far, 1 - far), (far - 1, far), (-far, far)]
  expect faced_index(corners, far, -far) == 0
  expect faced_index(corners, 0, 0) == 0 and faced_index(corners, 0, 1) is none
  expect faced_index(corners, far, far - 2) == 0 and faced_index(corners, far, far - 1) is none
  expect faced_index(corners, 2 - far, -far) == 0 and faced_index(corners, 1 - far, -far) is none
}

fn expect_the_models(edges: [OuterEdge], reach: Int) {
  outline = Ring(edges)
  for x in -reach..=reach {
    for y in -reach..=reach {
      probe = sounding_at(x, y, 0)
      faced = edges.filter(edge => model.faces(probe, (edge.start, edge.end)))
      expect faced.size <= 1 and outline.faced_from(probe.position) == faced.first()
      if edges.any(edge => model.area(edge.start, edge.end, probe) < 0) {
        nearest = probe.nearest(edges.map(edge => edge.start))
        expect outline.corner_at(probe.position) == if faced.is_empty() { nearest } else { none }
      }
    }
  }
}

test "around any small survey, the edge or corner that's found is the model's" (
  samples: List<Sample>,
) {
  edges = model.outline(model.triangles(survey_of(samples)))
  expect_the_models(edges.map(((start, end)) => OuterEdge { start, end }), 20)
}

test "around a long, thin outline, the edge or corner that's found is the model's" {
  (a, b, c, d) = each((1, 0, 0, 1), (0, -1, 1, 0), (-1, 0, 0, -1), (1, 1, -1, 1), (1, 2, 0, 1))
  parabola = List.filled_by(13, i => (i - 6, (i - 6) * (i - 6) - 18))
  expect_the_models(edges_through(parabola.map(((x, y)) => (a * x + b * y, c * x + d * y))), 60)
}
