// Whether the outline through these corners is the hull of them and of `others`.
fn is_outline(corners: [(Int, Int)], others: [(Int, Int)] = []) -> Bool {
  points = (corners + others).map(((x, y)) => Position { x, y })
  borders = List.filled_by(corners.size, i => Border {
    face: i,
    start: points[i],
    end: points[(i + 1) % corners.size],
  })

  is_hull(borders, points)
}

const square: List<(Int, Int)> = [(0, 0), (2, 0), (4, 0), (4, 4), (0, 4), (0, 2)]

test "a hull has every point inside it or on it" {
  (x, y) = (each(-1..6), each(-1..6))
  expect is_outline(square, [(x, y)]) == (0 <= x <= 4 and 0 <= y <= 4)
}

test "an outline with a dent in any side is refused" {
  (at, dent) = each((1, (2, 1)), (2, (3, 2)), (3, (2, 3)), (4, (1, 2)))
  var corners: List<(Int, Int)> = [(0, 0), (4, 0), (4, 4), (0, 4)]
  corners.insert(at, dent)
  expect not is_outline(corners)
}

test "an outline that's missing, is backward or goes around twice is refused" {
  expect not is_outline([], square)
  expect not is_outline(square.reversed())
  expect not is_outline(square + square)
  expect not is_outline([(0, 0), (8, 5), (-2, 5), (6, 0), (3, 9)])
}
