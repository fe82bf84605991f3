import ./model
import ./samples { Sample, sounding_at, survey_of }

fn triangles_of(soundings: [Sounding]) -> List<[Sounding; 3]> {
  net = Mesh(soundings).net
  net.faces
    .filter(face => face.border_edge() is none)
    .map(face => net.triangle(face).from_shallowest().corners)
}

fn lines_of(triangles: [[Sounding; 3]]) -> List<List<Int>> {
  triangles.map(corners => corners.map(corner => Int(corner.line))).sorted()
}

test "the triangles are the model's" (samples: List<Sample>) {
  survey = survey_of(samples)
  expect lines_of(triangles_of(survey)) == lines_of(model.triangles(survey))
}

test "on a full grid, where every square is a tie, they're the model's" (depths: [u8; 16]) {
  survey = List.filled_by(16, i => sounding_at(i % 4, i / 4, depths[i], i + 1))
  expect triangles_of(survey).size == 18
  expect lines_of(triangles_of(survey)) == lines_of(model.triangles(survey))
}

test "the unit of distance doesn't change the triangles" (samples: [Sample; 9]) {
  scale = 123_456_789_012_345_678
  survey = survey_of(samples)
  scaled = survey.map(
    each => sounding_at(each.position.x * scale, each.position.y * scale, each.depth, each.line)
  )
  expect lines_of(triangles_of(scaled)) == lines_of(triangles_of(survey))
}

test "soundings on one line make no triangles" {
  expect triangles_of(List.filled_by(each(0..5), i => sounding_at(i, 2 * i, 7, i + 1))).is_empty()
}

// Expects each of the triangles in `all` that holds `probe`, or at a corner, just the deepest.
fn expect_found(mesh: Mesh, all: [[Sounding; 3]], probe: Sounding) {
  found = mesh.triangles_at(probe.position).map(triangle => triangle.corners)
  holding = all.filter(corners => model.holds(corners, probe))
  if holding.any(corners => corners.any(corner => corner.position == probe.position)) {
    expect found.size == 1 and holding.has(found[0])
    expect holding.all(corners => corners[0].depth <= found[0][0].depth)
  } else {
    expect lines_of(found) == lines_of(holding)
  }
}

test "a search finds just the triangles that hold a position" (samples: List<Sample>) {
  survey = survey_of(samples)
  mesh = Mesh(survey)
  all = triangles_of(survey)
  for x in -9..=9 {
    for y in -9..=9 { expect_found(mesh, all, sounding_at(x, y, 0)) }
  }
}

type Pattern = grid | ring | wheel | parabola | slanted_tracks | line_and_point

fn Pattern.has(self, x: Int, y: Int) -> Bool {
  is_on_ring = x * x + y * y == 65 * 65  // 36 points are.
  match self {
    :grid => x % 10 == 0 and y % 10 == 0
    :ring => is_on_ring
    :wheel => is_on_ring or (x, y) == (0, 0)
    :parabola => y == x * x - 65
    :slanted_tracks => (x + 2 * y) % 60 == 0
    :line_and_point => x == 0 or (x, y) == (1, 7)
  }
}

fn Pattern.survey(self, flip: Int) -> List<Sounding> {
  var survey = List<Sounding>(), rng = random.new(flip)
  for x in -65..=65 {
    for y in -65..=65 {
      if @has(x * flip, y * flip) {
        survey.push(sounding_at(x, y, rng.below(4), survey.size + 1))
      }
    }
  }

  survey
}

test "regular patterns get Delaunay triangles, and one is found from each corner" {
  survey = each(Pattern.all).survey(each(1, -1))
  mesh = Mesh(survey)
  all = triangles_of(survey)
  expect not all.is_empty() and all.all(corners => model.is_delaunay(corners, survey))
  for sounding in survey { expect_found(mesh, all, sounding) }
}

test "soundings from anywhere in the range make a mesh that passes the checks" (
  survey: List<Sounding>,
) {
  var net = Net { vertices: vertices_of(survey) }
  net.join_vertices()
  expect net.passes_checks()
}

test "a search is right in a fan that's too wide to walk across" {
  length = 3 * max_search_steps
  survey = List.filled_by(length, i => sounding_at(i - length / 2, 24, 5, i + 1))
    + [sounding_at(0, 0, 1, length + 1)]
  mesh = Mesh(survey)
  all = triangles_of(survey)
  for x in -25..=25 {
    for y in -1..=25 { expect_found(mesh, all, sounding_at(x, y, 0)) }
  }
}

fn is_indexed(mesh: Mesh, position: Position) -> Bool {
  mesh.net.faces.is_empty() or mesh.net.home_passes(mesh.index.find(mesh.net, position), position)
}

fn expect_indexed_within(survey: [Sounding], reach: Int) {
  mesh = Mesh(survey)
  for x in -reach..=reach {
    for y in -reach..=reach { expect is_indexed(mesh, Position { x, y }) }
  }
}

test "the index is right in and around any small survey" (samples: List<Sample>) {
  expect_indexed_within(survey_of(samples), 10)
}

test "the index is right in and around regular patterns" {
  expect_indexed_within(each(Pattern.all).survey(each(1, -1)), 67)
}

test "the index is right anywhere in the range" (survey: List<Sounding>, others: List<Position>) {
  mesh = Mesh(survey)
  expect (survey.map(each => each.position) + others).all(position => is_indexed(mesh, position))
}

test "anywhere in the range, a position that's off a corner is off the nearest" (
  survey: List<Sounding>,
  probes: List<Sounding>,
) {
  mesh = Mesh(survey)
  for probe in probes.filter(each => mesh.triangles_at(each.position).is_empty()) {
    if mesh.corner_off(probe.position) is some(corner) { expect probe.nearest(survey) == corner }
  }
}

// A net of these triangles, whose faces are linked wherever they have an edge in common.
fn net_of(points: [(Int, Int)], triangles: [[Int; 3]]) -> Net {
  var all = copy triangles
  for corners in triangles {
    for edge in 0..3 {
      (start, end) = (corners[next(edge)], corners[edge])
      if find_edge(triangles, start, end) is none { all.push([start, end, far_away]) }
    }
  }

  face_at =
    List.filled_by(points.size, vertex => triangles.find_where(each => each.has(vertex)) else 0)
  Net {
    vertices: points.map(((x, y)) => sounding_at(x, y, 0)),
    faces: all.map(corners => linked_face(corners, all)),
    face_at,
    deepest_at: face_at,
  }
}

fn linked_face(corners: [Int; 3], all: [[Int; 3]]) -> Face {
  [a, b, c] = corners
  neighbors = [
    find_edge(all, b, a) else 0,
    find_edge(all, c, b) else 0,
    find_edge(all, a, c) else 0,
  ]
  Face { corners, neighbors }
}

fn find_edge(triangles: [[Int; 3]], start: Int, end: Int) -> Int? {
  triangles.find_where(corners => corners.find(start) is some(at) and corners[next(at)] == end)
}

// A square's corners, counterclockwise, and a fifth point.
fn square_and(x: Int, y: Int) -> List<(Int, Int)> { [(0, 0), (8, 0), (8, 8), (0, 8), (x, y)] }

const wheel = [[0, 1, 4], [1, 2, 4], [2, 3, 4], [3, 0, 4]]

test "the checks refuse a triangle that's flat or folded over" {
  expect net_of(square_and(4, 1), wheel).passes_checks()
  expect not net_of(square_and(4, each(0, -1)), wheel).passes_checks()
}

test "the checks refuse faces that are linked across the wrong edges" {
  var net = net_of(square_and(4, 4), wheel)
  edge = each(0..3)
  net.faces[each(0..4)].neighbors.swap(edge, next(edge))
  expect not net.passes_checks()
}

test "the checks refuse a gap, a vertex that's left out, and triangles that overlap" {
  points = square_and(4, 1)
  expect not net_of(points, wheel[..each(0..4)]).passes_checks()
  expect not net_of(points, [[0, 1, 2], [0, 2, 3]]).passes_checks()
  expect not net_of(points + [(5, 1), (5, 2)], [[0, 1, 2], [0, 2, 3], [4, 5, 6]]).passes_checks()
}
