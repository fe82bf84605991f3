// A triangle of soundings.
import ./geometry { area, circle_side_of, side_of }
import ./rounding { Step, printed_depth }
import ./sounding { Position, Sounding, is_at_any }

// The corners go counterclockwise.
pub data Triangle { corners: [Sounding; 3] }

// Edge i goes from corner i to the next.
pub spec fn Triangle.start(self, edge: Int) -> Position {
  (if edge == 0 { @corners[0] } else if edge == 1 { @corners[1] } else { @corners[2] }).position
}

pub spec fn Triangle.end(self, edge: Int) -> Position {
  (if edge == 0 { @corners[1] } else if edge == 1 { @corners[2] } else { @corners[0] }).position
}

// This is positive on the triangle's side of an edge, and 0 on the edge's line.
pub spec fn Triangle.margin(self, edge: Int, point: Position) -> Int {
  area(@start(edge), @end(edge), point)
}

pub spec fn Triangle.is_counterclockwise(self) -> Bool { area(@start(0), @start(1), @start(2)) > 0 }

// Whether `point` is inside the triangle or on its outline. A flat triangle holds nothing.
pub spec fn Triangle.holds(self, point: Position) -> Bool {
  @is_counterclockwise()
    and @margin(0, point) >= 0
    and @margin(1, point) >= 0
    and @margin(2, point) >= 0
}

pub spec fn Triangle.is_among(self, soundings: [Sounding]) -> Bool {
  every corner in @corners { is_at_any(corner.position, soundings) }
}

// No three of `soundings` surround `point`, however they're joined.
pub spec fn is_outside(point: Position, soundings: [Sounding]) -> Bool {
  opaque

  every triangle: Triangle { not (triangle.is_among(soundings) and triangle.holds(point)) }
}

// Whether `sounding` keeps this triangle out of a Delaunay triangulation, by being in its circle.
//
// Soundings on one circle, as on a regular grid, can be joined in several ways. The way that cuts
// the shallowest one off leaves every point with the deepest corners it could have, so it shows
// each hazard that another way would.
pub fn Triangle.is_broken_by(self, sounding: Sounding) -> Bool {
  [a, b, c] = @corners
  match circle_side_of(a.position, b.position, c.position, sounding.position) {
    :inside => true
    :outside => false
    :on => {
      [shallowest, start, end] = @from_shallowest().corners
      shallowest.rank() < sounding.rank()
        and side_of(start.position, end.position, sounding.position) is :left
    }
  }
}

// Whether the two have the same corners in the same order, whichever of them is first.
pub spec fn Triangle.is_same_as(self, other: Triangle) -> Bool {
  [a, b, c] = other.corners
  @corners == [a, b, c] or @corners == [b, c, a] or @corners == [c, a, b]
}

// The same triangle, with its shallowest corner first.
pub fn Triangle.from_shallowest(self) -> Triangle {
  claim result.is_same_as(self)

  [a, b, c] = @corners
  if a.rank() < b.rank() and a.rank() < c.rank() { return self }
  Triangle { corners: if b.rank() < c.rank() { [b, c, a] } else { [c, a, b] } }
}

// Whether all three corners hide `sounding`, wherever it is.
pub fn Triangle.hides(self, sounding: Sounding, step: Step) -> Bool {
  spec shallowest = min(@corners[0].depth, min(@corners[1].depth, @corners[2].depth))
  claim result == (sounding.depth < printed_depth(shallowest, step))
  claim if step == 1 { result == (sounding.depth < shallowest) }

  @corners.all(corner => corner.hides(sounding, step))
}

pub proof fn same_triangles_hold_the_same(a: Triangle, b: Triangle, point: Position) {
  require a.is_same_as(b)
  claim a.holds(point) == b.holds(point)
}

// A point in a triangle is an average of the corners, each weighted by the opposite edge's margin.
// So it isn't on the right of a line unless a corner that has some weight is.
pub proof fn stays_left(triangle: Triangle, point: Position, start: Position, end: Position) {
  require triangle.holds(point)
  require triangle.margin(1, point) == 0 or area(start, end, triangle.start(0)) >= 0
  require triangle.margin(2, point) == 0 or area(start, end, triangle.start(1)) >= 0
  require triangle.margin(0, point) == 0 or area(start, end, triangle.start(2)) >= 0
  claim area(start, end, point) >= 0

  (a, b, c) = (triangle.start(0), triangle.start(1), triangle.start(2))
  area_is_average(a, b, c, point, start, end)
}

proof fn area_is_average(
  a: Position,
  b: Position,
  c: Position,
  point: Position,
  start: Position,
  end: Position,
) {
  claim area(a, b, c) * area(start, end, point)
    == area(b, c, point) * area(start, end, a)
      + area(c, a, point) * area(start, end, b)
      + area(a, b, point) * area(start, end, c)
}

pub proof fn edges_meet_at_corners(triangle: Triangle, point: Position) {
  require triangle.is_counterclockwise()
  claim every edge in 0..3 {
    if triangle.margin(edge, point) == 0 and triangle.margin((edge + 1) % 3, point) == 0 {
      point == triangle.end(edge)
    }
  }

  // The reason is the same at each corner.
  (a, b, c) = (triangle.start(0), triangle.start(1), triangle.start(2))
  lines_meet_once(a, b, c, point)
  lines_meet_once(b, c, a, point)  // This is for c.
  lines_meet_once(c, a, b, point)  // This is for a.
}

proof fn lines_meet_once(a: Position, b: Position, c: Position, point: Position) {
  require area(a, b, c) > 0
  claim if area(a, b, point) == 0 and area(b, c, point) == 0 { point == b }

  prove area(a, b, c) * (point.x - b.x)
    == area(b, c, point) * (a.x - b.x) + area(a, b, point) * (c.x - b.x)
  prove area(a, b, c) * (point.y - b.y)
    == area(b, c, point) * (a.y - b.y) + area(a, b, point) * (c.y - b.y)
}

// A point on an edge is in the triangles on both sides.
pub proof fn both_sides_hold(near: Triangle, edge: Int, far: Triangle, back: Int, point: Position) {
  require near.holds(point), near.margin(edge, point) == 0, far.is_counterclockwise()
  require far.start(back) == near.end(edge), far.end(back) == near.start(edge)
  claim far.holds(point)

  // Only the shared edge's ends have any weight, and they're inside each edge of `far`.
  prove every side in 0..3 { far.margin(side, point) >= 0 } by {
    stays_left(near, point, far.start(side), far.end(side))
  }
}

pub proof fn corners_on_a_line_hold_nothing(triangle: Triangle, start: Position, end: Position) {
  require start != end, every corner in triangle.corners { area(start, end, corner.position) == 0 }
  claim not triangle.is_counterclockwise()

  // No line goes through all three of these points.
  (a, b, c) = (triangle.start(0), triangle.start(1), triangle.start(2))
  area_is_average(a, b, c, Position { x: 0, y: 0 }, start, end)
  area_is_average(a, b, c, Position { x: 1, y: 0 }, start, end)
  area_is_average(a, b, c, Position { x: 0, y: 1 }, start, end)
}
