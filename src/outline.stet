// The rim of some soundings, and the edge that a position faces or the corner that it's off.
//
// Four words are used for the rim:
// - The *outline* is the whole of it. That's a ring around the triangles, or a straight track.
// - An *outer edge* is one edge of the outline, given as the soundings at its ends. Hazards name
//   it.
// - A *border* is an outer edge as a mesh stores it: a side of a face, with no triangle across it.
//   A track has no faces, so it has no borders.
// - The *hull* is the smallest convex shape that holds all the positions. It's what the borders
//   ought to trace, and only the check in hull.stet speaks of it.
import ./geometry { area, dot, is_ahead, leads_away, side_of }
import ./ring { Ring }
import ./rounding { Step, printed_depth }
import ./sounding { Position, Sounding }
import ./track { Track, faces_track }

// Any triangles are on an edge's left, looking from its start to its end.
pub data OuterEdge { start: Sounding, end: Sounding }

// Whether the two have the same ends, either way round.
pub spec fn OuterEdge.is_same_as(self, other: OuterEdge) -> Bool {
  self == other or self == OuterEdge { start: other.end, end: other.start }
}

pub spec fn OuterEdge.admits(self, point: Position) -> Bool {
  area(@start.position, @end.position, point) >= 0
}

pub spec fn OuterEdge.is_in_line_with(self, point: Position) -> Bool {
  area(@start.position, @end.position, point) == 0
}

// The perpendicular from `point` lands strictly between the ends.
pub spec fn is_beside(point: Position, edge: OuterEdge) -> Bool {
  (start, end) = (edge.start.position, edge.end.position)
  0 < dot(start, end, start, point) < dot(start, end, start, end)
}

// `point` is beside the edge, and strictly on its outer side.
pub spec fn faces(point: Position, edge: OuterEdge) -> Bool {
  area(edge.start.position, edge.end.position, point) < 0 and is_beside(point, edge)
}

pub fn OuterEdge.is_faced_from(self, point: Position) -> Bool {
  claim result == faces(point, self)

  (start, end) = (@start.position, @end.position)
  side_of(start, end, point) is :right
    and is_ahead(start, end, point)
    and is_ahead(end, start, point)
}

// Whether both ends hide `sounding`, wherever it is.
pub fn OuterEdge.hides(self, sounding: Sounding, step: Step) -> Bool {
  spec shallowest = min(@start.depth, @end.depth)
  claim result == (sounding.depth < printed_depth(shallowest, step))
  claim if step == 1 { result == (sounding.depth < shallowest) }

  @start.hides(sounding, step) and @end.hides(sounding, step)
}

pub fn OuterEdge.ends_from_shallowest(self) -> (Sounding, Sounding) {
  if @start.rank() < @end.rank() { (@start, @end) } else { (@end, @start) }
}

// Soundings that are all on one line make a track. Any others make triangles, with a ring around
// them. The ring is empty if there are no soundings.
pub type Outline = ring(Ring) | track(Track)

pub spec fn Outline.has_faced_edge(self, point: Position, edge: OuterEdge) -> Bool {
  match self {
    :ring(ring) => ring.edges.has(edge) and faces(point, edge)
    :track(track) => faces_track(point, edge, track.stops)
  }
}

pub spec fn Outline.has_corner(self, corner: Sounding) -> Bool {
  match self {
    :ring(ring) => any edge in ring.edges { edge.end == corner }
    :track(track) => track.stops.has(corner)
  }
}

pub spec fn Outline.encloses(self, sounding: Sounding) -> Bool {
  match self {
    :ring(ring) => ring.encloses(sounding.position)
    :track(track) => track.stops.has(sounding)
  }
}

// Returns the edge that `point` faces.
pub fn Outline.faced_from(self, point: Position) -> OuterEdge? {
  claim if result is some(edge) { @has_faced_edge(point, edge) }
  claim every edge: OuterEdge {
    if @has_faced_edge(point, edge) { result is some(found) and found.is_same_as(edge) }
  }

  match self {
    :ring(ring) => ring.faced_from(point)
    :track(track) => track.faced_from(point)
  }
}

// Returns the nearest corner to a point that's outside any triangles, unless it faces an edge.
pub fn Outline.corner_at(self, point: Position) -> Sounding? {
  claim (result is none) == any edge: OuterEdge { @has_faced_edge(point, edge) }
  claim if result is some(corner) {
    @has_corner(corner) and every other: Sounding {
      not @encloses(other) or leads_away(corner.position, other.position, point)
    }
  }

  match self {
    :ring(ring) => ring.corner_at(point)
    :track(track) => track.corner_at(point)
  }
}

// Returns the positions at the ends of each edge that belongs to no triangle.
pub fn Outline.bare_edges(self) -> List<(Position, Position)> {
  claim every pair in result { pair.0 != pair.1 }

  match self {
    :ring(_) => []
    :track(track) => track.edges()
  }
}
