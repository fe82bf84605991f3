// The outer edges of some triangles, and searches for the edge that a position faces or the corner
// that it's off.
part outline_lemmas

import ./geometry { area, dot, has_length, is_ahead, leads_away, progress, side_of }
import ./rounding { Step, printed_depth }
import ./sounding { Position, Sounding }

// Any triangles are on an edge's left, looking from its start to its end.
pub data OuterEdge { start: Sounding, end: Sounding }

pub spec fn OuterEdge.admits(self, point: Position) -> Bool {
  area(@start.position, @end.position, point) >= 0
}

pub spec fn OuterEdge.is_in_line_with(self, point: Position) -> Bool {
  area(@start.position, @end.position, point) == 0
}

// The perpendicular from `point` lands strictly between the ends.
pub spec fn is_beside(point: Position, edge: OuterEdge) -> Bool {
  (start, end) = (edge.start.position, edge.end.position)
  0 < dot(start, end, start, point) < dot(start, end, start, end)
}

// `point` is beside the edge, and strictly on its outer side.
pub spec fn faces(point: Position, edge: OuterEdge) -> Bool {
  area(edge.start.position, edge.end.position, point) < 0 and is_beside(point, edge)
}

fn OuterEdge.is_faced_from(self, point: Position) -> Bool {
  claim result == faces(point, self)

  (start, end) = (@start.position, @end.position)
  side_of(start, end, point) is :right
    and is_ahead(start, end, point)
    and is_ahead(end, start, point)
}

// Whether both ends hide `sounding`, wherever it is.
pub fn OuterEdge.hides(self, sounding: Sounding, step: Step) -> Bool {
  spec shallowest = min(@start.depth, @end.depth)
  claim result == (sounding.depth < printed_depth(shallowest, step))
  claim if step == 1 { result == (sounding.depth < shallowest) }

  @start.hides(sounding, step) and @end.hides(sounding, step)
}

pub fn OuterEdge.ends_from_shallowest(self) -> (Sounding, Sounding) {
  if @start.rank() < @end.rank() { (@start, @end) } else { (@end, @start) }
}

// A quarter of the compass, with both of its limits.
table Heading | east: Int | north: Int {
  northeast   | 1         | 1
  northwest   | -1        | 1
  southwest   | -1        | -1
  southeast   | 1         | -1
}

fn Heading.leads(self, from: Position, to: Position) -> Bool {
  @east * (to.x - from.x) >= 0 and @north * (to.y - from.y) >= 0
}

// Each edge has some length, and no end of another is on its outer side.
pub spec fn is_convex(edges: [OuterEdge]) -> Bool {
  every edge in edges {
    edge.start.position != edge.end.position and every other in edges {
      edge.admits(other.start.position) and edge.admits(other.end.position)
    }
  }
}

spec fn are_in_order(edges: [OuterEdge], heading: Heading) -> Bool {
  every j, later in edges {
    heading.leads(later.start.position, later.end.position)
      and every i in 0..j { heading.leads(edges[i].end.position, later.start.position) }
  }
}

// The edges that have one heading, in order. They turn by a right angle at most, so a position that
// faces one of them is past the end of just those before it. That isn't so of a longer stretch.
type Quarter { heading: Heading, edges: List<OuterEdge> }
  claim is_convex(@edges) and are_in_order(@edges, @heading)

fn Quarter.new(outline: [OuterEdge], heading: Heading) -> Quarter {
  proved require is_convex(outline)
  claim every edge: OuterEdge {
    result.edges.has(edge)
      == (outline.has(edge) and heading.leads(edge.start.position, edge.end.position))
  }

  var edges = outline.filter(edge => heading.leads(edge.start.position, edge.end.position))
  edges.sort_by(
    edge => heading.east * edge.start.position.x + heading.north * edge.start.position.y
  )
  for i in 1..edges.size {
    if edges[i - 1].end != edges[i].start { panic("the outline has a gap") }
  }

  proof a_path_is_in_order(edges, heading)
  Quarter { heading, edges }
}

fn Quarter.count_passed(self, point: Position) -> Int {
  @edges.partition_point(edge => not is_ahead(edge.end.position, edge.start.position, point))
}

fn Quarter.faced_from(self, point: Position) -> OuterEdge? {
  claim if result is some(edge) { @edges.has(edge) and faces(point, edge) }
  claim every edge in @edges { not faces(point, edge) or result == edge }

  at = @count_passed(point)
  prove every i, edge in @edges { not faces(point, edge) or i == at } by {
    // The search stops between these two edges.
    if at > 0 { is_past_just_the_earlier(self, point, i, at - 1) }
    if at < @edges.size { is_past_just_the_earlier(self, point, i, at) }
  }

  edge = try @edges.get(at)
  if edge.is_faced_from(point) { edge } else { none }
}

// If `point` is off a corner, that's where it stops passing a quarter's edges, or else is where two
// quarters meet.
fn Quarter.edges_at_likely_corners(self, point: Position) -> List<OuterEdge> {
  claim every edge in result { @edges.has(edge) }

  at = @count_passed(point)
  [0, at - 1, at, @edges.size - 1].filter_map(i => @edges.get(i))
}

pub type Outline { quarters: List<Quarter> }

pub spec fn Outline.has(self, edge: OuterEdge) -> Bool {
  any quarter in @quarters { quarter.edges.has(edge) }
}

pub spec fn Outline.encloses(self, point: Position) -> Bool {
  every edge: OuterEdge { not @has(edge) or edge.admits(point) }
}

// The edges may be in any order, but have to go around just once.
pub fn Outline.new(edges: [OuterEdge]) -> Outline {
  proved require is_convex(edges)
  claim every edge: OuterEdge { result.has(edge) == edges.has(edge) }

  Outline { quarters: Heading.all.map(heading => Quarter(edges, heading)) }
}

// Returns the edge that `sounding` faces, if both its ends are deeper once they're rounded.
pub fn Outline.edge_hiding(self, sounding: Sounding, step: Step) -> OuterEdge? {
  claim if result is some(edge) {
    @has(edge) and faces(sounding.position, edge) and edge.hides(sounding, step)
  } else {
    every edge: OuterEdge {
      not (@has(edge) and faces(sounding.position, edge) and edge.hides(sounding, step))
    }
  }

  for quarter in @quarters {
    if quarter.faced_from(sounding.position) is some(edge) and edge.hides(sounding, step) {
      return edge
    }
  }

  none
}

// Returns the nearest corner to a point that's outside the outline, unless it faces an edge.
// Nothing is proved about where to look for that corner, so it's checked.
pub fn Outline.corner_at(self, point: Position) -> Sounding? {
  claim (result is none) == any edge: OuterEdge { @has(edge) and faces(point, edge) }
  claim if result is some(corner) {
    (any edge: OuterEdge { @has(edge) and edge.end == corner }) and every other: Position {
      not @encloses(other) or leads_away(corner.position, other, point)
    }
  }

  if @quarters.any(quarter => quarter.faced_from(point) is not none) { return none }
  edges = @quarters.flat_map(quarter => quarter.edges_at_likely_corners(point))
  prove every edge in edges { @has(edge) }
  for before in edges {
    if edges.any(after => is_off_their_corner(point, before, after)) { return before.end }
  }

  panic("a position outside the outline faces no edge, and is off no corner")
}

// The edges meet, and going along either of them from there leads away from `point`.
fn is_off_their_corner(point: Position, before: OuterEdge, after: OuterEdge) -> Bool {
  claim if result {
    every other: Position {
      if before.admits(other) and after.admits(other) {
        leads_away(before.end.position, other, point)
      }
    }
  }

  if before.end != after.start { return false }
  (a, b, c) = (before.start.position, after.start.position, after.end.position)
  proof corner_leads_away(a, b, c, point)
  if side_of(a, b, c) is :left {
    not is_ahead(b, a, point) and not is_ahead(b, c, point)
  } else {
    progress(b, c, point) == 0 and side_of(b, c, point) is :right
  }
}
