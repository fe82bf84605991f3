// The outline of some triangles, which goes once around them.
part ring_lemmas

import ./geometry { area, dot, has_length, is_ahead, leads_away, progress, side_of }
import ./outline { OuterEdge, faces }
import ./sounding { Position, Sounding }

// A quarter of the compass, with both of its limits.
table Heading | east: Int | north: Int {
  northeast   | 1         | 1
  northwest   | -1        | 1
  southwest   | -1        | -1
  southeast   | 1         | -1
}

fn Heading.leads(self, from: Position, to: Position) -> Bool {
  @east * (to.x - from.x) >= 0 and @north * (to.y - from.y) >= 0
}

// Each edge has some length, and no end of another is on its outer side.
pub spec fn is_convex(edges: [OuterEdge]) -> Bool {
  every edge in edges {
    edge.start.position != edge.end.position and every other in edges {
      edge.admits(other.start.position) and edge.admits(other.end.position)
    }
  }
}

spec fn are_in_order(edges: [OuterEdge], heading: Heading) -> Bool {
  every j, later in edges {
    heading.leads(later.start.position, later.end.position)
      and every i in 0..j { heading.leads(edges[i].end.position, later.start.position) }
  }
}

// The edges that have one heading, in order. They turn by a right angle at most, so a position that
// faces one of them is past the end of just those before it. That isn't so of a longer stretch.
type Quarter { heading: Heading, edges: List<OuterEdge> }
  claim is_convex(@edges) and are_in_order(@edges, @heading)

// The quarter has just those of the ring's edges that have its heading.
spec fn Quarter.is_part_of(self, ring: [OuterEdge]) -> Bool {
  every edge: OuterEdge {
    @edges.has(edge) == (ring.has(edge) and @heading.leads(edge.start.position, edge.end.position))
  }
}

fn Quarter.new(ring: [OuterEdge], heading: Heading) -> Quarter {
  proved require is_convex(ring)
  claim result.heading == heading and result.is_part_of(ring)

  var edges = ring.filter(edge => heading.leads(edge.start.position, edge.end.position))
  edges.sort_by(
    edge => heading.east * edge.start.position.x + heading.north * edge.start.position.y
  )
  for i in 1..edges.size {
    if edges[i - 1].end != edges[i].start { panic("the outline has a gap") }
  }

  proof a_path_is_in_order(edges, heading)
  Quarter { heading, edges }
}

fn Quarter.count_passed(self, point: Position) -> Int {
  @edges.partition_point(edge => not is_ahead(edge.end.position, edge.start.position, point))
}

fn Quarter.faced_from(self, point: Position) -> OuterEdge? {
  claim if result is some(edge) { @edges.has(edge) and faces(point, edge) }
  claim every edge in @edges { not faces(point, edge) or result == edge }

  at = @count_passed(point)
  prove every i, edge in @edges { not faces(point, edge) or i == at } by {
    // The search stops between these two edges.
    if at > 0 { is_past_just_the_earlier(self, point, i, at - 1) }
    if at < @edges.size { is_past_just_the_earlier(self, point, i, at) }
  }

  edge = try @edges.get(at)
  if edge.is_faced_from(point) { edge } else { none }
}

// If `point` is off a corner, that's where it stops passing a quarter's edges, or else is where two
// quarters meet.
fn Quarter.edges_at_likely_corners(self, point: Position) -> List<OuterEdge> {
  claim every edge in result { @edges.has(edge) }

  at = @count_passed(point)
  [0, at - 1, at, @edges.size - 1].filter_map(i => @edges.get(i))
}

pub type Ring { pub readonly edges: ProofOnly<List<OuterEdge>>, quarters: List<Quarter> }
  claim is_convex(@edges)
  claim every quarter in @quarters { quarter.is_part_of(@edges) }
  claim every edge in @edges {
    any quarter in @quarters { quarter.edges.has(edge) }
  }

pub spec fn Ring.encloses(self, point: Position) -> Bool {
  every edge in @edges { edge.admits(point) }
}

// The edges may be in any order, but have to go around just once.
pub fn Ring.new(edges: [OuterEdge]) -> Ring {
  proved require is_convex(edges)
  claim result.edges == edges

  Ring { edges: proof_only(edges), quarters: Heading.all.map(heading => Quarter(edges, heading)) }
}

// Returns the edge that `point` faces. It can't face two.
pub fn Ring.faced_from(self, point: Position) -> OuterEdge? {
  claim if result is some(edge) { @edges.has(edge) and faces(point, edge) }
  claim every edge in @edges { not faces(point, edge) or result == edge }

  for quarter in @quarters {
    edge = quarter.faced_from(point) else continue
    prove every other in @edges {
      if faces(point, other) { quarter.edges.has(other) }
    } by {
      faced_edges_share_a_heading(quarter.heading, edge, other, point)
    }

    return edge
  }

  none
}

// Returns the nearest corner to a point that's outside the outline, unless it faces an edge.
// Nothing is proved about where to look for that corner, so it's checked.
pub fn Ring.corner_at(self, point: Position) -> Sounding? {
  claim (result is none) == any edge in @edges { faces(point, edge) }
  claim if result is some(corner) {
    (any edge in @edges { edge.end == corner }) and every other: Position {
      not @encloses(other) or leads_away(corner.position, other, point)
    }
  }

  if @faced_from(point) is not none { return none }
  edges = @quarters.flat_map(quarter => quarter.edges_at_likely_corners(point))
  prove every edge in edges { @edges.has(edge) }
  for before in edges {
    if edges.any(after => is_off_their_corner(point, before, after)) { return before.end }
  }

  panic("a position outside the outline faces no edge, and is off no corner")
}

// The edges meet, and going along either of them from there leads away from `point`.
fn is_off_their_corner(point: Position, before: OuterEdge, after: OuterEdge) -> Bool {
  claim if result {
    every other: Position {
      if before.admits(other) and after.admits(other) {
        leads_away(before.end.position, other, point)
      }
    }
  }

  if before.end != after.start { return false }
  (a, b, c) = (before.start.position, after.start.position, after.end.position)
  proof corner_leads_away(a, b, c, point)
  if side_of(a, b, c) is :left {
    not is_ahead(b, a, point) and not is_ahead(b, c, point)
  } else {
    progress(b, c, point) == 0 and side_of(b, c, point) is :right
  }
}
