// The outer edges of some triangles, and a search for the one that a position faces.
import ./geometry { area, dot, is_ahead, side_of }
import ./sounding { Position, Sounding }

// The triangles are on an edge's left, looking from its start to its end.
pub data OuterEdge { start: Sounding, end: Sounding }

pub spec fn OuterEdge.admits(self, point: Position) -> Bool {
  area(@start.position, @end.position, point) >= 0
}

// `point` is strictly on the outer side, and its perpendicular lands strictly between the ends.
pub spec fn faces(point: Position, edge: OuterEdge) -> Bool {
  (start, end) = (edge.start.position, edge.end.position)
  area(start, end, point) < 0 and 0 < dot(start, end, start, point) < dot(start, end, start, end)
}

fn OuterEdge.is_faced_from(self, point: Position) -> Bool {
  claim result == faces(point, self)

  (start, end) = (@start.position, @end.position)
  side_of(start, end, point) is :right
    and is_ahead(start, end, point)
    and is_ahead(end, start, point)
}

// Whether the ends would make a reader think that the water at `sounding` is deeper than it is.
pub fn OuterEdge.hides(self, sounding: Sounding) -> Bool {
  claim result == (sounding.depth < min(@start.depth, @end.depth))

  sounding.depth < @start.depth and sounding.depth < @end.depth
}

pub fn OuterEdge.ends_from_shallowest(self) -> (Sounding, Sounding) {
  if @start.rank() < @end.rank() { (@start, @end) } else { (@end, @start) }
}

// A quarter of the compass, with both of its limits.
table Heading | east: Int | north: Int {
  northeast   | 1         | 1
  northwest   | -1        | 1
  southwest   | -1        | -1
  southeast   | 1         | -1
}

fn Heading.leads(self, from: Position, to: Position) -> Bool {
  @east * (to.x - from.x) >= 0 and @north * (to.y - from.y) >= 0
}

// The edges that have one heading, in order. They turn by a right angle at most, so a position that
// faces one of them is past the end of just those before it. That isn't so of a longer stretch.
type Quarter { edges: List<OuterEdge> }

fn Quarter.new(outline: [OuterEdge], heading: Heading) -> Quarter {
  var edges = outline.filter(edge => heading.leads(edge.start.position, edge.end.position))
  edges.sort_by(
    edge => heading.east * edge.start.position.x + heading.north * edge.start.position.y
  )
  for i in 1..edges.size {
    if edges[i - 1].end != edges[i].start { panic("the outline has a gap") }
  }

  Quarter { edges }
}

fn Quarter.faced_from(self, point: Position) -> OuterEdge? {
  at = @edges.partition_point(edge => not is_ahead(edge.end.position, edge.start.position, point))
  edge = try @edges.get(at)
  if edge.is_faced_from(point) { edge } else { none }
}

pub type Outline { quarters: List<Quarter> }

// The edges may be in any order, but have to go once around a convex shape.
pub fn Outline.new(edges: [OuterEdge]) -> Outline {
  Outline { quarters: Heading.all.map(heading => Quarter(edges, heading)) }
}

pub fn Outline.faced_from(self, point: Position) -> OuterEdge? {
  for quarter in @quarters {
    if quarter.faced_from(point) is some(edge) { return edge }
  }

  none
}
