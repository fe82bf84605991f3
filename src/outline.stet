// An edge of the outline, and what it means to face one.
import ./geometry { area, dot, is_ahead, side_of }
import ./rounding { Step, printed_depth }
import ./sounding { Position, Sounding }

// Any triangles are on an edge's left, looking from its start to its end.
pub data OuterEdge { start: Sounding, end: Sounding }

pub spec fn OuterEdge.admits(self, point: Position) -> Bool {
  area(@start.position, @end.position, point) >= 0
}

pub spec fn OuterEdge.is_in_line_with(self, point: Position) -> Bool {
  area(@start.position, @end.position, point) == 0
}

// The perpendicular from `point` lands strictly between the ends.
pub spec fn is_beside(point: Position, edge: OuterEdge) -> Bool {
  (start, end) = (edge.start.position, edge.end.position)
  0 < dot(start, end, start, point) < dot(start, end, start, end)
}

// `point` is beside the edge, and strictly on its outer side.
pub spec fn faces(point: Position, edge: OuterEdge) -> Bool {
  area(edge.start.position, edge.end.position, point) < 0 and is_beside(point, edge)
}

pub fn OuterEdge.is_faced_from(self, point: Position) -> Bool {
  claim result == faces(point, self)

  (start, end) = (@start.position, @end.position)
  side_of(start, end, point) is :right
    and is_ahead(start, end, point)
    and is_ahead(end, start, point)
}

// Whether both ends hide `sounding`, wherever it is.
pub fn OuterEdge.hides(self, sounding: Sounding, step: Step) -> Bool {
  spec shallowest = min(@start.depth, @end.depth)
  claim result == (sounding.depth < printed_depth(shallowest, step))
  claim if step == 1 { result == (sounding.depth < shallowest) }

  @start.hides(sounding, step) and @end.hides(sounding, step)
}

pub fn OuterEdge.ends_from_shallowest(self) -> (Sounding, Sounding) {
  if @start.rank() < @end.rank() { (@start, @end) } else { (@end, @start) }
}
