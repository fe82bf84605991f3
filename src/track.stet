// The outline of soundings that are all on one line, where each two neighbors make an edge.
import ./geometry { area, dot, progress, side_of }
import ./outline { OuterEdge, is_beside }
import ./sounding { Position, Sounding, have_distinct_positions }

pub spec fn joins_neighbors(edge: OuterEdge, soundings: [Sounding]) -> Bool {
  soundings.has(edge.start) and soundings.has(edge.end) and every each in soundings {
    edge.is_in_line_with(each.position) and not is_beside(each.position, edge)
  }
}

// The stops are on the line through `from` and `to`, in order.
pub type Track { from: Position, to: Position, pub readonly stops: List<Sounding> }
  claim every stop in @stops { area(@from, @to, stop.position) == 0 }
  claim every j, later in @stops {
    every i in 0..j {
      dot(@from, @to, @from, @stops[i].position) < dot(@from, @to, @from, later.position)
    }
  }

// Returns none if there are no soundings, or they aren't all on one line.
pub fn Track.through(soundings: [Sounding]) -> Track? {
  proved require have_distinct_positions(soundings)
  claim if result is some(track) {
    every each: Sounding { track.stops.has(each) == soundings.has(each) }
  }

  from = (try soundings.first()).position
  to = soundings.get(1)?.position else from
  if soundings.any(each => side_of(from, to, each.position) is not :on) { return none }
  Track { from, to, stops: soundings.sorted_by(each => progress(from, to, each.position)) }
}

pub fn Track.edges(self) -> List<(Position, Position)> {
  claim every pair in result { pair.0 != pair.1 }

  var edges = List<(Position, Position)>()
  for i in 1..@stops.size { edges.push((@stops[i - 1].position, @stops[i].position)) }
  edges
}

// Returns the edge that `point` faces, from either side or from on the line.
pub fn Track.faced_from(self, point: Position) -> OuterEdge? {
  claim if result is some(edge) { joins_neighbors(edge, @stops) and is_beside(point, edge) }

  at = @count_behind(point)
  (start, end) = (try @stops.get(at - 1), try @stops.get(at))
  if @progress(point) < @progress(end.position) { OuterEdge { start, end } } else { none }
}

// Returns the nearest stop, unless `point` faces an edge.
pub fn Track.corner_at(self, point: Position) -> Sounding? {
  claim if result is some(stop) { @stops.has(stop) and stop.is_nearest_to(point, @stops) }

  if @faced_from(point) is not none { return none }
  @stops.get(@count_behind(point)) else @stops.last()
}

fn Track.progress(self, point: Position) -> i128 { progress(@from, @to, point) }

fn Track.count_behind(self, point: Position) -> Int {
  @stops.partition_point(stop => @progress(stop.position) < @progress(point))
}
