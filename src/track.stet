// The outline of soundings that are all on one line, where each two neighbors make an edge.
part track_lemmas

import ./geometry { area, dot, has_length, leads_away, progress, side_of }
import ./outline { OuterEdge, is_beside }
import ./sounding { Position, Sounding, have_distinct_positions }
import ./triangle { Triangle, corners_on_a_line_hold_nothing }

// The soundings are all on the edge's line, and none is between its ends. `point` faces such an
// edge from either side, or from on the line.
pub spec fn faces_track(point: Position, edge: OuterEdge, soundings: [Sounding]) -> Bool {
  is_beside(point, edge)
    and soundings.has(edge.start)
    and soundings.has(edge.end)
    and every each in soundings {
      edge.is_in_line_with(each.position) and not is_beside(each.position, edge)
    }
}

// The stops are on the line through `from` and `to`, in order.
pub type Track { from: Position, to: Position, pub readonly stops: List<Sounding> }
  claim @stops.size == 1 or (@stops.size > 1 and @from != @to)
  claim every stop in @stops { area(@from, @to, stop.position) == 0 }
  claim every j, later in @stops {
    every i in 0..j {
      dot(@from, @to, @from, @stops[i].position) < dot(@from, @to, @from, later.position)
    }
  }

// Returns none if there are no soundings, or they aren't all on one line.
pub fn Track.through(soundings: [Sounding]) -> Track? {
  proved require have_distinct_positions(soundings)
  claim if result is some(track) {
    every each: Sounding { track.stops.has(each) == soundings.has(each) }
  } else {
    is_no_track(soundings)
  }

  from = (try soundings.first()).position
  to = soundings.get(1)?.position else from
  if soundings.first_where(each => side_of(from, to, each.position) is not :on) is some(stray) {
    proof a_stray_makes_no_track(soundings, stray)
    return none
  }

  stops = soundings.sorted_by(each => progress(from, to, each.position))
  prove every j, later in stops {
    every i in 0..j {
      dot(from, to, from, stops[i].position) < dot(from, to, from, later.position)
    }
  } by {
    line_orders(from, to, stops[i], later, later.position)
  }

  Track { from, to, stops }
}

pub spec fn is_no_track(soundings: [Sounding]) -> Bool {
  every point: Position {
    every edge: OuterEdge { not faces_track(point, edge, soundings) }
  }
}

pub fn Track.edges(self) -> List<(Position, Position)> {
  claim every pair in result { pair.0 != pair.1 }

  var edges = List<(Position, Position)>()
  for i in 1..@stops.size { edges.push((@stops[i - 1].position, @stops[i].position)) }
  edges
}

// Returns the edge that `point` faces, from either side or from on the line.
pub fn Track.faced_from(self, point: Position) -> OuterEdge? {
  claim if result is some(edge) { faces_track(point, edge, @stops) }
  claim every edge: OuterEdge {
    if faces_track(point, edge, @stops) {
      result == edge or result == OuterEdge { start: edge.end, end: edge.start }
    }
  }

  at = @count_behind(point)
  proof faces_just_the_gap(self, point, at)
  (start, end) = (try @stops.get(at - 1), try @stops.get(at))
  if @progress(point) < @progress(end.position) { OuterEdge { start, end } } else { none }
}

// Returns the nearest stop, unless `point` faces an edge.
pub fn Track.corner_at(self, point: Position) -> Sounding? {
  claim (result is none) == any edge: OuterEdge { faces_track(point, edge, @stops) }
  claim if result is some(corner) {
    @stops.has(corner)
      and every stop in @stops { leads_away(corner.position, stop.position, point) }
  }

  if @faced_from(point) is not none { return none }
  at = @count_behind(point)
  corner = @stops[min(at, @stops.size - 1)]
  proof faces_just_the_gap(self, point, at)
  prove every stop in @stops { leads_away(corner.position, stop.position, point) } by {
    if @stops.size > 1 { line_orders(@from, @to, corner, stop, point) }
  }

  corner
}

fn Track.progress(self, point: Position) -> i128 { progress(@from, @to, point) }

fn Track.count_behind(self, point: Position) -> Int {
  claim @has_behind(point, result)

  @stops.partition_point(stop => @progress(stop.position) < @progress(point))
}
