// Why a track can be searched by its stops' progress along the line alone.
part of track

// Just the first `count` stops are behind `point`.
spec fn Track.has_behind(self, point: Position, count: Int) -> Bool {
  0 <= count <= @stops.size
    and every i, stop in @stops { (@progress(stop.position) < @progress(point)) == (i < count) }
}

spec fn Track.is_in_gap(self, point: Position, at: Int) -> Bool {
  0 < at < @stops.size and @progress(point) < @progress(@stops[at].position)
}

proof fn line_orders(
  from: Position,
  to: Position,
  start: Sounding,
  end: Sounding,
  point: Position,
) {
  require from != to, area(from, to, start.position) == 0, area(from, to, end.position) == 0

  spec edge = OuterEdge { start, end }
  spec s = dot(from, to, from, start.position)
  spec e = dot(from, to, from, end.position)
  spec p = dot(from, to, from, point)
  claim (s == e) == (start.position == end.position)
  claim is_beside(point, edge) == (s < p < e or e < p < s)
  claim if (p <= s <= e or e <= s <= p) or p == s {
    leads_away(start.position, end.position, point)
  }

  claim if area(from, to, point) == 0 { edge.is_in_line_with(point) }

  (a, b) = (start.position, end.position)
  has_length(from, to)
  if a != b { has_length(a, b) }
  measures_along(from, to, a, b, point)
  measures_along(from, to, a, b, b)
}

proof fn measures_along(from: Position, to: Position, a: Position, b: Position, point: Position) {
  require area(from, to, a) == 0, area(from, to, b) == 0

  spec length = dot(from, to, from, b) - dot(from, to, from, a)
  spec ahead = dot(from, to, from, point) - dot(from, to, from, a)
  claim dot(from, to, from, to) * dot(a, b, a, point) == length * ahead
  claim dot(from, to, from, to) * area(a, b, point) == length * area(from, to, point)

  // These hold for any positions, and their areas of `a` and `b` are 0 on the line.
  prove dot(from, to, from, to) * dot(a, b, a, point)
    == length * ahead
      + (area(from, to, b) - area(from, to, a)) * (area(from, to, point) - area(from, to, a))
  prove dot(from, to, from, to) * area(a, b, point)
    == length * (area(from, to, point) - area(from, to, a))
      - (area(from, to, b) - area(from, to, a)) * ahead
}

proof fn faces_just_the_gap(track: Track, point: Position, at: Int) {
  require track.has_behind(point, at)

  spec stops = track.stops
  claim if track.is_in_gap(point, at) {
    faces_track(point, OuterEdge { start: stops[at - 1], end: stops[at] }, stops)
  }

  claim every edge: OuterEdge {
    if faces_track(point, edge, stops) {
      track.is_in_gap(point, at)
        and ((edge.start == stops[at - 1] and edge.end == stops[at])
          or (edge.start == stops[at] and edge.end == stops[at - 1]))
    }
  }

  if track.is_in_gap(point, at) {
    gap = OuterEdge { start: stops[at - 1], end: stops[at] }
    line_orders(track.from, track.to, gap.start, gap.end, point)
    prove every each in stops {
      gap.is_in_line_with(each.position) and not is_beside(each.position, gap)
    } by {
      line_orders(track.from, track.to, gap.start, gap.end, each.position)
    }
  }

  prove every i, start in stops {
    every j, end in stops {
      if faces_track(point, OuterEdge { start, end }, stops) {
        track.is_in_gap(point, at) and min(i, j) == at - 1 and max(i, j) == at
      }
    }
  } by {
    neighbors_are_next(track, point, at, i, j)
  }
}

proof fn neighbors_are_next(track: Track, point: Position, at: Int, i: Int, j: Int) {
  require track.has_behind(point, at), 0 <= i < track.stops.size, 0 <= j < track.stops.size

  spec edge = OuterEdge { start: track.stops[i], end: track.stops[j] }
  claim if faces_track(point, edge, track.stops) {
    track.is_in_gap(point, at) and min(i, j) == at - 1 and max(i, j) == at
  }

  if i == j { return }
  line_orders(track.from, track.to, edge.start, edge.end, point)
  line_orders(track.from, track.to, edge.start, edge.end, track.stops[min(i, j) + 1].position)
}

proof fn a_stray_makes_no_track(soundings: [Sounding], stray: Sounding) {
  require soundings.size > 1, soundings.has(stray)
  require area(soundings[0].position, soundings[1].position, stray.position) != 0
  claim is_no_track(soundings)

  (a, b) = (soundings[0], soundings[1])
  prove every point: Position {
    every edge: OuterEdge {
      if faces_track(point, edge, soundings) { area(a.position, b.position, stray.position) == 0 }
    }
  } by {
    line_orders(edge.start.position, edge.end.position, a, b, stray.position)
  }
}

pub proof fn stops_make_no_triangle(track: Track, triangle: Triangle) {
  require every corner in triangle.corners { track.stops.has(corner) }
  claim not triangle.is_counterclockwise()

  if track.stops.size > 1 {
    corners_on_a_line_hold_nothing(triangle, track.from, track.to)
  }
}
