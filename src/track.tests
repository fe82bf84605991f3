import ./model
import ./samples { SmallCoordinate, sounding_at }
import ./sounding { max_number }

fn track_through(points: [(Int, Int)]) -> Track? {
  Track.through(List.filled_by(points.size, i => sounding_at(points[i].0, points[i].1, 0, i + 1)))
}

fn faced_lines(track: Track, x: Int, y: Int) -> List<Int> {
  edge = track.faced_from(Position { x, y }) else return []
  [Int(edge.start.line), Int(edge.end.line)].sorted()
}

test "a track's edge is faced from either side or from on it, strictly between its ends" {
  track = track_through([(8, 0), (0, 0), (4, 0)]) else panic("they're on one line")
  y = each(-99, 0, 1)
  expect faced_lines(track, 1, y) == [2, 3] and faced_lines(track, 7, y) == [1, 3]
  expect faced_lines(track, each(-1, 0, 4, 8, 9), y).is_empty()
}

test "one unit off the line is no track, and one unit decides what's faced" {
  far = each(9, max_number)
  expect track_through([(-far, -far), (far, far), (0, 1)]) is none
  track = track_through([(-far, -far), (far, far), (0, 0)]) else panic("they're on one line")
  expect faced_lines(track, far, -far).is_empty() and faced_lines(track, far, 1 - far) == [2, 3]
}

test "around any small track, the edge or corner that's found is the model's" (
  steps: List<SmallCoordinate>,
) {
  (dx, dy) = each((1, 0), (0, 1), (1, -1), (2, 1))
  stops = Set.of(steps).keys().map(step => sounding_at(step * dx, step * dy, 0))
  track = Track.through(stops) else {
    expect stops.is_empty()
    return
  }

  edges = model.track(stops)
  for x in -10..=10 {
    for y in -10..=10 {
      probe = sounding_at(x, y, 0)
      faced = track.faced_from(probe.position).map(edge => edge.ends_from_shallowest())
      expect faced == model.faced_edges(probe, edges).first()
      expect track.corner_at(probe.position)
        == if faced is none { probe.nearest(stops) } else { none }
    }
  }
}
