// Checks that the borders of some triangles trace the hull of their corners, so that the outline is
// convex and goes around once. outline.stet explains these words.
//
// Testing each point against each border would take quadratic time. So this tests it against the
// border below it and the one above, and the lemmas show that the rest follows.
import ./geometry { area, side_of, sweep }
import ./sounding { Position }

// A side of a face that has no triangle across it. The face is on its left.
pub data Border { face: Int, start: Position, end: Position }

spec fn Border.admits(self, point: Position) -> Bool { area(@start, @end, point) >= 0 }

// Whether both go left to right, and one is partly above the other.
pub spec fn Border.overlaps(self, other: Border) -> Bool {
  max(sweep(@start), sweep(other.start)) < min(sweep(@end), sweep(other.end))
}

pub fn is_hull(borders: [Border], points: [Position]) -> Bool {
  claim if result {
    every border in borders {
      every point in points { border.admits(point) }
    }
  }

  claim if result {
    every a in borders {
      every b in borders { a == b or not a.overlaps(b) }
    }
  }

  // The upper half is the lower half of the same outline after half a turn.
  turned_borders =
    borders.map(each => Border { ..each, start: turned(each.start), end: turned(each.end) })
  turned_points = points.map(point => turned(point))
  has_lower_half(borders, points) and has_lower_half(turned_borders, turned_points)
}

fn turned(point: Position) -> Position { Position { x: -point.x, y: -point.y } }

fn has_lower_half(borders: [Border], points: [Position]) -> Bool {
  claim if result {
    every border in borders {
      every point in points {
        sweep(border.start) >= sweep(border.end) or border.admits(point)
      }
    }
  }

  claim if result {
    every a in borders {
      every b in borders { a == b or not a.overlaps(b) }
    }
  }

  chain =
    borders.filter(each => sweep(each.start) < sweep(each.end)).sorted_by(each => sweep(each.start))
  prove every border in borders {
    sweep(border.start) >= sweep(border.end) or chain.has(border)
  }

  if not check_bowl(chain) { return false }
  points.all(point => is_in_bowl(chain, point))
}

// The borders join up from left to right, and never turn clockwise.
spec fn is_bowl(chain: [Border]) -> Bool {
  (every border in chain { sweep(border.start) < sweep(border.end) }) and every i in 1..chain.size {
    chain[i - 1].end == chain[i].start and chain[i - 1].admits(chain[i].end)
  }
}

fn check_bowl(chain: [Border]) -> Bool {
  proved require every border in chain { sweep(border.start) < sweep(border.end) }
  claim if result { is_bowl(chain) }

  for i in 1..chain.size {
    Border { start, end, .. } = chain[i - 1]
    if end != chain[i].start or side_of(start, end, chain[i].end) is :right { return false }
  }

  true
}

fn is_in_bowl(chain: [Border], point: Position) -> Bool {
  proved require is_bowl(chain)
  claim if result {
    every border in chain { border.admits(point) }
  }

  below = chain.partition_point(border => sweep(border.end) < sweep(point))
  Border { start, end, .. } = chain.get(below) else return false
  if side_of(start, end, point) is :right { return false }
  prove every i in 0..chain.size { chain[i].admits(point) } by {
    bowl_admits(chain, point, below, i)
  }

  true
}

proof fn bowl_is_in_order(chain: [Border]) {
  require is_bowl(chain)
  claim every j in 0..chain.size {
    every i in 0..j { sweep(chain[i].end) <= sweep(chain[j].start) }
  }

  if chain.size > 1 { bowl_is_in_order(chain[..chain.size - 1]) }
}

proof fn bowl_admits(chain: [Border], point: Position, below: Int, i: Int) {
  require is_bowl(chain), 0 <= below < chain.size, 0 <= i < chain.size
  require below == 0 or sweep(chain[below - 1].end) < sweep(point)
  require sweep(point) <= sweep(chain[below].end), chain[below].admits(point)
  decreases max(i - below, below - i)
  claim chain[i].admits(point)

  bowl_is_in_order(chain)
  if i < below {
    bowl_admits(chain, point, below, i + 1)
    around_a_bend(chain[i].start, chain[i].end, chain[i + 1].end, point)
  } else if i > below {
    bowl_admits(chain, point, below, i - 1)
    around_a_bend(chain[i - 1].start, chain[i].start, chain[i].end, point)
  }
}

// Beyond a bend to the left, each border's line runs below the other border.
proof fn around_a_bend(a: Position, b: Position, c: Position, point: Position) {
  require sweep(a) < sweep(b) < sweep(c), area(a, b, c) >= 0
  claim if sweep(point) >= sweep(b) and area(b, c, point) >= 0 { area(a, b, point) >= 0 }
  claim if sweep(point) <= sweep(b) and area(a, b, point) >= 0 { area(b, c, point) >= 0 }

  prove area(a, b, point) * (sweep(c) - sweep(b))
    == area(b, c, point) * (sweep(b) - sweep(a)) + area(a, b, c) * (sweep(point) - sweep(b))
}
