// For proofs: how triangles lie along the upright line through a point, in `sweep`'s axes. One
// that crosses the line does so by two edges, its floor and its roof.
import ./geometry { area, offset_bits, sweep }
import ./sounding { Position, is_at_any }
import ./triangle { Triangle }

// A clearance is an area divided by a difference of sweeps. An area adds two products of offsets,
// and such a difference adds an offset to one that's shifted by `offset_bits`. So both fit in twice
// an offset's bits, which is 124.
const term_bits = 2 * offset_bits

// Two different fractions differ by at least 1 over the product of their bottoms. So scaling them
// by the most that this product can be, 2^248, puts them at least 1 apart.
const scale_bits = 2 * term_bits

// This is the largest top, scaled, over a bottom of 1. It's 2^372.
pub spec fn max_clearance() -> Int { 1 << (term_bits + scale_bits) }

pub spec fn passes(left: Position, right: Position, point: Position) -> Bool {
  sweep(left) < sweep(point) < sweep(right)
}

pub spec fn is_floor(triangle: Triangle, edge: Int, point: Position) -> Bool {
  0 <= edge < 3 and passes(triangle.start(edge), triangle.end(edge), point)
}

pub spec fn is_roof(triangle: Triangle, edge: Int, point: Position) -> Bool {
  0 <= edge < 3 and passes(triangle.end(edge), triangle.start(edge), point)
}

pub spec fn floor(triangle: Triangle, point: Position) -> Int {
  opaque

  if is_floor(triangle, 0, point) { 0 } else if is_floor(triangle, 1, point) { 1 } else { 2 }
}

pub spec fn roof(triangle: Triangle, point: Position) -> Int {
  opaque

  if is_roof(triangle, 0, point) { 0 } else if is_roof(triangle, 1, point) { 1 } else { 2 }
}

pub spec fn crosses(triangle: Triangle, point: Position) -> Bool {
  is_floor(triangle, floor(triangle, point), point)
    and is_roof(triangle, roof(triangle, point), point)
}

// How far `point` is above an edge that passes it. The unit is so fine that rounding never makes
// two different distances equal.
pub spec fn clearance(left: Position, right: Position, point: Position) -> Int {
  opaque

  claim result <= max_clearance()

  fraction(area(left, right, point), sweep(right) - sweep(left))
}

spec fn fraction(top: Int, bottom: Int) -> Int {
  opaque

  claim result <= max(top, 0) * (1 << scale_bits)

  if bottom > 0 { (top * (1 << scale_bits)).floor_div(bottom) } else { 0 }
}

pub spec fn over_floor(triangle: Triangle, point: Position) -> Int {
  edge = floor(triangle, point)
  clearance(triangle.start(edge), triangle.end(edge), point)
}

pub spec fn over_roof(triangle: Triangle, point: Position) -> Int {
  edge = roof(triangle, point)
  clearance(triangle.end(edge), triangle.start(edge), point)
}

proof fn fractions_keep_order(a: Int, b: Int, c: Int, d: Int) {
  require 0 < b <= 1 << term_bits, 0 < d <= 1 << term_bits, a * d < c * b
  claim fraction(a, b) < fraction(c, d)

  (low, high) = (fraction(a, b), fraction(c, d))
  mul_monotonic(low * b, a * (1 << scale_bits), d)
  scaling_keeps_order(c * (1 << scale_bits), (high + 1) * d, b)
  scaling_keeps_order(high, low, b * d)
}

proof fn clearance_keeps_sign(left: Position, right: Position, point: Position) {
  require passes(left, right, point)
  claim (clearance(left, right, point) > 0) == (area(left, right, point) > 0)
  claim (clearance(left, right, point) < 0) == (area(right, left, point) > 0)
  claim area(right, left, point) == -area(left, right, point)
}

pub proof fn has_one_roof(triangle: Triangle, edge: Int, point: Position) {
  require is_roof(triangle, edge, point), not is_at_any(point, triangle.corners)
  claim crosses(triangle, point) and roof(triangle, point) == edge
}

pub proof fn floor_is_below_roof(triangle: Triangle, point: Position) {
  require triangle.is_counterclockwise(), crosses(triangle, point)
  claim over_roof(triangle, point) < over_floor(triangle, point)

  (low, high) = (floor(triangle, point), roof(triangle, point))
  if triangle.start(low) == triangle.end(high) {
    opens_to_the_right(triangle.start(low), triangle.end(low), triangle.start(high), point)
  } else {
    opens_to_the_left(triangle.start(low), triangle.end(low), triangle.end(high), point)
  }
}

proof fn opens_to_the_right(a: Position, b: Position, c: Position, point: Position) {
  require area(a, b, c) > 0, passes(a, b, point), passes(a, c, point)
  claim clearance(a, c, point) < clearance(a, b, point)

  prove area(a, b, point) * (sweep(c) - sweep(a)) - area(a, c, point) * (sweep(b) - sweep(a))
    == area(a, b, c) * (sweep(point) - sweep(a))

  fractions_keep_order(
    area(a, c, point),
    sweep(c) - sweep(a),
    area(a, b, point),
    sweep(b) - sweep(a),
  )
}

proof fn opens_to_the_left(a: Position, b: Position, c: Position, point: Position) {
  require area(a, b, c) > 0, passes(a, b, point), passes(c, b, point)
  claim clearance(c, b, point) < clearance(a, b, point)

  prove area(a, b, point) * (sweep(b) - sweep(c)) - area(c, b, point) * (sweep(b) - sweep(a))
    == area(a, b, c) * (sweep(b) - sweep(point))

  fractions_keep_order(
    area(c, b, point),
    sweep(b) - sweep(c),
    area(a, b, point),
    sweep(b) - sweep(a),
  )
}

pub proof fn is_between_floor_and_roof(triangle: Triangle, point: Position) {
  require triangle.holds(point), not is_at_any(point, triangle.corners)
  claim crosses(triangle, point)
  claim over_roof(triangle, point) <= 0 <= over_floor(triangle, point)
  claim over_floor(triangle, point) > 0 or triangle.margin(floor(triangle, point), point) == 0
  claim over_roof(triangle, point) < 0 or triangle.margin(roof(triangle, point), point) == 0

  has_corners_on_both_sides(triangle.start(0), triangle.start(1), triangle.start(2), point)
  (low, high) = (floor(triangle, point), roof(triangle, point))
  clearance_keeps_sign(triangle.start(low), triangle.end(low), point)
  clearance_keeps_sign(triangle.end(high), triangle.start(high), point)
}

proof fn has_corners_on_both_sides(a: Position, b: Position, c: Position, point: Position) {
  require area(a, b, c) > 0, area(a, b, point) >= 0, area(b, c, point) >= 0, area(c, a, point) >= 0
  claim min(sweep(a), min(sweep(b), sweep(c)))
    <= sweep(point)
    <= max(sweep(a), max(sweep(b), sweep(c)))

  at = sweep(point)
  (u, v, w) = (area(b, c, point), area(c, a, point), area(a, b, point))
  balances(u, v, w, sweep(a) - at, sweep(b) - at, sweep(c) - at)
}

proof fn balances(u: Int, v: Int, w: Int, a: Int, b: Int, c: Int) {
  require u >= 0, v >= 0, w >= 0, u + v + w > 0, u * a + v * b + w * c == 0
  claim min(a, min(b, c)) <= 0 <= max(a, max(b, c))
}
