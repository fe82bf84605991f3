// Exact tests on positions. A rounding error in one could tangle the triangles.
import ./sounding { Coordinate, Position }

pub type Side = left | on | right

// Twice the area of a triangle. It's negative if the corners go clockwise.
pub spec fn area(a: Position, b: Position, c: Position) -> Int {
  opaque

  a.x * (b.y - c.y) + b.x * (c.y - a.y) + c.x * (a.y - b.y)
}

// Where `point` is, looking along the line from `start` to `end`.
pub fn side_of(start: Position, end: Position, point: Position) -> Side {
  claim (result is :left) == (area(start, end, point) > 0)
  claim (result is :right) == (area(start, end, point) < 0)

  cross = offset(start, end).cross(offset(start, point))
  if cross > 0 { :left } else if cross < 0 { :right } else { :on }
}

// The dot product of the step from `a` to `b` and the step from `c` to `d`. It's positive if
// they're less than a right angle apart.
pub spec fn dot(a: Position, b: Position, c: Position, d: Position) -> Int {
  opaque

  (b.x - a.x) * (d.x - c.x) + (b.y - a.y) * (d.y - c.y)
}

// How far `point` is from `start` in the direction of `end`, times the distance between those two.
pub fn progress(start: Position, end: Position, point: Position) -> i128 {
  claim result == dot(start, end, start, point)

  offset(start, end).dot(offset(start, point))
}

// Whether `point` is strictly in front of someone who stands at `start` and looks at `end`.
pub fn is_ahead(start: Position, end: Position, point: Position) -> Bool {
  claim result == (dot(start, end, start, point) > 0)

  progress(start, end, point) > 0
}

// Going from `corner` toward `other` leads no closer to `point`, even at first.
pub spec fn leads_away(corner: Position, other: Position, point: Position) -> Bool {
  dot(corner, other, corner, point) <= 0
}

pub proof fn has_length(a: Position, b: Position) {
  require a != b
  claim dot(a, b, a, b) > 0
}

// A coordinate's 18 digits are less than 2^60, so two differ by less than 2^61. This has a bit to
// spare.
pub const offset_bits = 62

// Orders positions from left to right. The axis leans a little, so that no edge is upright: a step
// of one in x outweighs any difference in y, so no two positions tie.
pub fn sweep(position: Position) -> i128 { i128(position.x) * (1 << offset_bits) + position.y }

pub type CircleSide = inside | on | outside

// Where `point` is against the circle through `a`, `b` and `c`, which go counterclockwise.
pub fn circle_side_of(a: Position, b: Position, c: Position, point: Position) -> CircleSide {
  offsets = [offset(point, a), offset(point, b), offset(point, c)]
  sign = if offsets.all(each => each.is_short()) {
    circle_sign(offsets)
  } else {
    wide_circle_sign(offsets)
  }

  if sign > 0 { :inside } else if sign < 0 { :outside } else { :on }
}

data Offset { x: Int, y: Int }

fn offset(from: Position, to: Position) -> Offset { Offset { x: to.x - from.x, y: to.y - from.y } }

fn Offset.cross(self, other: Offset) -> i128 { i128(@x) * other.y - i128(@y) * other.x }

fn Offset.dot(self, other: Offset) -> i128 { i128(@x) * other.x + i128(@y) * other.y }

// The circle's determinant adds twelve products of four offsets, which up to here fit an i128.
const max_short_offset = 1 << 30

fn Offset.is_short(self) -> Bool { max(@x.abs(), @y.abs()) <= max_short_offset }

fn circle_sign(offsets: [Offset; 3]) -> Int {
  var determinant = i128(0)
  for i, a in offsets {
    squared_length = i128(a.x) * a.x + i128(a.y) * a.y
    determinant += squared_length * offsets[(i + 1) % 3].cross(offsets[(i + 2) % 3])
  }

  Int(determinant.sign())
}

// A squared length or a cross product has two digits of this size, whose products fit an i128.
const digit_bits = 62

// The same as `circle_sign`, for offsets of any size. The determinant has three digits.
fn wide_circle_sign(offsets: [Offset; 3]) -> Int {
  var high = i128(0), middle = i128(0), low = i128(0)
  for i, a in offsets {
    (length_high, length_low) = digits(a.dot(a))
    (cross_high, cross_low) = digits(offsets[(i + 1) % 3].cross(offsets[(i + 2) % 3]))
    high += length_high * cross_high
    middle += length_high * cross_low + length_low * cross_high
    low += length_low * cross_low
  }

  (low_carry, low_digit) = digits(low)
  (middle_carry, middle_digit) = digits(middle + low_carry)
  top = high + middle_carry
  Int(if top != 0 { top.sign() } else { (middle_digit + low_digit).sign() })
}

// The high digit has the number's sign, and the low one is never negative.
fn digits(number: i128) -> (i128, i128) { (number >> digit_bits, number & ((1 << digit_bits) - 1)) }

// Whether `point`, which is on the line through `start` and `end`, is strictly between them.
pub fn is_between(start: Position, end: Position, point: Position) -> Bool {
  max(point.squared_distance(start), point.squared_distance(end)) < start.squared_distance(end)
}

// Orders positions along a Z-order curve, on which neighbors are usually close together.
pub fn is_earlier_on_curve(a: Position, b: Position) -> Bool {
  if shared_high_bits(a.x, b.x) < shared_high_bits(a.y, b.y) { a.x < b.x } else { a.y < b.y }
}

fn shared_high_bits(a: Int, b: Int) -> Int { (a ^ b).leading_zeros() }

pub proof fn curve_is_an_order(a: Position, b: Position, c: Position) {
  claim (a == b) == not (is_earlier_on_curve(a, b) or is_earlier_on_curve(b, a))
  claim not (is_earlier_on_curve(a, b) and is_earlier_on_curve(b, a))
  claim if is_earlier_on_curve(a, c) { is_earlier_on_curve(a, b) or is_earlier_on_curve(b, c) }

  middle_shares_more(a.x, b.x, c.x)
  middle_shares_more(b.x, c.x, a.x)
  middle_shares_more(c.x, a.x, b.x)
  middle_shares_more(a.y, b.y, c.y)
  middle_shares_more(b.y, c.y, a.y)
  middle_shares_more(c.y, a.y, b.y)
}

proof fn middle_shares_more(a: Coordinate, b: Coordinate, c: Coordinate) {
  claim shared_high_bits(a, b) == shared_high_bits(b, a) and shared_high_bits(a, b) <= 64
  claim (shared_high_bits(a, b) == 64) == (a == b)
  claim if a <= b <= c or c <= b <= a {
    shared_high_bits(a, c) == min(shared_high_bits(a, b), shared_high_bits(b, c))
  }

  middle_shares(a, b, c, shared_high_bits(a, c))
  middle_shares(a, b, c, min(shared_high_bits(a, b), shared_high_bits(b, c)))
}

proof fn middle_shares(a: Coordinate, b: Coordinate, c: Coordinate, count: Int) {
  require count <= 64
  claim if a <= b <= c or c <= b <= a {
    (shared_high_bits(a, c) >= count)
      == (shared_high_bits(a, b) >= count and shared_high_bits(b, c) >= count)
  }

  if count <= 0 { return }
  compare_high_bits(a, b, 64 - count)
  compare_high_bits(b, c, 64 - count)
  compare_high_bits(a, c, 64 - count)
}

proof fn compare_high_bits(a: Coordinate, b: Coordinate, shift: Int) {
  require 0 <= shift < 64
  claim (shared_high_bits(a, b) >= 64 - shift) == (a >> shift == b >> shift)
  claim if a <= b { a >> shift <= b >> shift } else { a >> shift >= b >> shift }
}
