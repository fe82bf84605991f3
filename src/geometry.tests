import big { Integer }
import ./sounding { Coordinate, max_number }

fn at(x: Coordinate, y: Coordinate) -> Position { Position { x, y } }

test "one unit decides the side of a line of any length" {
  size = each(2, max_number)
  (start, end) = (at(-size, -size), at(size, size))
  expect side_of(start, end, at(size - 1, size)) == :left
  expect side_of(start, end, at(1, 1)) == :on
  expect side_of(start, end, at(size, size - 1)) == :right
}

test "one unit decides the side of a circle of any size" {
  size = each(2, max_short_offset / 2, max_short_offset / 2 + 1, max_short_offset, max_number - 1)
  (a, b, c) = (at(-size, size), at(-size, -size), at(size, -size))
  expect circle_side_of(a, b, c, at(0, 0)) == :inside
  expect circle_side_of(a, b, c, at(size - 1, size)) == :inside
  expect circle_side_of(a, b, c, at(size, size)) == :on
  expect circle_side_of(a, b, c, at(size - 1, size + 1)) == :outside
}

type Short = Int where -max_short_offset <= it <= max_short_offset

test "both ways of working out a circle agree" (xs: [Short; 3], ys: [Short; 3]) {
  offsets = [
    Offset { x: xs[0], y: ys[0] },
    Offset { x: xs[1], y: ys[1] },
    Offset { x: xs[2], y: ys[2] },
  ]
  expect circle_sign(offsets) == wide_circle_sign(offsets)
}

fn product(a: Int, b: Int) -> Integer { Integer.from_int(a).mul_int(b) }

fn exact_circle_sign(offsets: [Offset; 3]) -> Int {
  var determinant = Integer.from_int(0)
  for i, a in offsets {
    (b, c) = (offsets[(i + 1) % 3], offsets[(i + 2) % 3])
    squared_length = product(a.x, a.x).add(product(a.y, a.y))
    cross = product(b.x, c.y).sub(product(b.y, c.x))
    determinant = determinant.add(squared_length.mul(cross))
  }

  determinant.sign()
}

fn expect_exact(corners: [Position; 3], point: Position) {
  offsets = [offset(point, corners[0]), offset(point, corners[1]), offset(point, corners[2])]
  expect wide_circle_sign(offsets) == exact_circle_sign(offsets)
}

test "a circle of any size is worked out exactly" (corners: [Position; 3], point: Position) {
  expect_exact(corners, point)
}

test "so is one through a rectangle's corners, where the high digits cancel" (
  a: Position,
  c: Position,
) {
  for x in max(a.x - 1, -max_number)..=min(a.x + 1, max_number) {
    for y in max(c.y - 1, -max_number)..=min(c.y + 1, max_number) {
      expect_exact([a, at(c.x, a.y), c], at(x, y))
    }
  }
}
