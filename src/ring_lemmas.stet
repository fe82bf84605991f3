// Why a binary search of a quarter can't miss the edge that a position faces, why it faces no
// other, and why the two edges at a corner are enough to show that a position is off it.
part of ring

proof fn a_path_is_in_order(edges: [OuterEdge], heading: Heading) {
  require every edge in edges { heading.leads(edge.start.position, edge.end.position) }
  require every i in 1..edges.size { edges[i - 1].end == edges[i].start }
  claim are_in_order(edges, heading)

  if edges.size > 1 { a_path_is_in_order(edges[..edges.size - 1], heading) }
}

proof fn is_past_just_the_earlier(quarter: Quarter, point: Position, faced: Int, other: Int) {
  require 0 <= faced < quarter.edges.size, 0 <= other < quarter.edges.size

  spec edge = quarter.edges[other]
  claim if faces(point, quarter.edges[faced]) {
    is_ahead(edge.end.position, edge.start.position, point) == (other >= faced)
  }

  if not faces(point, quarter.edges[faced]) { return }
  (a, b) = (quarter.edges[faced].start.position, quarter.edges[faced].end.position)
  (c, d) = (edge.start.position, edge.end.position)
  if other < faced {
    is_past_an_earlier(quarter.heading, c, d, a, b, point)
  } else if other > faced {
    is_short_of_a_later(quarter.heading, a, b, c, d, point)
  }
}

// The edge from `a` to `b` comes before the one from `c` to `d`, on a convex outline.
spec fn comes_before(heading: Heading, a: Position, b: Position, c: Position, d: Position) -> Bool {
  heading.leads(a, b)
    and heading.leads(b, c)
    and heading.leads(c, d)
    and a != b
    and c != d
    and area(a, b, d) >= 0
    and area(c, d, a) >= 0
}

// This is positive if the second step points to the left of the first.
spec fn cross(a: Position, b: Position, c: Position, d: Position) -> Int {
  opaque

  (b.x - a.x) * (d.y - c.y) - (b.y - a.y) * (d.x - c.x)
}

proof fn steps_agree(heading: Heading, a: Position, b: Position, c: Position, d: Position) {
  require heading.leads(a, b), heading.leads(c, d)
  claim dot(a, b, c, d) >= 0
}

proof fn turns_left(heading: Heading, a: Position, b: Position, c: Position, d: Position) {
  require comes_before(heading, a, b, c, d)
  claim cross(a, b, c, d) >= 0

  has_length(a, d)
  steps_agree(heading, a, d, a, b)
  steps_agree(heading, a, d, c, d)

  // The step from `a` to `d` points between the two edges.
  prove dot(a, d, a, d) * cross(a, b, c, d)
    == area(a, b, d) * dot(a, d, c, d) + area(c, d, a) * dot(a, d, a, b)
}

proof fn is_past_an_earlier(
  heading: Heading,
  a: Position,
  b: Position,
  c: Position,
  d: Position,
  point: Position,
) {
  require comes_before(heading, a, b, c, d), area(c, d, point) < 0, dot(c, d, c, point) > 0
  claim dot(b, a, b, point) <= 0

  turns_left(heading, a, b, c, d)
  has_length(c, d)
  steps_agree(heading, a, b, c, d)
  steps_agree(heading, a, b, b, c)

  // Going along the faced edge and going out from it both lead further past the earlier edge.
  prove dot(c, d, c, d) * dot(a, b, c, point)
    == dot(c, d, c, point) * dot(a, b, c, d) - area(c, d, point) * cross(a, b, c, d)
  prove dot(a, b, c, point) >= 0
}

proof fn is_short_of_a_later(
  heading: Heading,
  a: Position,
  b: Position,
  c: Position,
  d: Position,
  point: Position,
) {
  require comes_before(heading, a, b, c, d),
    area(a, b, point) < 0,
    dot(a, b, a, point) < dot(a, b, a, b)
  claim dot(d, c, d, point) > 0

  turns_left(heading, a, b, c, d)
  has_length(a, b)
  steps_agree(heading, a, b, c, d)
  steps_agree(heading, c, d, b, c)

  // Going back along the faced edge and going out from it both lead away from the later edge.
  prove dot(a, b, a, b) * dot(c, d, b, point)
    == (dot(a, b, a, point) - dot(a, b, a, b)) * dot(a, b, c, d)
      + area(a, b, point) * cross(a, b, c, d)
  prove dot(c, d, b, point) <= 0
}

proof fn faced_edges_share_a_heading(
  heading: Heading,
  edge: OuterEdge,
  other: OuterEdge,
  point: Position,
) {
  require faces(point, edge), edge.admits(other.start.position), edge.admits(other.end.position)
  require faces(point, other), other.admits(edge.start.position), other.admits(edge.end.position)
  require heading.leads(edge.start.position, edge.end.position)
  claim heading.leads(other.start.position, other.end.position)

  (a, b) = (edge.start.position, edge.end.position)
  (c, d) = (other.start.position, other.end.position)
  foot_is_inside(a, b, c, d, point)
  foot_is_inside(c, d, a, b, point)
  (u, v, both) = (dot(a, b, a, b), dot(c, d, c, d), dot(a, b, c, d))
  products_bound(-area(a, b, point), -area(c, d, point), u, v, both)

  // Only steps that point the same way have so large a dot product.
  prove u * v == both * both + cross(a, b, c, d) * cross(a, b, c, d)
  prove cross(a, b, c, d) == 0
  prove u * (d.x - c.x) == both * (b.x - a.x) - cross(a, b, c, d) * (b.y - a.y)
  prove u * (d.y - c.y) == both * (b.y - a.y) + cross(a, b, c, d) * (b.x - a.x)
}

// The perpendicular from `point` lands between `c` and `d`, so it lands on the inner side of the
// edge from `a` to `b`.
proof fn foot_is_inside(a: Position, b: Position, c: Position, d: Position, point: Position) {
  require area(a, b, c) >= 0, area(a, b, d) >= 0, 0 < dot(c, d, c, point) < dot(c, d, c, d)
  claim -area(a, b, point) * dot(c, d, c, d) <= -area(c, d, point) * dot(a, b, c, d)

  (along, whole) = (dot(c, d, c, point), dot(c, d, c, d))
  prove (whole - along) * area(a, b, c) + along * area(a, b, d)
    == whole * area(a, b, point) - area(c, d, point) * dot(a, b, c, d)
}

proof fn products_bound(p: Int, q: Int, u: Int, v: Int, both: Int) {
  require p > 0, q > 0, u > 0, v > 0, p * v <= q * both, q * u <= p * both
  claim both > 0 and u * v <= both * both
}

// The outline goes from `a` to `b` to `c`.
proof fn corner_leads_away(a: Position, b: Position, c: Position, point: Position) {
  claim if area(a, b, c) > 0 and leads_away(b, a, point) and leads_away(b, c, point) {
    every other: Position {
      if area(a, b, other) >= 0 and area(b, c, other) >= 0 { leads_away(b, other, point) }
    }
  }

  claim if dot(b, c, b, point) == 0 and area(b, c, point) < 0 {
    every other: Position { area(b, c, other) < 0 or leads_away(b, other, point) }
  }

  prove every other: Position {
    if area(a, b, c) > 0
        and leads_away(b, a, point)
        and leads_away(b, c, point)
        and area(a, b, other) >= 0
        and area(b, c, other) >= 0 {
      leads_away(b, other, point)
    }
  } by {
    bend_leads_away(a, b, c, other, point)
  }

  prove every other: Position {
    if dot(b, c, b, point) == 0 and area(b, c, point) < 0 and area(b, c, other) >= 0 {
      leads_away(b, other, point)
    }
  } by {
    side_leads_away(b, c, other, point)
  }
}

proof fn bend_leads_away(a: Position, b: Position, c: Position, other: Position, point: Position) {
  require area(a, b, c) > 0, leads_away(b, a, point), leads_away(b, c, point)
  require area(a, b, other) >= 0, area(b, c, other) >= 0
  claim leads_away(b, other, point)

  // A step into the bend is a mix of the steps along its two edges.
  prove area(a, b, c) * dot(b, other, b, point)
    == area(b, c, other) * dot(b, a, b, point) + area(a, b, other) * dot(b, c, b, point)
}

proof fn side_leads_away(b: Position, c: Position, other: Position, point: Position) {
  require dot(b, c, b, point) == 0, area(b, c, point) < 0, area(b, c, other) >= 0
  claim leads_away(b, other, point)

  has_length(b, c)
  prove dot(b, c, b, c) * dot(b, other, b, point)
    == dot(b, c, b, other) * dot(b, c, b, point) + area(b, c, other) * area(b, c, point)
}
