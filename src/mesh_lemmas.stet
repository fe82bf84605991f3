// Why a mesh has the right vertices, and why searching a checked one gives the right triangles.
part of mesh

proof fn curve_can_sort(soundings: [Sounding]) {
  claim is_strict_weak_order(soundings, (a, b) => is_earlier_on_curve(a.position, b.position))

  prove every a in soundings {
    every b in soundings {
      every c in soundings {
        (p, q, r) = (a.position, b.position, c.position)
        not (is_earlier_on_curve(p, q) and is_earlier_on_curve(q, p))
          and (not is_earlier_on_curve(p, r)
            or is_earlier_on_curve(p, q)
            or is_earlier_on_curve(q, r))
      }
    }
  } by {
    curve_is_an_order(a.position, b.position, c.position)
  }
}

proof fn dedup_keeps_shallowest(soundings: [Sounding]) {
  require every j, later in soundings {
    every i in 0..j {
      soundings[i].position != later.position or soundings[i].depth <= later.depth
    }
  }

  claim are_vertices_of(soundings.deduped_by(each => each.position), soundings)

  if not soundings.is_empty() { dedup_keeps_shallowest(soundings[..soundings.size - 1]) }
}

proof fn dedup_leaves_one_each(soundings: [Sounding]) {
  require every j, later in soundings {
    every i in 0..j {
      not is_earlier_on_curve(later.position, soundings[i].position)
    }
  }

  spec kept = soundings.deduped_by(each => each.position)
  claim have_distinct_positions(kept)
  claim every each in kept { soundings.has(each) }
  claim soundings.is_empty() or kept.last()?.position == soundings.last()?.position

  if soundings.size < 2 { return }
  (earlier, last) = (soundings[..soundings.size - 1], soundings[soundings.size - 1].position)
  dedup_leaves_one_each(earlier)
  curve_is_an_order(earlier[earlier.size - 1].position, last, last)
}

proof fn neighbor_holds(net: Net, index: Int, edge: Int, point: Position) {
  require net.is_joined(), net.is_inner(index), 0 <= edge < 3
  require net.shape(index).holds(point), net.shape(index).margin(edge, point) == 0

  spec other = net.across(index, edge)
  claim not net.is_inner(other) or net.shape(other).holds(point)

  prove every back in 0..3 {
    if net.is_inner(other) and net.meets(index, edge, back) { net.shape(other).holds(point) }
  } by {
    both_sides_hold(net.shape(index), edge, net.shape(other), back, point)
  }
}

spec fn Net.is_beyond_a_border(self, point: Position) -> Bool {
  any edge: Edge {
    @is_border(edge) and @shape(edge.face).margin(edge.index, point) < 0
  }
}

proof fn beyond_a_border_is_outside(net: Net, point: Position) {
  require net.is_convex()
  claim if net.is_beyond_a_border(point) { is_outside(point, net.vertices) }

  prove every edge: Edge {
    if net.is_border(edge) and net.shape(edge.face).margin(edge.index, point) < 0 {
      is_outside(point, net.vertices)
    }
  } by {
    beyond_a_line_is_outside(point, net.vertices, net.border(edge).start, net.border(edge).end)
  }
}

proof fn beyond_a_line_is_outside(
  point: Position,
  soundings: [Sounding],
  start: Position,
  end: Position,
) {
  require area(start, end, point) < 0,
    every each in soundings { area(start, end, each.position) >= 0 }
  claim is_outside(point, soundings)

  prove every triangle: Triangle {
    if triangle.is_among(soundings) { not triangle.holds(point) }
  } by {
    if triangle.holds(point) { stays_left(triangle, point, start, end) }
  }
}

proof fn just_borders_bound(net: Net, edge: Edge) {
  require net.is_joined(), net.is_convex(), net.is_inner(edge.face), 0 <= edge.index < 3
  claim net.is_border(edge)
    == every vertex in net.vertices { net.ends(edge).admits(vertex.position) }

  // Any other edge has a triangle across it, whose third corner is on its outer side.
  if net.is_border(edge) { return }
  other = net.across(edge.face, edge.index)
  prove net.fits(edge.face) and net.fits(other)
  prove any corner in net.shape(other).corners {
    net.vertices.has(corner) and not net.ends(edge).admits(corner.position)
  }
}

proof fn borders_are_the_outline(net: Net, borders: [Edge], edges: [OuterEdge]) {
  require net.is_joined(), net.is_convex()
  require every edge: Edge { borders.has(edge) == net.is_border(edge) }
  require edges.size == borders.size, every i, edge in borders { edges[i] == net.ends(edge) }
  claim every outer: OuterEdge { edges.has(outer) == net.is_bounded_by(outer) }
  claim is_convex(edges)

  prove every edge: Edge {
    if net.is_inner(edge.face) and 0 <= edge.index < 3 {
      net.is_border(edge) == every vertex in net.vertices { net.ends(edge).admits(vertex.position) }
    }
  } by {
    just_borders_bound(net, edge)
  }

  prove every outer in edges {
    net.vertices.has(outer.start)
      and net.vertices.has(outer.end)
      and outer.start.position != outer.end.position
  }
}

// A position that faces the outline is in no triangle.
pub proof fn only_the_outside_faces(mesh: Mesh, point: Position) {
  claim every edge: OuterEdge {
    if mesh.has_faced_edge(point, edge) { is_outside(point, mesh.vertices()) }
  }

  prove every edge: OuterEdge {
    if mesh.is_bounded_by(edge) and faces(point, edge) { is_outside(point, mesh.vertices()) }
  } by {
    beyond_a_line_is_outside(point, mesh.vertices(), edge.start.position, edge.end.position)
  }

  prove every edge: OuterEdge {
    if faces_track(point, edge, mesh.vertices()) { is_outside(point, mesh.vertices()) }
  } by {
    nothing_is_inside_a_line(point, mesh.vertices(), edge.start.position, edge.end.position)
  }
}

proof fn nothing_is_inside_a_line(
  point: Position,
  soundings: [Sounding],
  start: Position,
  end: Position,
) {
  require start != end, every each in soundings { area(start, end, each.position) == 0 }
  claim is_outside(point, soundings)

  prove every triangle: Triangle {
    if triangle.is_among(soundings) { not triangle.is_counterclockwise() }
  } by {
    corners_on_a_line_hold_nothing(triangle, start, end)
  }
}

proof fn outline_has_the_faced_edges(mesh: Mesh, point: Position) {
  claim every edge: OuterEdge {
    mesh.outline.has_faced_edge(point, edge) == mesh.has_faced_edge(point, edge)
  }

  // A track has no triangles, so it has no edges but its own.
  :track(track) = mesh.outline else return
  prove every index in 0..mesh.net.faces.size { not mesh.net.is_inner(index) } by {
    if mesh.net.is_inner(index) { stops_make_no_triangle(track, mesh.net.shape(index)) }
  }

  prove every edge: OuterEdge { not mesh.is_bounded_by(edge) }
}

proof fn just_one_is_nearest(corner: Sounding, point: Position, vertices: [Sounding]) {
  require vertices.has(corner), have_distinct_positions(vertices)
  require every vertex in vertices { leads_away(corner.position, vertex.position, point) }
  claim corner.is_nearest_to(point, vertices)
  claim every vertex in vertices {
    vertex == corner or not vertex.is_nearest_to(point, vertices)
  }

  claim is_at_any(point, vertices) == (corner.position == point)

  prove every vertex in vertices {
    vertex == corner
      or point.squared_distance(corner.position) < point.squared_distance(vertex.position)
  }
}

proof fn a_line_surrounds_nothing(net: Net, point: Position) {
  require net.is_on_one_line()
  claim is_outside(point, net.vertices)

  if net.vertices.size >= 2 {
    nothing_is_inside_a_line(
      point,
      net.vertices,
      net.vertices[0].position,
      net.vertices[1].position,
    )
  }
}

// The rest shows that faces don't overlap, so that a search can't miss one. Those that cross the
// upright line through a point make a single stack, since just one of them has a border for a
// floor.
spec fn Net.is_in_stack(self, index: Int, point: Position) -> Bool {
  @is_inner(index) and stacking.crosses(@shape(index), point)
}

spec fn Net.below(self, index: Int, point: Position) -> Int {
  @across(index, floor(@shape(index), point))
}

spec fn Net.above(self, index: Int, point: Position) -> Int {
  @across(index, roof(@shape(index), point))
}

spec fn Net.rests_on(self, high: Int, low: Int, point: Position) -> Bool {
  @is_in_stack(low, point)
    and @above(low, point) == high
    and over_roof(@shape(low), point) == over_floor(@shape(high), point)
    and over_roof(@shape(low), point) < over_floor(@shape(low), point)
}

spec fn Net.is_under(self, low: Int, high: Int, point: Position) -> Bool {
  @is_inner(@below(high, point))
    and (low == @below(high, point)
      or over_roof(@shape(low), point) > over_floor(@shape(high), point))
}

proof fn step_down(net: Net, index: Int, point: Position) {
  require net.is_joined(), net.is_in_stack(index, point), net.is_inner(net.below(index, point))
  require not is_at_any(point, net.vertices)
  claim net.rests_on(index, net.below(index, point), point)

  low = net.below(index, point)
  prove net.fits(index) and net.fits(low)
  prove every back in 0..3 {
    if net.meets(index, floor(net.shape(index), point), back) { net.rests_on(index, low, point) }
  } by {
    stacking.has_one_roof(net.shape(low), back, point)
    stacking.floor_is_below_roof(net.shape(low), point)
  }
}

// Each step down raises the point's clearance over one of the two floors. Neither can pass
// `max_clearance`, so the steps come to an end.
proof fn stack_is_in_order(net: Net, a: Int, b: Int, point: Position) {
  require net.is_joined(), net.goes_around_once(), not is_at_any(point, net.vertices)
  require net.is_in_stack(a, point), net.is_in_stack(b, point)
  decreases 2 * max_clearance() - over_floor(net.shape(a), point) - over_floor(net.shape(b), point)
  claim a == b or net.is_under(a, b, point) or net.is_under(b, a, point)

  (below_a, below_b) = (net.below(a, point), net.below(b, point))
  if net.is_inner(below_a) {
    step_down(net, a, point)
    stack_is_in_order(net, below_a, b, point)
  }

  if net.is_inner(below_b) {
    // The same step, from the other face.
    step_down(net, b, point)
    stack_is_in_order(net, a, below_b, point)
  } else if not net.is_inner(below_a) {
    // Both floors are borders, and the outline passes under the point just once.
    prove a == b
  }
}

proof fn holders_are_neighbors(net: Net, a: Int, b: Int, point: Position) {
  require net.is_joined(), net.goes_around_once(), not is_at_any(point, net.vertices)
  require net.is_inner(a), net.shape(a).holds(point), net.is_inner(b), net.shape(b).holds(point)
  claim a == b or any edge in 0..3 {
    net.shape(a).margin(edge, point) == 0 and net.across(a, edge) == b
  }

  prove net.fits(a) and net.fits(b)

  stacking.is_between_floor_and_roof(net.shape(a), point)
  stacking.is_between_floor_and_roof(net.shape(b), point)
  stack_is_in_order(net, a, b, point)
  if net.is_under(a, b, point) { step_down(net, b, point) }
  if net.is_under(b, a, point) { step_down(net, a, point) }
}

spec fn Net.misses_none(self, found: [Int], point: Position) -> Bool {
  every index in 0..@faces.size {
    if @is_inner(index) and @shape(index).holds(point) { found.has(index) }
  }
}

proof fn no_face_holds_the_outside(net: Net, point: Position) {
  require net.is_joined(), is_outside(point, net.vertices)
  claim net.misses_none([], point)
}

proof fn neighbors_miss_none(net: Net, home: Int, found: [Int], point: Position) {
  require net.is_joined(), net.goes_around_once()
  require net.is_inner(home), net.shape(home).holds(point), found.has(home)
  require every edge in 0..3 {
    if net.shape(home).margin(edge, point) == 0 and net.is_inner(net.across(home, edge)) {
      found.has(net.across(home, edge))
    }
  }

  claim is_at_any(point, net.vertices) or net.misses_none(found, point)

  if is_at_any(point, net.vertices) { return }
  prove every index in 0..net.faces.size {
    if net.is_inner(index) and net.shape(index).holds(point) { found.has(index) }
  } by {
    holders_are_neighbors(net, home, index, point)
  }
}
