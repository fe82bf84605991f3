// Why searching a checked mesh gives the right triangles.
part of mesh

proof fn neighbor_holds(net: Net, index: Int, edge: Int, point: Position) {
  require net.is_joined(), net.is_inner(index), 0 <= edge < 3
  require net.shape(index).holds(point), net.shape(index).margin(edge, point) == 0

  spec other = net.across(index, edge)
  claim not net.is_inner(other) or net.shape(other).holds(point)

  prove every back in 0..3 {
    if net.is_inner(other) and net.meets(index, edge, back) { net.shape(other).holds(point) }
  } by {
    both_sides_hold(net.shape(index), edge, net.shape(other), back, point)
  }
}

spec fn Net.is_beyond_a_border(self, point: Position) -> Bool {
  any edge: Edge {
    @is_border(edge) and @shape(edge.face).margin(edge.index, point) < 0
  }
}

proof fn beyond_a_border_is_outside(net: Net, point: Position) {
  require net.is_convex()
  claim if net.is_beyond_a_border(point) { is_outside(point, net.vertices) }

  prove every edge: Edge {
    if net.is_border(edge) and net.shape(edge.face).margin(edge.index, point) < 0 {
      is_outside(point, net.vertices)
    }
  } by {
    beyond_a_line_is_outside(point, net.vertices, net.border(edge).start, net.border(edge).end)
  }
}

proof fn beyond_a_line_is_outside(
  point: Position,
  soundings: [Sounding],
  start: Position,
  end: Position,
) {
  require area(start, end, point) < 0,
    every each in soundings { area(start, end, each.position) >= 0 }
  claim is_outside(point, soundings)

  prove every triangle: Triangle {
    if triangle.is_among(soundings) { not triangle.holds(point) }
  } by {
    if triangle.holds(point) { stays_left(triangle, point, start, end) }
  }
}

proof fn a_line_surrounds_nothing(net: Net, point: Position) {
  require net.is_on_one_line()
  claim is_outside(point, net.vertices)

  prove every triangle: Triangle {
    if triangle.is_among(net.vertices) { not triangle.is_counterclockwise() }
  } by {
    if net.vertices.size >= 2 {
      corners_on_a_line_hold_nothing(triangle, net.vertices[0].position, net.vertices[1].position)
    }
  }
}
