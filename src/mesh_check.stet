// Checks a finished mesh, and its index's answers. Nothing is proved about how either was made, so
// the claims on searching a mesh rest on these checks alone.
part of mesh

spec fn Net.is_valid(self) -> Bool {
  @is_joined()
    and @is_convex()
    and @goes_around_once()
    and if @faces.is_empty() { @is_on_one_line() } else { @uses_every_vertex() }
}

fn Net.passes_checks(self) -> Bool {
  claim if result { @is_valid() }

  if @faces.is_empty() { return @line_passes() }
  @vertices_pass(@face_at) and @vertices_pass(@deepest_at) and @faces_pass() and @outline_passes()
}

spec fn Net.is_on_one_line(self) -> Bool {
  opaque

  @vertices.size < 2
    or (@vertices[0].position != @vertices[1].position and every vertex in @vertices {
      area(@vertices[0].position, @vertices[1].position, vertex.position) == 0
    })
}

fn Net.line_passes(self) -> Bool {
  claim if result { @is_on_one_line() }

  [a, b, ..] = @vertices else return true
  a.position != b.position
    and @vertices.all(vertex => side_of(a.position, b.position, vertex.position) is :on)
}

spec fn Net.uses_every_vertex(self) -> Bool {
  @has_each_vertex_in(@face_at) and @has_each_vertex_in(@deepest_at)
}

spec fn Net.has_each_vertex_in(self, face_at: [Int]) -> Bool {
  face_at.size == @vertices.size
    and every vertex, index in face_at { @is_inner(index) and @faces[index].corners.has(vertex) }
}

fn Net.vertices_pass(self, face_at: [Int]) -> Bool {
  claim if result { @has_each_vertex_in(face_at) }

  for vertex, index in face_at {
    face = @faces[index]
    if face.border_edge() is not none or not face.corners.has(vertex) { return false }
  }

  face_at.size == @vertices.size
}

spec fn Net.is_joined(self) -> Bool {
  opaque

  every index in 0..@faces.size { not @is_inner(index) or @fits(index) }
}

fn Net.faces_pass(self) -> Bool {
  claim if result { @is_joined() }

  for index in 0..@faces.size {
    if @faces[index].border_edge() is none and not @face_passes(index) { return false }
  }

  true
}

// The face goes counterclockwise, and has each edge in common with the inner face across it.
spec fn Net.fits(self, index: Int) -> Bool {
  @shape(index).is_counterclockwise() and every edge in 0..3 {
    @vertices.has(@shape(index).corners[edge])
      and (not @is_inner(@across(index, edge)) or any back in 0..3 { @meets(index, edge, back) })
  }
}

// The face across `edge` has that edge reversed, as its edge `back`, which leads here again.
spec fn Net.meets(self, index: Int, edge: Int, back: Int) -> Bool {
  other = @across(index, edge)
  @across(other, back) == index
    and @shape(other).start(back) == @shape(index).end(edge)
    and @shape(other).end(back) == @shape(index).start(edge)
}

fn Net.face_passes(self, index: Int) -> Bool {
  claim if result { @fits(index) }

  face = @faces[index]
  if @side_of_edge(face, 0, @position(face.corners[2])) is not :left { return false }
  @edge_passes(index, 0) and @edge_passes(index, 1) and @edge_passes(index, 2)
}

fn Net.edge_passes(self, index: Int, edge: Int) -> Bool {
  claim if result and @is_inner(@across(index, edge)) {
    any back in 0..3 { @meets(index, edge, back) }
  }

  face = @faces[index]
  other = @faces[face.neighbors[edge]]
  back = other.neighbors.find(index) else return false
  other.corners[back] == face.corners[next(edge)]
    and other.corners[next(back)] == face.corners[edge]
}

spec fn Net.is_border(self, edge: Edge) -> Bool {
  @is_inner(edge.face) and 0 <= edge.index < 3 and not @is_inner(@across(edge.face, edge.index))
}

// No vertex is beyond the line of any border.
spec fn Net.is_convex(self) -> Bool {
  opaque

  every edge: Edge {
    if @is_border(edge) {
      every vertex in @vertices { @shape(edge.face).margin(edge.index, vertex.position) >= 0 }
    }
  }
}

spec fn Net.border(self, edge: Edge) -> Border {
  shape = @shape(edge.face)
  Border { face: edge.face, start: shape.start(edge.index), end: shape.end(edge.index) }
}

spec fn Net.goes_around_once(self) -> Bool {
  opaque

  every a: Edge {
    every b: Edge {
      if @is_border(a) and @is_border(b) and @border(a).overlaps(@border(b)) { a.face == b.face }
    }
  }
}

fn Net.outline_passes(self) -> Bool {
  claim if result { @is_convex() and @goes_around_once() }

  points = @vertices.map(vertex => vertex.position)
  borders = @borders().map(edge => {
    OuterEdge { start, end } = @outer_edge(edge)
    Border { face: edge.face, start: start.position, end: end.position }
  })

  is_hull(borders, points)
}

fn Net.borders(self) -> List<Edge> {
  claim every edge: Edge { result.has(edge) == @is_border(edge) }

  var borders = List<Edge>()
  for at, face in @faces {
    if face.border_edge() is not none { continue }
    for index, neighbor in face.neighbors {
      invariant every edge: Edge {
        borders.has(edge) == (@is_border(edge) and (edge.face, edge.index) < (at, index))
      }

      if @faces[neighbor].border_edge() is not none { borders.push(Edge { face: at, index }) }
    }
  }

  borders
}

fn Net.home_passes(self, index: Int, position: Position) -> Bool {
  claim if result { @is_home(index, position) }

  face = @faces[index]
  if face.border_edge() is some(edge) {
    border = @twin(index, edge)
    inside = @faces[border.face]
    inside.border_edge() is none and @side_of_edge(inside, border.index, position) is :right
  } else {
    [0, 1, 2].all(edge => @side_of_edge(face, edge, position) is not :right)
  }
}
