// Finds the faces of a finished mesh that hold a position.
part of mesh

// A walk from a nearby vertex is several times faster than the index, and usually takes a few
// steps. But beside a track or a ridge, it could cross thousands of thin triangles.
const max_search_steps = 64

fn Net.faces_at(self, position: Position, index: Index) -> List<Int> {
  proved require @is_valid()
  claim every each in result { @is_inner(each) and @shape(each).holds(position) }
  claim if result.is_empty() { is_outside(position, @vertices) }
  claim is_at_any(position, @vertices) or @misses_none(result, position)

  if @faces.is_empty() {
    proof a_line_surrounds_nothing(self, position)
    return []
  }

  home = @locate(position, index)

  // The outline is convex, so no three vertices surround a position that's beyond one border.
  proof beyond_a_border_is_outside(self, position)
  face = @faces[home]
  if face.border_edge() is not none {
    proof no_face_holds_the_outside(self, position)
    return []
  }

  if face.corners.first_where(corner => @position(corner) == position) is some(vertex) {
    prove @vertices[vertex].position == position and is_at_any(position, @vertices)
    return [@deepest_at[vertex]]
  }

  prove every corner in @shape(home).corners { corner.position != position }
  var found: List<Int> = [home]
  if [0, 1, 2].find_where(each => @side_of_edge(face, each, position) is :on) is some(edge) {
    proof neighbor_holds(self, home, edge, position)
    neighbor = face.neighbors[edge]
    if @faces[neighbor].border_edge() is none { found.push(neighbor) }
  }

  proof edges_meet_at_corners(@shape(home), position)
  proof neighbors_miss_none(self, home, found, position)
  found
}

fn Net.locate(self, position: Position, index: Index) -> Int {
  proved require @uses_every_vertex()
  claim @is_home(result, position)

  after = @vertices.partition_point(vertex => is_earlier_on_curve(vertex.position, position))
  nearby = @face_at[min(after, @vertices.size - 1)]
  if @walk(nearby, position, max_search_steps) is some(home) { return home }

  found = index.find(self, position)
  if not @home_passes(found, position) { panic("the index gave the wrong triangle") }
  found
}

// The face holds `position`, or is an outer face because no triangle does.
spec fn Net.is_home(self, face: Int, position: Position) -> Bool {
  if @is_inner(face) {
    every edge in 0..3 { @shape(face).margin(edge, position) >= 0 }
  } else {
    @is_beyond_a_border(position)
  }
}
