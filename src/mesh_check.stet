// Checks a finished mesh. Nothing is proved about how its faces were made, so the claims on
// searching it rest on these checks alone.
part of mesh

// What `Mesh.new` has checked.
spec fn Net.is_valid(self) -> Bool { @is_joined() }

fn Net.passes_checks(self) -> Bool {
  claim if result { @is_valid() }

  for index in 0..@faces.size {
    invariant every done in 0..index { not @is_inner(done) or @fits(done) }

    if @faces[index].hull_edge() is none and not @face_passes(index) { return false }
  }

  true
}

spec fn Net.is_joined(self) -> Bool {
  every index in 0..@faces.size { not @is_inner(index) or @fits(index) }
}

// The face goes counterclockwise, and has each edge in common with the inner face across it.
spec fn Net.fits(self, index: Int) -> Bool {
  @shape(index).is_counterclockwise() and every edge in 0..3 {
    @vertices.has(@shape(index).corners[edge])
      and (not @is_inner(@across(index, edge)) or any back in 0..3 { @meets(index, edge, back) })
  }
}

// The face across `edge` has that edge reversed, as its edge `back`, which leads here again.
spec fn Net.meets(self, index: Int, edge: Int, back: Int) -> Bool {
  other = @across(index, edge)
  @across(other, back) == index
    and @shape(other).start(back) == @shape(index).end(edge)
    and @shape(other).end(back) == @shape(index).start(edge)
}

fn Net.face_passes(self, index: Int) -> Bool {
  claim if result { @fits(index) }

  face = @faces[index]
  if @side_of_edge(face, 0, @position(face.corners[2])) is not :left { return false }
  @edge_passes(index, 0) and @edge_passes(index, 1) and @edge_passes(index, 2)
}

fn Net.edge_passes(self, index: Int, edge: Int) -> Bool {
  claim if result and @is_inner(@across(index, edge)) {
    any back in 0..3 { @meets(index, edge, back) }
  }

  face = @faces[index]
  other = @faces[face.neighbors[edge]]
  back = other.neighbors.find(index) else return false
  other.corners[back] == face.corners[next(edge)]
    and other.corners[next(back)] == face.corners[edge]
}

proof fn neighbor_holds(net: Net, index: Int, edge: Int, point: Position) {
  require net.is_joined(), net.is_inner(index), 0 <= edge < 3
  require net.shape(index).holds(point), net.shape(index).margin(edge, point) == 0

  spec other = net.across(index, edge)
  claim not net.is_inner(other) or net.shape(other).holds(point)

  prove every back in 0..3 {
    if net.is_inner(other) and net.meets(index, edge, back) { net.shape(other).holds(point) }
  } by {
    both_sides_hold(net.shape(index), edge, net.shape(other), back, point)
  }
}
