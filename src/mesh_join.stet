// Makes a mesh's triangles, by Bowyer and Watson's method.
part of mesh

fn vertices_of(soundings: [Sounding]) -> List<Sounding> {
  claim are_vertices_of(result, soundings) and have_distinct_positions(result)

  var vertices = soundings.sorted_by(sounding => sounding.rank())
  proof curve_can_sort(vertices)
  vertices.sort_with((a, b) => is_earlier_on_curve(a.position, b.position))
  proof dedup_keeps_shallowest(vertices)
  proof dedup_leaves_one_each(vertices)
  vertices.dedup_by(vertex => vertex.position)
  vertices
}

fn Net.join_vertices(edit self) {
  claim @vertices == old @vertices

  first = @first_corners() else return
  @faces = first_faces(first)
  var latest = 0
  for vertex in insertion_order(@vertices.size) {
    if not first.has(vertex) { latest = @insert(vertex, latest) }
  }

  @face_at = List.filled(@vertices.size, 0)
  @deepest_at = List.filled(@vertices.size, 0)
  var depths = List.filled(@vertices.size, Int.min_value())
  for index, face in @faces {
    if face.border_edge() is not none { continue }
    depth = @triangle(face).from_shallowest().corners[0].depth
    for corner in face.corners {
      @face_at[corner] = index
      if depth > depths[corner] {
        depths[corner] = depth
        @deepest_at[corner] = index
      }
    }
  }
}

// Returns random batches that double in size, each in curve order. The batches keep regular survey
// lines from making long fans of triangles, and the order keeps each walk short.
fn insertion_order(count: Size) -> List<Int> {
  var order = List<Int>.filled_by(count, i => i), rng = random.new(0), end = Int(count)
  rng.shuffle(edit order)
  while end > 1 {
    order[end / 2..end].sort()
    end /= 2
  }

  order
}

fn Net.first_corners(self) -> [Int; 3]? {
  for third in 2..@vertices.size {
    match side_of(@position(0), @position(1), @position(third)) {
      :left => return [0, 1, third]
      :right => return [1, 0, third]
      :on => {}
    }
  }

  none
}

fn first_faces(corners: [Int; 3]) -> List<Face> {
  [a, b, c] = corners
  [
    Face { corners, neighbors: [1, 2, 3] },
    Face { corners: [b, a, far_away], neighbors: [0, 3, 2] },
    Face { corners: [c, b, far_away], neighbors: [0, 1, 3] },
    Face { corners: [a, c, far_away], neighbors: [0, 2, 1] },
  ]
}

fn Net.is_broken(self, face: Face, sounding: Sounding) -> Bool {
  edge = face.border_edge() else return @triangle(face).is_broken_by(sounding)
  (start, end) = (@position(face.corners[edge]), @position(face.corners[next(edge)]))
  match side_of(start, end, sounding.position) {
    :left => true
    :on => is_between(start, end, sounding.position)
    :right => false
  }
}

// The faces that a new sounding breaks, and the edges of the faces around them, counterclockwise.
data Cavity { faces: List<Int>, rim: List<Edge> = [] }

// No vertex is inside a cavity, so the search never meets one of its faces twice.
fn Net.cavity(self, home: Int, sounding: Sounding) -> Cavity {
  var cavity = Cavity { faces: [home] }, pending = [2, 1, 0].map(index => @twin(home, index))
  while pending.pop() is some(edge) {
    if @is_broken(@faces[edge.face], sounding) {
      cavity.faces.push(edge.face)
      pending.push(@twin(edge.face, previous(edge.index)))
      pending.push(@twin(edge.face, next(edge.index)))
    } else {
      cavity.rim.push(edge)
    }
  }

  cavity
}

// Replaces the faces that `vertex` breaks with a fan around it, and returns one of the fan's faces.
fn Net.insert(edit self, vertex: Int, nearby: Int) -> Int {
  sounding = @vertices[vertex]
  home = @walk(nearby, sounding.position, @faces.size)
    else panic("a walk among Delaunay triangles can't go in a circle")
  cavity = @cavity(home, sounding)

  // A fan always has two more faces than its cavity.
  fan = cavity.faces + [@faces.size, @faces.size + 1]
  for at, edge in cavity.rim {
    outside = @faces[edge.face]
    face = Face {
      corners: [outside.corners[next(edge.index)], outside.corners[edge.index], vertex],
      neighbors: [edge.face, fan[(at + 1) % fan.size], fan[(at - 1).floor_mod(fan.size)]],
    }

    if at < cavity.faces.size { @faces[fan[at]] = face } else { @faces.push(face) }
    @faces[edge.face].neighbors[edge.index] = fan[at]
  }

  fan[0]
}
