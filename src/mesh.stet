// Joins soundings into Delaunay triangles, by Bowyer and Watson's method.
import random
import ./geometry { Side, is_between, is_earlier_on_curve, side_of }
import ./sounding { Position, Sounding }
import ./triangle { Triangle }

// Each edge of the hull has an outer face, whose third corner is `far_away`. So every face has
// three neighbors, and a sounding beyond the hull is added like any other.
const far_away = -1

// Corners index `vertices`, counterclockwise. Edge i goes from corner i to the next, and
// `neighbors[i]` is the face across it.
data Face { corners: [Int; 3], neighbors: [Int; 3] }
data Edge { face: Int, index: Int }

fn next(index: Int) -> Int { (index + 1) % 3 }
fn previous(index: Int) -> Int { (index + 2) % 3 }

// The edge that an outer face shares with the hull, or none for an inner face.
fn Face.hull_edge(self) -> Int? { next(try @corners.find(far_away)) }

pub type Mesh {
  vertices: List<Sounding>,  // These are in curve order, and no two share a position.
  faces: List<Face> = [],    // There are none if all the vertices are on one line.
  face_at: List<Int> = [],   // A face at each vertex, for a search to start from.
}

// Where soundings share a position, the shallowest is the corner.
pub fn Mesh.new(soundings: [Sounding]) -> Mesh {
  var vertices = soundings.sorted_by(sounding => sounding.rank())
  vertices.sort_with((a, b) => is_earlier_on_curve(a.position, b.position))
  vertices.dedup_by(vertex => vertex.position)

  var mesh = Mesh { vertices }
  first = mesh.first_corners() else return mesh
  mesh.faces = first_faces(first)
  var latest = 0
  for vertex in insertion_order(mesh.vertices.size) {
    if not first.has(vertex) { latest = mesh.insert(vertex, latest) }
  }

  mesh.face_at = List.filled(mesh.vertices.size, 0)
  for index, face in mesh.faces {
    if face.hull_edge() is not none { continue }
    for corner in face.corners { mesh.face_at[corner] = index }
  }

  mesh
}

// Returns every triangle that holds `position`, so there are several on a shared edge or corner.
pub fn Mesh.triangles_at(self, position: Position) -> List<Triangle> {
  if @faces.is_empty() { return [] }
  after = @vertices.partition_point(vertex => is_earlier_on_curve(vertex.position, position))
  home = @walk(@face_at[min(after, @vertices.size - 1)], position)

  var triangles = List<Triangle>(), seen = Set<Int>(), pending: List<Int> = [home]
  while pending.pop() is some(index) {
    face = @faces[index]
    if face.hull_edge() is not none or not seen.add(index) { continue }
    triangles.push(@triangle(face).from_shallowest())
    for edge, neighbor in face.neighbors {
      if @side_of_edge(face, edge, position) is :on { pending.push(neighbor) }
    }
  }

  triangles
}

// Returns each pair of joined soundings once, with the shallower first.
pub fn Mesh.edges(self) -> List<(Sounding, Sounding)> {
  var edges = List<(Sounding, Sounding)>()
  for face in @faces {
    for index, start in face.corners {
      end = face.corners[next(index)]
      if start == far_away or end == far_away { continue }
      (a, b) = (@vertices[start], @vertices[end])
      if a.rank() < b.rank() { edges.push((a, b)) }
    }
  }

  edges
}

// Returns random batches that double in size, each in curve order. The batches keep regular survey
// lines from making long fans of triangles, and the order keeps each walk short.
fn insertion_order(count: Size) -> List<Int> {
  var order = List<Int>.filled_by(count, i => i), rng = random.new(0), end = Int(count)
  rng.shuffle(edit order)
  while end > 1 {
    order[end / 2..end].sort()
    end /= 2
  }

  order
}

fn Mesh.position(self, vertex: Int) -> Position { @vertices[vertex].position }

fn Mesh.triangle(self, face: Face) -> Triangle {
  [a, b, c] = face.corners
  Triangle { corners: [@vertices[a], @vertices[b], @vertices[c]] }
}

fn Mesh.first_corners(self) -> [Int; 3]? {
  for third in 2..@vertices.size {
    match side_of(@position(0), @position(1), @position(third)) {
      :left => return [0, 1, third]
      :right => return [1, 0, third]
      :on => {}
    }
  }

  none
}

fn first_faces(corners: [Int; 3]) -> List<Face> {
  [a, b, c] = corners
  [
    Face { corners, neighbors: [1, 2, 3] },
    Face { corners: [b, a, far_away], neighbors: [0, 3, 2] },
    Face { corners: [c, b, far_away], neighbors: [0, 1, 3] },
    Face { corners: [a, c, far_away], neighbors: [0, 2, 1] },
  ]
}

// Walks from the face `start` to one that holds `target`, which is an outer face only if no
// triangle does. Among Delaunay triangles, such a walk can't go in a circle.
fn Mesh.walk(self, start: Int, target: Position) -> Int {
  var current = start
  if @faces[start].hull_edge() is some(edge) { current = @faces[start].neighbors[edge] }
  while @faces[current].hull_edge() is none {
    face = @faces[current]
    exit = [0, 1, 2].find_where(edge => @side_of_edge(face, edge, target) is :right) else break
    current = face.neighbors[exit]
  }

  current
}

fn Mesh.side_of_edge(self, face: Face, edge: Int, point: Position) -> Side {
  side_of(@position(face.corners[edge]), @position(face.corners[next(edge)]), point)
}

fn Mesh.is_broken(self, face: Face, sounding: Sounding) -> Bool {
  edge = face.hull_edge() else return @triangle(face).is_broken_by(sounding)
  (start, end) = (@position(face.corners[edge]), @position(face.corners[next(edge)]))
  match side_of(start, end, sounding.position) {
    :left => true
    :on => is_between(start, end, sounding.position)
    :right => false
  }
}

// The same edge, as the face across it has it.
fn Mesh.twin(self, face: Int, index: Int) -> Edge {
  neighbor = @faces[face].neighbors[index]
  back = @faces[neighbor].neighbors.find(face) else panic("faces are each other's neighbors")
  Edge { face: neighbor, index: back }
}

// The faces that a new sounding breaks, and the edges of the faces around them, counterclockwise.
data Cavity { faces: List<Int>, rim: List<Edge> = [] }

// No vertex is inside a cavity, so the search never meets one of its faces twice.
fn Mesh.cavity(self, home: Int, sounding: Sounding) -> Cavity {
  var cavity = Cavity { faces: [home] }, pending = [2, 1, 0].map(index => @twin(home, index))
  while pending.pop() is some(edge) {
    if @is_broken(@faces[edge.face], sounding) {
      cavity.faces.push(edge.face)
      pending.push(@twin(edge.face, previous(edge.index)))
      pending.push(@twin(edge.face, next(edge.index)))
    } else {
      cavity.rim.push(edge)
    }
  }

  cavity
}

// Replaces the faces that `vertex` breaks with a fan around it, and returns one of the fan's faces.
fn Mesh.insert(edit self, vertex: Int, nearby: Int) -> Int {
  sounding = @vertices[vertex]
  cavity = @cavity(@walk(nearby, sounding.position), sounding)

  // A fan always has two more faces than its cavity.
  fan = cavity.faces + [@faces.size, @faces.size + 1]
  for at, edge in cavity.rim {
    outside = @faces[edge.face]
    face = Face {
      corners: [outside.corners[next(edge.index)], outside.corners[edge.index], vertex],
      neighbors: [edge.face, fan[(at + 1) % fan.size], fan[(at - 1).floor_mod(fan.size)]],
    }

    if at < cavity.faces.size { @faces[fan[at]] = face } else { @faces.push(face) }
    @faces[edge.face].neighbors[edge.index] = fan[at]
  }

  fan[0]
}
