// How a mesh's triangles are stored, and the steps that making and searching them share.
part of mesh

// An inner face is a triangle, and a side of one that no other shares is a border. Across each
// border is an outer face, whose third corner is `far_away`. So every face has three neighbors, and
// a sounding beyond the borders is added like any other.
const far_away = -1

// Corners index `vertices`, counterclockwise. Edge i goes from corner i to the next, and
// `neighbors[i]` is the face across it.
data Face { corners: [Int; 3], neighbors: [Int; 3] }
data Edge { face: Int, index: Int }

fn next(index: Int) -> Int { (index + 1) % 3 }
fn previous(index: Int) -> Int { (index + 2) % 3 }

// Which edge of an outer face lies along its border, or none for an inner face.
fn Face.border_edge(self) -> Int? { next(try @corners.find(far_away)) }

// A mesh's parts, which needn't fit together until they've been checked.
type Net {
  vertices: List<Sounding>,    // These are in curve order, and no two share a position.
  faces: List<Face> = [],      // There are none if all the vertices are on one line.
  face_at: List<Int> = [],     // A face at each vertex, for a search to start from.
  deepest_at: List<Int> = [],  // The face at each vertex whose shallowest corner is deepest.
}

spec fn Net.is_inner(self, index: Int) -> Bool {
  0 <= index < @faces.size and not @faces[index].corners.has(far_away)
}

spec fn Net.across(self, index: Int, edge: Int) -> Int {
  opaque

  if 0 <= index < @faces.size and 0 <= edge < 3 { @faces[index].neighbors[edge] } else { -1 }
}

// The triangle of an inner face. It means nothing for any other index.
spec fn Net.shape(self, index: Int) -> Triangle {
  opaque

  nowhere = Sounding { line: 0, position: Position { x: 0, y: 0 }, depth: 0 }
  [a, b, c] = (@faces.get(index)?.corners else [far_away; 3])
  Triangle {
    corners: [
      @vertices.get(a) else nowhere,
      @vertices.get(b) else nowhere,
      @vertices.get(c) else nowhere,
    ],
  }
}

fn Net.position(self, vertex: Int) -> Position { @vertices[vertex].position }

fn Net.triangle(self, face: Face) -> Triangle {
  [a, b, c] = face.corners
  Triangle { corners: [@vertices[a], @vertices[b], @vertices[c]] }
}

fn Net.side_of_edge(self, face: Face, edge: Int, point: Position) -> Side {
  side_of(@position(face.corners[edge]), @position(face.corners[next(edge)]), point)
}

// The same edge, as the face across it has it.
fn Net.twin(self, face: Int, index: Int) -> Edge {
  neighbor = @faces[face].neighbors[index]
  back = @faces[neighbor].neighbors.find(face) else panic("faces are each other's neighbors")
  Edge { face: neighbor, index: back }
}

// Walks from the face `start` to one that holds `target`, which is an outer face only if no
// triangle does. Returns none if that takes more than `max_steps`.
fn Net.walk(self, start: Int, target: Position, max_steps: Size) -> Int? {
  claim if @is_inner(start) and result is some(home) { @is_home(home, target) }

  var current = start
  if @faces[start].border_edge() is some(edge) { current = @faces[start].neighbors[edge] }
  for _ in 0..=max_steps {
    invariant if @is_inner(start) { @is_inner(current) or @is_beyond_a_border(target) }

    face = @faces[current]
    if face.border_edge() is not none { return current }
    exit =
      [0, 1, 2].find_where(edge => @side_of_edge(face, edge, target) is :right) else return current
    prove @is_inner(face.neighbors[exit]) or @is_border(Edge { face: current, index: exit })
    current = face.neighbors[exit]
  }

  none
}

// The edge is one of a triangle's, and no vertex is on its outer side.
spec fn Net.is_bounded_by(self, outer: OuterEdge) -> Bool {
  opaque

  (any edge: Edge {
    @is_inner(edge.face) and 0 <= edge.index < 3 and @ends(edge) == outer
  }) and every vertex in @vertices { outer.admits(vertex.position) }
}

spec fn Net.ends(self, edge: Edge) -> OuterEdge {
  [a, b, c] = @shape(edge.face).corners
  (start, end) = if edge.index == 0 { (a, b) } else if edge.index == 1 { (b, c) } else { (c, a) }
  OuterEdge { start, end }
}

fn Net.outer_edge(self, edge: Edge) -> OuterEdge {
  claim if @is_border(edge) { result == @ends(edge) }

  corners = @faces[edge.face].corners
  OuterEdge { start: @vertices[corners[edge.index]], end: @vertices[corners[next(edge.index)]] }
}

fn Net.outer_edges(self) -> List<OuterEdge> {
  proved require @is_joined(), @is_convex()
  claim every edge: OuterEdge { result.has(edge) == @is_bounded_by(edge) }
  claim is_convex(result)

  borders = @borders()
  edges = borders.map(edge => @outer_edge(edge))
  proof borders_are_the_outline(self, borders, edges)
  edges
}

spec fn Net.has_outline(self, outline: Outline) -> Bool {
  match outline {
    :ring(ring) => is_no_track(@vertices)
      and every edge: OuterEdge { ring.edges.has(edge) == @is_bounded_by(edge) }
    :track(track) => every each: Sounding { track.stops.has(each) == @vertices.has(each) }
  }
}

fn Net.outline(self) -> Outline {
  proved require @is_joined(), @is_convex(), have_distinct_positions(@vertices)
  claim @has_outline(result)

  if Track.through(@vertices) is some(track) { :track(track) } else { :ring(Ring(@outer_edges())) }
}
