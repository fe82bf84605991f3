// Joins soundings into Delaunay triangles, by Bowyer and Watson's method.
part mesh_check, mesh_index, mesh_lemmas

import graph { Graph }
import random
import ./geometry {
  Side, area, curve_is_an_order, is_between, is_earlier_on_curve, leads_away, side_of, sweep,
}
import ./hull { Border, is_hull }
import ./outline { OuterEdge, Outline, faces, is_convex }
import ./rounding { Step }
import ./sounding { Position, Sounding, have_distinct_positions, is_at_any }
import ./stacking { floor, over_floor, over_roof, roof }
import ./track { Track, faces_track, is_no_track, stops_make_no_triangle }
import ./triangle {
  Triangle, both_sides_hold, corners_on_a_line_hold_nothing, edges_meet_at_corners, is_outside,
  same_triangles_hold_the_same, stays_left,
}

// Each edge of the hull has an outer face, whose third corner is `far_away`. So every face has
// three neighbors, and a sounding beyond the hull is added like any other.
const far_away = -1

// A walk from a nearby vertex is several times faster than the index, and usually takes a few
// steps. But beside a track or a ridge, it could cross thousands of thin triangles.
const max_search_steps = 64

// Corners index `vertices`, counterclockwise. Edge i goes from corner i to the next, and
// `neighbors[i]` is the face across it.
data Face { corners: [Int; 3], neighbors: [Int; 3] }
data Edge { face: Int, index: Int }

fn next(index: Int) -> Int { (index + 1) % 3 }
fn previous(index: Int) -> Int { (index + 2) % 3 }

// The edge that an outer face shares with the hull, or none for an inner face.
fn Face.hull_edge(self) -> Int? { next(try @corners.find(far_away)) }

// A mesh's parts, which needn't fit together until they've been checked.
type Net {
  vertices: List<Sounding>,    // These are in curve order, and no two share a position.
  faces: List<Face> = [],      // There are none if all the vertices are on one line.
  face_at: List<Int> = [],     // A face at each vertex, for a search to start from.
  deepest_at: List<Int> = [],  // The face at each vertex whose shallowest corner is deepest.
}

spec fn Net.is_inner(self, index: Int) -> Bool {
  0 <= index < @faces.size and not @faces[index].corners.has(far_away)
}

spec fn Net.across(self, index: Int, edge: Int) -> Int {
  opaque

  if 0 <= index < @faces.size and 0 <= edge < 3 { @faces[index].neighbors[edge] } else { -1 }
}

// The triangle of an inner face. It means nothing for any other index.
spec fn Net.shape(self, index: Int) -> Triangle {
  opaque

  nowhere = Sounding { line: 0, position: Position { x: 0, y: 0 }, depth: 0 }
  [a, b, c] = (@faces.get(index)?.corners else [far_away; 3])
  Triangle {
    corners: [
      @vertices.get(a) else nowhere,
      @vertices.get(b) else nowhere,
      @vertices.get(c) else nowhere,
    ],
  }
}

pub type Mesh { net: Net, index: Index, outline: Outline, track: Track? }
  claim @net.is_valid() and have_distinct_positions(@net.vertices)
  claim every edge: OuterEdge { @outline.has(edge) == @net.is_bounded_by(edge) }
  claim if @track is some(track) {
    every each: Sounding { track.stops.has(each) == @net.vertices.has(each) }
  } else {
    is_no_track(@net.vertices)
  }

pub spec fn Mesh.vertices(self) -> [Sounding] { @net.vertices }

pub spec fn Mesh.has(self, triangle: Triangle) -> Bool {
  any index in 0..@net.faces.size {
    @net.is_inner(index) and triangle.is_same_as(@net.shape(index))
  }
}

// The edge is one of a triangle's, and no vertex is on its outer side.
spec fn Net.is_bounded_by(self, outer: OuterEdge) -> Bool {
  opaque

  (any edge: Edge {
    @is_inner(edge.face) and 0 <= edge.index < 3 and @ends(edge) == outer
  }) and every vertex in @vertices { outer.admits(vertex.position) }
}

spec fn Net.ends(self, edge: Edge) -> OuterEdge {
  [a, b, c] = @shape(edge.face).corners
  (start, end) = if edge.index == 0 { (a, b) } else if edge.index == 1 { (b, c) } else { (c, a) }
  OuterEdge { start, end }
}

pub spec fn Mesh.is_bounded_by(self, edge: OuterEdge) -> Bool { @net.is_bounded_by(edge) }

// The edge is one of the outline's, and `position` faces it. A track's edges have no inner side.
pub spec fn Mesh.has_faced_edge(self, position: Position, edge: OuterEdge) -> Bool {
  (@is_bounded_by(edge) and faces(position, edge)) or faces_track(position, edge, @vertices())
}

// `position` is outside the triangles, faces no edge and isn't at a vertex, and `corner` is the
// nearest vertex.
pub spec fn Mesh.has_corner_off(self, position: Position, corner: Sounding) -> Bool {
  is_outside(position, @vertices())
    and not is_at_any(position, @vertices())
    and (every edge: OuterEdge { not @has_faced_edge(position, edge) })
    and @vertices().has(corner)
    and corner.is_nearest_to(position, @vertices())
}

// The sounding is off no corner that's deeper once it's rounded.
pub spec fn Mesh.corner_shows(self, sounding: Sounding, step: Step) -> Bool {
  every corner: Sounding {
    not (@has_corner_off(sounding.position, corner) and corner.hides(sounding, step))
  }
}

// The sounding faces no edge of the outline whose ends are both deeper once they're rounded.
pub spec fn Mesh.outline_shows(self, sounding: Sounding, step: Step) -> Bool {
  every edge: OuterEdge {
    not (@has_faced_edge(sounding.position, edge) and edge.hides(sounding, step))
  }
}

// Where soundings share a position, the shallowest is the corner.
pub spec fn are_vertices_of(vertices: [Sounding], soundings: [Sounding]) -> Bool {
  (every vertex in vertices { soundings.has(vertex) }) and every sounding in soundings {
    any vertex in vertices {
      vertex.position == sounding.position and vertex.depth <= sounding.depth
    }
  }
}

pub fn Mesh.new(soundings: [Sounding]) -> Mesh {
  claim are_vertices_of(result.vertices(), soundings)

  var net = Net { vertices: vertices_of(soundings) }
  net.join_vertices()
  if not net.passes_checks() { panic("the triangles are tangled") }
  Mesh {
    index: Index(net),
    outline: Outline(net.outer_edges()),
    track: Track.through(net.vertices),
    net,
  }
}

fn Net.outer_edges(self) -> List<OuterEdge> {
  proved require @is_joined(), @is_convex()
  claim every edge: OuterEdge { result.has(edge) == @is_bounded_by(edge) }
  claim is_convex(result)

  borders = @borders()
  edges = borders.map(edge => @outer_edge(edge))
  proof borders_are_the_outline(self, borders, edges)
  edges
}

fn vertices_of(soundings: [Sounding]) -> List<Sounding> {
  claim are_vertices_of(result, soundings) and have_distinct_positions(result)

  var vertices = soundings.sorted_by(sounding => sounding.rank())
  proof curve_can_sort(vertices)
  vertices.sort_with((a, b) => is_earlier_on_curve(a.position, b.position))
  proof dedup_keeps_shallowest(vertices)
  proof dedup_leaves_one_each(vertices)
  vertices.dedup_by(vertex => vertex.position)
  vertices
}

fn Net.join_vertices(edit self) {
  claim @vertices == old @vertices

  first = @first_corners() else return
  @faces = first_faces(first)
  var latest = 0
  for vertex in insertion_order(@vertices.size) {
    if not first.has(vertex) { latest = @insert(vertex, latest) }
  }

  @face_at = List.filled(@vertices.size, 0)
  @deepest_at = List.filled(@vertices.size, 0)
  var depths = List.filled(@vertices.size, Int.min_value())
  for index, face in @faces {
    if face.hull_edge() is not none { continue }
    depth = @triangle(face).from_shallowest().corners[0].depth
    for corner in face.corners {
      @face_at[corner] = index
      if depth > depths[corner] {
        depths[corner] = depth
        @deepest_at[corner] = index
      }
    }
  }
}

// Returns the triangles that hold `position`, so there are two on a shared edge. At a corner it
// returns just the deepest, since thousands can meet there, and it hides whatever another would.
pub fn Mesh.triangles_at(self, position: Position) -> List<Triangle> {
  claim every triangle in result { @has(triangle) and triangle.holds(position) }
  claim result.is_empty() == is_outside(position, @vertices())
  claim result.size <= 2
  claim is_at_any(position, @vertices()) or every triangle: Triangle {
    if @has(triangle) and triangle.holds(position) {
      any each in result { each.is_same_as(triangle) }
    }
  }

  claim every triangle in result {
    every corner in triangle.corners { @vertices().has(corner) }
  }

  found = @net.faces_at(position, @index)
  triangles = found.map(index => @net.triangle(@net.faces[index]).from_shallowest())
  prove every at, index in found { triangles[at].is_same_as(@net.shape(index)) }
  prove every at, index in found { triangles[at].holds(position) } by {
    same_triangles_hold_the_same(triangles[at], @net.shape(index), position)
  }

  prove every triangle: Triangle {
    every index in 0..@net.faces.size {
      if triangle.is_same_as(@net.shape(index)) {
        triangle.holds(position) == @net.shape(index).holds(position)
      }
    }
  }

  triangles
}

fn Net.faces_at(self, position: Position, index: Index) -> List<Int> {
  proved require @is_valid()
  claim every each in result { @is_inner(each) and @shape(each).holds(position) }
  claim if result.is_empty() { is_outside(position, @vertices) }
  claim is_at_any(position, @vertices) or @misses_none(result, position)

  if @faces.is_empty() {
    proof a_line_surrounds_nothing(self, position)
    return []
  }

  home = @locate(position, index)
  proof beyond_a_border_is_outside(self, position)
  face = @faces[home]
  if face.hull_edge() is not none {
    proof no_face_holds_the_outside(self, position)
    return []
  }

  if face.corners.first_where(corner => @position(corner) == position) is some(vertex) {
    prove @vertices[vertex].position == position and is_at_any(position, @vertices)
    return [@deepest_at[vertex]]
  }

  prove every corner in @shape(home).corners { corner.position != position }
  var found: List<Int> = [home]
  if [0, 1, 2].find_where(each => @side_of_edge(face, each, position) is :on) is some(edge) {
    proof neighbor_holds(self, home, edge, position)
    neighbor = face.neighbors[edge]
    if @faces[neighbor].hull_edge() is none { found.push(neighbor) }
  }

  proof edges_meet_at_corners(@shape(home), position)
  proof neighbors_miss_none(self, home, found, position)
  found
}

fn Net.locate(self, position: Position, index: Index) -> Int {
  proved require @uses_every_vertex()
  claim @is_home(result, position)

  after = @vertices.partition_point(vertex => is_earlier_on_curve(vertex.position, position))
  nearby = @face_at[min(after, @vertices.size - 1)]
  if @walk(nearby, position, max_search_steps) is some(home) { return home }

  found = index.find(self, position)
  if not @home_passes(found, position) { panic("the index gave the wrong triangle") }
  found
}

// The face holds `position`, or is an outer face because no triangle does.
spec fn Net.is_home(self, face: Int, position: Position) -> Bool {
  if @is_inner(face) {
    every edge in 0..3 { @shape(face).margin(edge, position) >= 0 }
  } else {
    @is_beyond_a_border(position)
  }
}

// Returns the edge of the outline that `sounding` faces, if its rounded ends are both deeper.
pub fn Mesh.edge_hiding(self, sounding: Sounding, step: Step) -> OuterEdge? {
  claim if result is some(edge) {
    @has_faced_edge(sounding.position, edge)
      and edge.hides(sounding, step)
      and @vertices().has(edge.start)
      and @vertices().has(edge.end)
  } else {
    @outline_shows(sounding, step)
  }

  proof a_track_has_no_borders(self)
  track = @track else return @outline.edge_hiding(sounding, step)
  edge = try track.faced_from(sounding.position)
  if edge.hides(sounding, step) { edge } else { none }
}

// Returns the vertex that `position` is off, if there is one.
pub fn Mesh.corner_off(self, position: Position) -> Sounding? {
  proved require is_outside(position, @vertices())
  claim if result is some(corner) { @has_corner_off(position, corner) }
  claim every corner: Sounding { not @has_corner_off(position, corner) or result == corner }

  if @net.vertices.is_empty() { return none }
  proof a_track_has_no_borders(self)
  corner = try if @track is some(track) {
    track.corner_at(position)
  } else {
    @outline.corner_at(position)
  }

  prove every edge: OuterEdge { not @has_faced_edge(position, edge) }
  prove every vertex in @vertices() { @outline.encloses(vertex.position) }
  proof just_one_is_nearest(corner, position, @vertices())
  if corner.position == position { none } else { corner }
}

// Returns each two positions that an edge of a triangle or of the outline joins, once.
pub fn Mesh.edges(self) -> List<(Position, Position)> {
  claim every pair in result { pair.0 != pair.1 }

  if @track is some(track) { return track.edges() }
  var edges = List<(Position, Position)>()
  for face in @net.faces {
    for index, start in face.corners {
      if @net.goes_right(face, index) {
        edges.push((@net.position(start), @net.position(face.corners[next(index)])))
      }
    }
  }

  edges
}

// Returns random batches that double in size, each in curve order. The batches keep regular survey
// lines from making long fans of triangles, and the order keeps each walk short.
fn insertion_order(count: Size) -> List<Int> {
  var order = List<Int>.filled_by(count, i => i), rng = random.new(0), end = Int(count)
  rng.shuffle(edit order)
  while end > 1 {
    order[end / 2..end].sort()
    end /= 2
  }

  order
}

fn Net.position(self, vertex: Int) -> Position { @vertices[vertex].position }

fn Net.triangle(self, face: Face) -> Triangle {
  [a, b, c] = face.corners
  Triangle { corners: [@vertices[a], @vertices[b], @vertices[c]] }
}

fn Net.outer_edge(self, edge: Edge) -> OuterEdge {
  claim if @is_border(edge) { result == @ends(edge) }

  corners = @faces[edge.face].corners
  OuterEdge { start: @vertices[corners[edge.index]], end: @vertices[corners[next(edge.index)]] }
}

fn Net.first_corners(self) -> [Int; 3]? {
  for third in 2..@vertices.size {
    match side_of(@position(0), @position(1), @position(third)) {
      :left => return [0, 1, third]
      :right => return [1, 0, third]
      :on => {}
    }
  }

  none
}

fn first_faces(corners: [Int; 3]) -> List<Face> {
  [a, b, c] = corners
  [
    Face { corners, neighbors: [1, 2, 3] },
    Face { corners: [b, a, far_away], neighbors: [0, 3, 2] },
    Face { corners: [c, b, far_away], neighbors: [0, 1, 3] },
    Face { corners: [a, c, far_away], neighbors: [0, 2, 1] },
  ]
}

// Walks from the face `start` to one that holds `target`, which is an outer face only if no
// triangle does. Returns none if that takes more than `max_steps`.
fn Net.walk(self, start: Int, target: Position, max_steps: Size) -> Int? {
  claim if @is_inner(start) and result is some(home) { @is_home(home, target) }

  var current = start
  if @faces[start].hull_edge() is some(edge) { current = @faces[start].neighbors[edge] }
  for _ in 0..=max_steps {
    invariant if @is_inner(start) { @is_inner(current) or @is_beyond_a_border(target) }

    face = @faces[current]
    if face.hull_edge() is not none { return current }
    exit =
      [0, 1, 2].find_where(edge => @side_of_edge(face, edge, target) is :right) else return current
    prove @is_inner(face.neighbors[exit]) or @is_border(Edge { face: current, index: exit })
    current = face.neighbors[exit]
  }

  none
}

fn Net.side_of_edge(self, face: Face, edge: Int, point: Position) -> Side {
  side_of(@position(face.corners[edge]), @position(face.corners[next(edge)]), point)
}

fn Net.is_broken(self, face: Face, sounding: Sounding) -> Bool {
  edge = face.hull_edge() else return @triangle(face).is_broken_by(sounding)
  (start, end) = (@position(face.corners[edge]), @position(face.corners[next(edge)]))
  match side_of(start, end, sounding.position) {
    :left => true
    :on => is_between(start, end, sounding.position)
    :right => false
  }
}

// The same edge, as the face across it has it.
fn Net.twin(self, face: Int, index: Int) -> Edge {
  neighbor = @faces[face].neighbors[index]
  back = @faces[neighbor].neighbors.find(face) else panic("faces are each other's neighbors")
  Edge { face: neighbor, index: back }
}

// The faces that a new sounding breaks, and the edges of the faces around them, counterclockwise.
data Cavity { faces: List<Int>, rim: List<Edge> = [] }

// No vertex is inside a cavity, so the search never meets one of its faces twice.
fn Net.cavity(self, home: Int, sounding: Sounding) -> Cavity {
  var cavity = Cavity { faces: [home] }, pending = [2, 1, 0].map(index => @twin(home, index))
  while pending.pop() is some(edge) {
    if @is_broken(@faces[edge.face], sounding) {
      cavity.faces.push(edge.face)
      pending.push(@twin(edge.face, previous(edge.index)))
      pending.push(@twin(edge.face, next(edge.index)))
    } else {
      cavity.rim.push(edge)
    }
  }

  cavity
}

// Replaces the faces that `vertex` breaks with a fan around it, and returns one of the fan's faces.
fn Net.insert(edit self, vertex: Int, nearby: Int) -> Int {
  sounding = @vertices[vertex]
  home = @walk(nearby, sounding.position, @faces.size)
    else panic("a walk among Delaunay triangles can't go in a circle")
  cavity = @cavity(home, sounding)

  // A fan always has two more faces than its cavity.
  fan = cavity.faces + [@faces.size, @faces.size + 1]
  for at, edge in cavity.rim {
    outside = @faces[edge.face]
    face = Face {
      corners: [outside.corners[next(edge.index)], outside.corners[edge.index], vertex],
      neighbors: [edge.face, fan[(at + 1) % fan.size], fan[(at - 1).floor_mod(fan.size)]],
    }

    if at < cavity.faces.size { @faces[fan[at]] = face } else { @faces.push(face) }
    @faces[edge.face].neighbors[edge.index] = fan[at]
  }

  fan[0]
}
