// Soundings joined into Delaunay triangles, and what can be asked of them. The triangles are stored
// as mesh_net says. They're made in mesh_join, checked in mesh_check, and searched in mesh_search
// and mesh_index.
part mesh_check, mesh_index, mesh_join, mesh_lemmas, mesh_net, mesh_search

import graph { Graph }
import random
import ./geometry {
  Side, area, curve_is_an_order, is_between, is_earlier_on_curve, leads_away, side_of, sweep,
}
import ./hull { Border, is_hull }
import ./outline { OuterEdge, Outline, faces }
import ./ring { Ring, is_convex }
import ./sounding { Position, Sounding, have_distinct_positions, is_at_any }
import ./stacking { floor, max_clearance, over_floor, over_roof, roof }
import ./track { Track, faces_track, is_no_track, stops_make_no_triangle }
import ./triangle {
  Triangle, both_sides_hold, corners_on_a_line_hold_nothing, edges_meet_at_corners, is_outside,
  same_triangles_hold_the_same, stays_left,
}

pub type Mesh { net: Net, index: Index, outline: Outline }
  claim @net.is_valid() and have_distinct_positions(@net.vertices)
  claim @net.has_outline(@outline)

pub spec fn Mesh.vertices(self) -> [Sounding] { @net.vertices }

pub spec fn Mesh.has(self, triangle: Triangle) -> Bool {
  any index in 0..@net.faces.size {
    @net.is_inner(index) and triangle.is_same_as(@net.shape(index))
  }
}

pub spec fn Mesh.is_bounded_by(self, edge: OuterEdge) -> Bool { @net.is_bounded_by(edge) }

// The edge is one of the outline's, and `position` faces it. A track's edges have no inner side.
pub spec fn Mesh.has_faced_edge(self, position: Position, edge: OuterEdge) -> Bool {
  (@is_bounded_by(edge) and faces(position, edge)) or faces_track(position, edge, @vertices())
}

// `position` is outside the triangles, faces no edge and isn't at a vertex, and `corner` is the
// nearest vertex.
pub spec fn Mesh.has_corner_off(self, position: Position, corner: Sounding) -> Bool {
  is_outside(position, @vertices())
    and not is_at_any(position, @vertices())
    and (every edge: OuterEdge { not @has_faced_edge(position, edge) })
    and @vertices().has(corner)
    and corner.is_nearest_to(position, @vertices())
}

// Where soundings share a position, the shallowest is the corner.
pub spec fn are_vertices_of(vertices: [Sounding], soundings: [Sounding]) -> Bool {
  (every vertex in vertices { soundings.has(vertex) }) and every sounding in soundings {
    any vertex in vertices {
      vertex.position == sounding.position and vertex.depth <= sounding.depth
    }
  }
}

pub fn Mesh.new(soundings: [Sounding]) -> Mesh {
  claim are_vertices_of(result.vertices(), soundings)

  var net = Net { vertices: vertices_of(soundings) }
  net.join_vertices()
  if not net.passes_checks() { panic("the triangles are tangled") }
  Mesh { index: Index(net), outline: net.outline(), net }
}

// Returns the triangles that hold `position`, so there are two on a shared edge. At a corner it
// returns just the deepest, since thousands can meet there, and it hides whatever another would.
pub fn Mesh.triangles_at(self, position: Position) -> List<Triangle> {
  claim every triangle in result { @has(triangle) and triangle.holds(position) }
  claim result.is_empty() == is_outside(position, @vertices())
  claim result.size <= 2
  claim is_at_any(position, @vertices()) or every triangle: Triangle {
    if @has(triangle) and triangle.holds(position) {
      any each in result { each.is_same_as(triangle) }
    }
  }

  claim every triangle in result {
    every corner in triangle.corners { @vertices().has(corner) }
  }

  found = @net.faces_at(position, @index)
  triangles = found.map(index => @net.triangle(@net.faces[index]).from_shallowest())
  prove every at, index in found { triangles[at].is_same_as(@net.shape(index)) }
  prove every at, index in found { triangles[at].holds(position) } by {
    same_triangles_hold_the_same(triangles[at], @net.shape(index), position)
  }

  prove every triangle: Triangle {
    every index in 0..@net.faces.size {
      if triangle.is_same_as(@net.shape(index)) {
        triangle.holds(position) == @net.shape(index).holds(position)
      }
    }
  }

  triangles
}

// Returns the edge of the outline that `position` faces, if there is one.
pub fn Mesh.edge_faced_from(self, position: Position) -> OuterEdge? {
  claim if result is some(edge) {
    @has_faced_edge(position, edge) and @vertices().has(edge.start) and @vertices().has(edge.end)
  }

  claim every edge: OuterEdge {
    if @has_faced_edge(position, edge) { result is some(found) and found.is_same_as(edge) }
  }

  proof outline_has_the_faced_edges(self, position)
  @outline.faced_from(position)
}

// Returns the vertex that `position` is off, if there is one.
pub fn Mesh.corner_off(self, position: Position) -> Sounding? {
  proved require is_outside(position, @vertices())
  claim if result is some(corner) { @has_corner_off(position, corner) }
  claim every corner: Sounding { not @has_corner_off(position, corner) or result == corner }

  if @net.vertices.is_empty() { return none }
  proof outline_has_the_faced_edges(self, position)
  corner = try @outline.corner_at(position)
  prove every edge: OuterEdge { not @has_faced_edge(position, edge) }
  prove every vertex in @vertices() { @outline.encloses(vertex) }
  proof just_one_is_nearest(corner, position, @vertices())
  if corner.position == position { none } else { corner }
}

// Returns each two positions that an edge of a triangle or of the outline joins, once.
pub fn Mesh.edges(self) -> List<(Position, Position)> {
  claim every pair in result { pair.0 != pair.1 }

  var edges = @outline.bare_edges()
  for face in @net.faces {
    for index, start in face.corners {
      if @net.goes_right(face, index) {
        edges.push((@net.position(start), @net.position(face.corners[next(index)])))
      }
    }
  }

  edges
}
