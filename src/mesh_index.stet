// Finds the face that holds a position by binary search, however thin the triangles are. This is
// Lee and Preparata's method of separating chains. Nothing is proved about it, so its caller checks
// each answer.
part of mesh

// Edges that go from left to right, in that order. So each has its own face above it.
type Chain = List<Edge>

type Index {
  levels: List<Int>,  // Each face has its own, and an inner face's is higher than any below it.
  bottom: Chain = [],
  top: Chain = [],
  chains: List<Chain>,  // An inner edge is filed under the `split` of the levels on its two sides.
}

fn Index.new(net: Net) -> Index {
  var index = Index { levels: net.levels(), chains: List.filled(net.faces.size, Chain()) }
  for above, face in net.faces {
    for at, below in face.neighbors {
      edge = Edge { face: above, index: at }
      if not net.goes_right(face, at) { continue }
      if face.border_edge() is not none {
        index.top.push(edge)
      } else if net.faces[below].border_edge() is not none {
        index.bottom.push(edge)
      } else {
        index.chains[split(index.levels[below], index.levels[above])].push(edge)
      }
    }
  }

  index.top.sort_by(edge => net.right_end(edge))
  index.bottom.sort_by(edge => net.right_end(edge))
  for edit chain in index.chains { chain.sort_by(edge => net.right_end(edge)) }
  index
}

// Returns an inner face that holds `position`, or else an outer face whose edge it's beyond.
fn Index.find(self, net: Net, position: Position) -> Int {
  (bottom, top) = (net.passing(@bottom, position), net.passing(@top, position))
  if net.side_of_edge(net.faces[bottom.face], bottom.index, position) is :right {
    return net.face_across(bottom)
  }

  if net.side_of_edge(net.faces[top.face], top.index, position) is :left { return top.face }

  // Levels rise along the upright line through `position`. So between these two faces it crosses
  // just one edge whose levels have the same split as theirs.
  var low = bottom.face, high = net.face_across(top)
  while @levels[low] < @levels[high] {
    edge = net.passing(@chains[split(@levels[low], @levels[high])], position)
    if net.side_of_edge(net.faces[edge.face], edge.index, position) is :right {
      high = net.face_across(edge)
    } else {
      low = edge.face
    }
  }

  low
}

// The number above `low`, and no higher than `high`, that's a multiple of the largest power of two.
fn split(low: Int, high: Int) -> Int {
  require 0 <= low < high

  shift = 63 - (low ^ high).leading_zeros()
  (high >> shift) << shift
}

expect split(4, 7) == 6 and split(3, 7) == 4 and split(6, 7) == 7

fn Net.levels(self) -> List<Int> {
  rests_on = Graph.of(
    @faces,
    (edit graph, face) => for edge, below in face.neighbors {
      if @goes_right(face, edge) { graph.add(below) }
    },
  )

  lowest_first = rests_on.reverse_toposort() catch _ { panic("no face is above itself") }
  var levels = List.filled(@faces.size, 0)
  for level, face in lowest_first { levels[face] = level }
  levels
}

fn Net.goes_right(self, face: Face, edge: Int) -> Bool {
  (start, end) = (face.corners[edge], face.corners[next(edge)])
  start != far_away and end != far_away and sweep(@position(start)) < sweep(@position(end))
}

fn Net.right_end(self, edge: Edge) -> i128 {
  sweep(@position(@faces[edge.face].corners[next(edge.index)]))
}

fn Net.face_across(self, edge: Edge) -> Int { @faces[edge.face].neighbors[edge.index] }

// The edge of `chain` that passes over or under `position`, or else the one at the nearer end.
fn Net.passing(self, chain: [Edge], position: Position) -> Edge {
  at = chain.partition_point(edge => @right_end(edge) < sweep(position))
  chain[min(at, chain.size - 1)]
}
