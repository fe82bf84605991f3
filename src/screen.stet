// Finds the printed depths that hide an omitted sounding, by making the water there look deeper.
part screen_lemmas

import parallel
import ./mesh { Mesh, only_the_outside_faces }
import ./outline { OuterEdge, faces, is_beside }
import ./rounding { Step }
import ./selection { Omission }
import ./sounding { Position, Sounding, is_at_any }
import ./triangle { Triangle, is_outside }

// The printed depths that hid a sounding.
pub type Screen = corners(Triangle) | outline(OuterEdge) | off(Sounding)

// A restored sounding, and what hid it.
pub data Hazard { sounding: Sounding, screen: Screen }

pub spec fn Screen.soundings(self) -> [Sounding] {
  match self {
    :corners(triangle) => triangle.corners
    :outline(edge) => [edge.start, edge.end]
    :off(corner) => [corner]
  }
}

// This compares only depths. `applies_at` says whether the sounding is in the right place.
pub spec fn Screen.hides(self, sounding: Sounding, step: Step) -> Bool {
  match self {
    :corners(triangle) => triangle.hides(sounding, step)
    :outline(edge) => edge.hides(sounding, step)
    :off(corner) => corner.hides(sounding, step)
  }
}

// A reader who sees `printed` would judge the depth at `position` by this screen.
pub spec fn Screen.applies_at(self, position: Position, printed: [Sounding]) -> Bool {
  opaque

  match self {
    :corners(triangle) => triangle.holds(position)
    :outline(edge) =>
      faces_from_outside(position, edge, printed) or is_beside_their_line(position, edge, printed)
    :off(corner) => corner.position != position and corner.is_nearest_to(position, printed)
  }
}

// `position` faces the edge from a side that has none of `soundings`.
spec fn faces_from_outside(position: Position, edge: OuterEdge, soundings: [Sounding]) -> Bool {
  faces(position, edge) and every each in soundings { edge.admits(each.position) }
}

// `soundings` are all on the edge's line, so it can be faced from either side or from on the line.
spec fn is_beside_their_line(position: Position, edge: OuterEdge, soundings: [Sounding]) -> Bool {
  is_beside(position, edge) and every each in soundings { edge.is_in_line_with(each.position) }
}

pub spec fn shows(mesh: Mesh, sounding: Sounding, step: Step) -> Bool {
  find_screen(mesh, sounding, step) is none and may_be_omitted(sounding, mesh, step)
}

// Some triangle holds the sounding, unless it's outside them all, and none that holds it hides it.
// Nor does an edge of the outline, or a corner that it's off. This doesn't rely on a search. For a
// sounding that's at a vertex, see the chart's `omits_none_shallower`.
spec fn may_be_omitted(sounding: Sounding, mesh: Mesh, step: Step) -> Bool {
  opaque

  position = sounding.position
  has_shallow_corner = any triangle: Triangle {
    mesh.has(triangle)
      and triangle.holds(position)
      and not triangle.hides(sounding, step)
      and every corner in triangle.corners { mesh.vertices().has(corner) }
  }

  is_hidden = any triangle: Triangle {
    mesh.has(triangle) and triangle.holds(position) and triangle.hides(sounding, step)
  }

  (has_shallow_corner or is_outside(position, mesh.vertices()))
    and (not is_hidden or is_at_any(position, mesh.vertices()))
    and outline_shows(mesh, sounding, step)
    and corner_shows(mesh, sounding, step)
}

// The sounding faces no edge of the outline whose ends are both deeper once they're rounded.
spec fn outline_shows(mesh: Mesh, sounding: Sounding, step: Step) -> Bool {
  every edge: OuterEdge {
    not (mesh.has_faced_edge(sounding.position, edge) and edge.hides(sounding, step))
  }
}

// The sounding is off no corner that's deeper once it's rounded.
spec fn corner_shows(mesh: Mesh, sounding: Sounding, step: Step) -> Bool {
  every corner: Sounding {
    not (mesh.has_corner_off(sounding.position, corner) and corner.hides(sounding, step))
  }
}

// What hides each omitted sounding, if anything does. Few are hidden, so a box keeps the list
// small.
pub type Screens = List<Box<Screen>?>

pub spec fn are_screens_of(screens: Screens, mesh: Mesh, omitted: [Omission], step: Step) -> Bool {
  screens.size == omitted.size and every at, omission in omitted {
    if screens[at] is some(screen) {
      find_screen(mesh, omission.sounding, step) == screen.value
    } else {
      shows(mesh, omission.sounding, step)
    }
  }
}

// This is most of a search's work.
pub fn find_screens(mesh: Mesh, omitted: [Omission], step: Step) -> Screens {
  claim are_screens_of(result, mesh, omitted, step)

  parallel.map(
    omitted,
    each => find_screen(mesh, each.sounding, step).map(screen => Box.of(screen)),
  )
}

fn find_screen(mesh: Mesh, sounding: Sounding, step: Step) -> Screen? {
  claim if result is some(screen) {
    screen.hides(sounding, step)
      and every corner in screen.soundings() { mesh.vertices().has(corner) }
  } else {
    every triangle in mesh.triangles_at(sounding.position) { not triangle.hides(sounding, step) }
  }

  claim if result is none { may_be_omitted(sounding, mesh, step) }
  claim if result is some(:corners(triangle)) { mesh.triangles_at(sounding.position).has(triangle) }
  claim if result is some(:outline(edge)) { mesh.has_faced_edge(sounding.position, edge) }
  claim if result is some(:off(corner)) { mesh.has_corner_off(sounding.position, corner) }
  claim if result is some(screen) { screen.applies_at(sounding.position, mesh.vertices()) }

  triangles = mesh.triangles_at(sounding.position)
  if triangles.is_empty() {
    if mesh.edge_faced_from(sounding.position) is some(edge) {
      return if edge.hides(sounding, step) { :outline(edge) } else { none }
    }

    corner = try mesh.corner_off(sounding.position)
    return if corner.hides(sounding, step) { :off(corner) } else { none }
  }

  proof only_the_outside_faces(mesh, sounding.position)
  :corners(try triangles.first_where(triangle => triangle.hides(sounding, step)))
}
