// Why a search's finds are real hazards, and include all that's shallower at their positions.
part of screen

proof fn a_screen_hides_the_shallower(mesh: Mesh, hazard: Hazard, other: Sounding, step: Step) {
  require other.position == hazard.sounding.position
  claim if find_screen(mesh, hazard.sounding, step) == hazard.screen {
    hazard.sounding.depth <= other.depth or not shows(mesh, other, step)
  }
}

proof fn applies_among_fewer(hazard: Hazard, vertices: [Sounding], selected: [Sounding]) {
  require hazard.screen.applies_at(hazard.sounding.position, vertices)
  require every each in selected { is_at_any(each.position, vertices) }
  claim hazard.screen.applies_at(hazard.sounding.position, selected)
}

pub proof fn finds_are_real(
  finds: [Hazard],
  mesh: Mesh,
  omitted: [Omission],
  step: Step,
  selected: [Sounding],
) {
  require are_all_finds(finds, mesh, omitted, step)
  require every each in selected { is_at_any(each.position, mesh.vertices()) }
  claim every find in finds {
    find.screen.applies_at(find.sounding.position, selected)
      and find.screen.hides(find.sounding, step)
      and every corner in find.screen.soundings() { mesh.vertices().has(corner) }
  } by {
    applies_among_fewer(find, mesh.vertices(), selected)
  }
}

pub proof fn finds_have_the_shallower(
  finds: [Hazard],
  mesh: Mesh,
  omitted: [Omission],
  step: Step,
) {
  require are_all_finds(finds, mesh, omitted, step)
  claim every find in finds {
    every omission in omitted {
      if omission.sounding.position == find.sounding.position
          and omission.sounding.depth < find.sounding.depth {
        any other in finds { other.sounding == omission.sounding }
      }
    }
  } by {
    // The two are at one position, so the same screen applies to both.
    a_screen_hides_the_shallower(mesh, find, omission.sounding, step)
  }
}
