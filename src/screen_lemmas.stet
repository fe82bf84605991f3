// Why a search's finds are real hazards, and include all that's shallower at their positions.
part of screen

proof fn a_screen_hides_the_shallower(mesh: Mesh, hazard: Hazard, other: Sounding, step: Step) {
  require other.position == hazard.sounding.position
  claim if find_screen(mesh, hazard.sounding, step) == hazard.screen {
    hazard.sounding.depth <= other.depth or not shows(mesh, other, step)
  }
}

proof fn applies_among_fewer(hazard: Hazard, vertices: [Sounding], selected: [Sounding]) {
  require hazard.screen.applies_at(hazard.sounding.position, vertices)
  require every each in selected { is_at_any(each.position, vertices) }
  claim hazard.screen.applies_at(hazard.sounding.position, selected)
}

pub proof fn screens_are_real(
  screens: Screens,
  mesh: Mesh,
  omitted: [Omission],
  step: Step,
  selected: [Sounding],
) {
  require are_screens_of(screens, mesh, omitted, step)
  require every each in selected { is_at_any(each.position, mesh.vertices()) }
  claim every at, omission in omitted {
    if screens[at] is some(screen) {
      screen.value.applies_at(omission.sounding.position, selected)
        and screen.value.hides(omission.sounding, step)
        and every corner in screen.value.soundings() { mesh.vertices().has(corner) }
    }
  } by {
    if screens[at] is some(screen) {
      applies_among_fewer(
        Hazard { sounding: omission.sounding, screen: screen.value },
        mesh.vertices(),
        selected,
      )
    }
  }
}

// A sounding that's shallower than one with a screen, at the same position, has a screen too.
pub spec fn screen_the_shallower(screens: Screens, omitted: [Omission]) -> Bool {
  screens.size == omitted.size and every i, deeper in omitted {
    every j, other in omitted {
      if screens[i] is not none
          and other.sounding.position == deeper.sounding.position
          and other.sounding.depth < deeper.sounding.depth {
        screens[j] is not none
      }
    }
  }
}

pub proof fn the_shallower_are_found(
  screens: Screens,
  mesh: Mesh,
  omitted: [Omission],
  step: Step,
) {
  require are_screens_of(screens, mesh, omitted, step)
  claim screen_the_shallower(screens, omitted)

  // The two are at one position, so the same screen applies to both.
  prove every i, deeper in omitted {
    every other in omitted {
      if screens[i] is not none and other.sounding.position == deeper.sounding.position {
        deeper.sounding.depth <= other.sounding.depth or not shows(mesh, other.sounding, step)
      }
    }
  } by {
    if screens[i] is some(screen) {
      a_screen_hides_the_shallower(
        mesh,
        Hazard { sounding: deeper.sounding, screen: screen.value },
        other.sounding,
        step,
      )
    }
  }
}
