// Searches for the omitted soundings that a chart hides, and restores them, until there are none.
// The hidden soundings that one search turns up are its *finds*.
part of chart

fn chart_without_requests(survey: [Sounding], spacing: Spacing, style: Style) -> Chart {
  claim result.style == style and result.kept.is_empty()
  claim Mesh(result.selected) returns _  // So a caller's proof can speak of the selection's mesh.
  claim is_justified(result.omitted, result.selected, spacing)
  claim is_spaced(result.selected, spacing) and are_shallowest_first(result.omitted)
  claim every sounding: Sounding { result.mentions(sounding) == survey.count_of(sounding) }
  claim if style is :full { hides_none(Mesh(result.selected), result.omitted, 1) }
  claim result.holds_back_all_hidden_by(Mesh(result.selected))
  claim result.has_real_holders(spacing) and result.has_real_hazards()
  claim result.mesh == Mesh(result.printed())
    and hides_none(result.mesh, result.omitted, style.step())
  claim result.omits_none_shallower(result.selected_or_restored())
  claim every sounding in survey {
    any cover in result.selected { spacing.covers(cover, sounding) }
  }

  selection = select(survey, spacing)
  mesh = Mesh(selection.selected)
  var chart = Chart {
    style,
    selected: selection.selected,
    hazards: [],
    omitted: selection.omitted,
    mesh,
  }

  // Whatever covers an omitted sounding would cover a deeper one at its position too.
  prove chart.omits_none_shallower(chart.selected_or_restored())
  prove chart.printed() == chart.selected

  // A restored hazard makes new triangles and a new outline, which can hide another sounding.
  while chart.restore_hidden(spacing) {
    invariant chart.mesh == Mesh(chart.selected)
      or chart.holds_back_all_hidden_by(Mesh(chart.selected))
    invariant is_justified(chart.omitted, chart.selected, spacing)

    chart.mesh = Mesh(chart.printed())
  }

  chart
}

// Restores or holds back each omitted sounding that the mesh hides. Returns whether there were any.
fn Chart.restore_hidden(edit self, spacing: Spacing) -> Bool {
  proved require @has_real_hazards(), every vertex in @mesh.vertices() { @prints(vertex) }
  proved require every each: Sounding {
    not @prints(each) or is_at_any(each.position, @mesh.vertices())
  }

  proved require are_shallowest_first(@omitted), @has_real_holders(spacing)
  claim @builds_on(old self)
  claim @requested == old @requested and @kept == old @kept and @mesh == old @mesh
  claim result or hides_none(@mesh, @omitted, @style.step())
  claim @holds_back_all_hidden_by(@mesh)
  claim are_shallowest_first(@omitted) and @has_real_holders(spacing)
  claim @has_real_hazards()
  claim if (old self).omits_none_shallower((old self).selected_or_restored()) {
    @omits_none_shallower(@selected_or_restored())
  }

  claim every sounding: Sounding { @mentions(sounding) == (old self).mentions(sounding) }
  claim result or @hazards == old @hazards

  // A hazard that names one corner is off it, among the soundings that were printed until now.
  claim every hazard in @hazards {
    if hazard.screen is :off(corner) and not (old @hazards).has(hazard) {
      @mesh.has_corner_off(hazard.sounding.position, corner)
    }
  }

  var screens = find_screens(@mesh, @omitted, @style.step())
  if screens.all(screen => screen is none) { return false }
  proof screens_are_real(screens, @mesh, @omitted, @style.step(), @selected)
  proof the_shallower_are_found(screens, @mesh, @omitted, @style.step())
  if @style is :lean(_) { @hold_back(edit screens, spacing) }
  @restore(screens)
  true
}

// Makes a hazard of each omitted sounding that has a screen.
fn Chart.restore(edit self, screens: Screens) {
  proved require screens.size == @omitted.size, are_shallowest_first(@omitted)
  claim identical(self, Chart { ..old self, hazards: @hazards, omitted: @omitted })
  claim @builds_on(old self) and are_shallowest_first(@omitted)
  claim every sounding: Sounding { @mentions(sounding) == (old self).mentions(sounding) }
  claim every at, omission in old @omitted { screens[at] is none or @restores(omission.sounding) }
  claim every omission in @omitted {
    any at, each in old @omitted { each == omission and screens[at] is none }
  }

  claim every hazard in @hazards {
    (old @hazards).has(hazard) or any at, each in old @omitted {
      each.sounding == hazard.sounding
        and screens[at] is some(screen)
        and screen.value == hazard.screen
    }
  }

  var still_omitted = List<Omission>()
  for at, omission in @omitted {
    invariant every counted: Sounding {
      @hazards.count(each => each.sounding == counted)
          + still_omitted.count(each => each.sounding == counted)
        == (old @hazards).count(each => each.sounding == counted)
          + @omitted[..at].count(each => each.sounding == counted)
    }

    if screens[at] is some(screen) {
      @hazards.push(Hazard { sounding: omission.sounding, screen: screen.value })
    } else {
      still_omitted.push(omission)
    }
  }

  @omitted = still_omitted
}
