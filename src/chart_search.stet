// Searches for the omitted soundings that a chart hides, and restores them, until there are none.
part of chart

fn chart_without_requests(survey: [Sounding], spacing: Spacing, style: Style) -> Chart {
  claim result.style == style and result.kept.is_empty()
  claim Mesh(result.selected) returns _  // So a caller's proof can speak of the selection's mesh.
  claim is_justified(result.omitted, result.selected, spacing)
  claim is_spaced(result.selected, spacing) and are_shallowest_first(result.omitted)
  claim every sounding: Sounding { result.mentions(sounding) == survey.count_of(sounding) }
  claim if style is :full { hides_none(Mesh(result.selected), result.omitted, 1) }
  claim result.holds_back_all_hidden_by(Mesh(result.selected))
  claim result.has_real_holders(spacing) and result.has_real_hazards()
  claim result.mesh == Mesh(result.printed())
    and hides_none(result.mesh, result.omitted, style.step())
  claim result.omits_none_shallower(result.selected_or_restored())
  claim every sounding in survey {
    any cover in result.selected { spacing.covers(cover, sounding) }
  }

  selection = select(survey, spacing)
  mesh = Mesh(selection.selected)
  var chart = Chart {
    style,
    selected: selection.selected,
    hazards: [],
    omitted: selection.omitted,
    mesh,
  }

  // Whatever covers an omitted sounding would cover a deeper one at its position too.
  prove chart.omits_none_shallower(chart.selected_or_restored())
  prove chart.printed() == chart.selected

  // A restored hazard makes new triangles and a new outline, which can hide another sounding.
  while chart.restore_hidden(spacing) {
    invariant chart.mesh == Mesh(chart.selected)
      or chart.holds_back_all_hidden_by(Mesh(chart.selected))
    invariant is_justified(chart.omitted, chart.selected, spacing)

    chart.mesh = Mesh(chart.printed())
  }

  chart
}

// Restores or holds back each omitted sounding that the mesh hides. Returns whether there were any.
fn Chart.restore_hidden(edit self, spacing: Spacing) -> Bool {
  proved require @has_real_hazards(), every vertex in @mesh.vertices() { @prints(vertex) }
  proved require every each: Sounding {
    not @prints(each) or is_at_any(each.position, @mesh.vertices())
  }

  proved require are_shallowest_first(@omitted), @has_real_holders(spacing)
  claim @builds_on(old self)
  claim @requested == old @requested and @kept == old @kept and @mesh == old @mesh
  claim result or hides_none(@mesh, @omitted, @style.step())
  claim @holds_back_all_hidden_by(@mesh)
  claim are_shallowest_first(@omitted) and @has_real_holders(spacing)
  claim @has_real_hazards()
  claim if (old self).omits_none_shallower((old self).selected_or_restored()) {
    @omits_none_shallower(@selected_or_restored())
  }

  claim every sounding: Sounding { @mentions(sounding) == (old self).mentions(sounding) }
  claim result or @hazards == old @hazards

  // A hazard that names one corner is off it, among the soundings that were printed until now.
  claim every hazard in @hazards {
    if hazard.screen is :off(corner) and not (old @hazards).has(hazard) {
      @mesh.has_corner_off(hazard.sounding.position, corner)
    }
  }

  finds = find_hazards(@mesh, @omitted, @style.step())
  if finds.is_empty() { return false }
  proof finds_are_real(finds, @mesh, @omitted, @style.step(), @selected)
  proof finds_have_the_shallower(finds, @mesh, @omitted, @style.step())
  choice = @style.choose(finds.map(find => find.sounding), spacing)
  @restore(finds, choice.selected)
  @hold_back(choice.omitted)
  prove @omits_none_shallower(choice.selected)
  prove every each in @selected_or_restored() {
    (old self).selected_or_restored().has(each) or choice.selected.has(each)
  }

  true
}

// Chooses which of a search's finds to restore. A lean chart thins them just as the survey was
// thinned, so a find that's left out is held back by its cover.
fn Style.choose(self, take finds: List<Sounding>, spacing: Spacing) -> Selection {
  claim is_justified(result.omitted, result.selected, spacing)
  claim self is :lean(_) or result.omitted.is_empty()
  claim every chosen in result.selected { finds.has(chosen) }
  claim every find in finds {
    result.selected.has(find) or any omission in result.omitted { omission.sounding == find }
  }

  // Whatever holds back a find would hold back a deeper one at its position too.
  claim every chosen in result.selected {
    every find in finds {
      if find.position == chosen.position and find.depth < chosen.depth {
        result.selected.has(find)
      }
    }
  }

  match self {
    :full => Selection { selected: finds, omitted: [] }
    :lean(_) => select(finds, spacing)
  }
}

// Moves the finds that were chosen from the omitted soundings to the hazards.
fn Chart.restore(edit self, finds: [Hazard], chosen: [Sounding]) {
  proved require every sounding in chosen {
    finds.count(each => each.sounding == sounding)
      == @omitted.count(each => each.sounding == sounding)
  }

  claim identical(self, Chart { ..old self, hazards: @hazards, omitted: @omitted })
  claim @hazards == old @hazards + finds.filter(each => chosen.has(each.sounding))
  claim @omitted == (old @omitted).filter(each => not chosen.has(each.sounding))
  claim every sounding: Sounding { @mentions(sounding) == (old self).mentions(sounding) }

  restored = Set.of(chosen)
  hazards = finds.filter(each => restored.has(each.sounding))
  spec before = @omitted
  @omitted.retain(each => not restored.has(each.sounding))
  prove every sounding: Sounding {
    hazards.count(each => each.sounding == sounding)
        + @omitted.count(each => each.sounding == sounding)
      == before.count(each => each.sounding == sounding)
  }

  @hazards.append(hazards)
}

fn Chart.hold_back(edit self, finds: [Omission]) {
  claim identical(self, Chart { ..old self, holders: @holders })
  claim every sounding, _ in old @holders { @holders.has(sounding) }
  claim every find in finds { @holders.has(find.sounding) }
  claim every sounding, holder in @holders {
    (old @holders).get(sounding) == holder or finds.has(Omission { sounding, cover: holder })
  }

  for Omission { sounding, cover } in finds { @holders[sounding] = cover }
}
