// For proofs: the terms of a chart's claims, and two lemmas about them.
part of chart

pub spec fn Chart.restores(self, sounding: Sounding) -> Bool {
  any hazard in @hazards { hazard.sounding == sounding }
}

pub spec fn Chart.adds(self, sounding: Sounding) -> Bool {
  @restores(sounding) or @kept.has(sounding)
}

pub spec fn Chart.prints(self, sounding: Sounding) -> Bool {
  @selected.has(sounding) or @adds(sounding)
}

spec fn Chart.selected_or_restored(self) -> [Sounding] {
  @selected + @hazards.map(hazard => hazard.sounding)
}

// How many times the chart accounts for `sounding`, with its line, position and depth unchanged.
pub spec fn Chart.mentions(self, sounding: Sounding) -> Int {
  @times_printed(sounding) + @omitted.count(each => each.sounding == sounding)
}

pub spec fn Chart.times_printed(self, sounding: Sounding) -> Int {
  @selected.count_of(sounding)
    + @hazards.count(each => each.sounding == sounding)
    + @kept.count_of(sounding)
}

pub spec fn Chart.holds_back(self, hazard: Sounding) -> Int {
  @omitted.count(each => @holders.get(each.sounding) == hazard)
}

spec fn hides_none(mesh: Mesh, omitted: [Omission], step: Step) -> Bool {
  every omission in omitted { shows(mesh, omission.sounding, step) }
}

spec fn Chart.holds_back_all_hidden_by(self, mesh: Mesh) -> Bool {
  every omission in @omitted {
    shows(mesh, omission.sounding, @style.step()) or @holders.has(omission.sounding)
  }
}

// Only a lean chart holds a sounding back, and only by a hazard that covers it.
spec fn Chart.has_real_holders(self, spacing: Spacing) -> Bool {
  every sounding, holder in @holders {
    @style is :lean(_) and @restores(holder) and spacing.covers(holder, sounding)
  }
}

// Each hazard lies in the triangle that it names, faces the edge or is off the corner. Those
// soundings are deeper and are printed.
spec fn Chart.has_real_hazards(self) -> Bool {
  opaque

  every hazard in @hazards {
    hazard.screen.applies_at(hazard.sounding.position, @selected)
      and hazard.screen.hides(hazard.sounding, @style.step())
      and every corner in hazard.screen.soundings() { @prints(corner) }
  }
}

// None of `soundings` is at a position where a shallower one is omitted.
spec fn Chart.omits_none_shallower(self, soundings: [Sounding]) -> Bool {
  opaque

  every sounding in soundings {
    every omission in @omitted {
      if sounding.position == omission.sounding.position {
        sounding.depth <= omission.sounding.depth
      }
    }
  }
}

// The chart has the same selection as `earlier`, and starts with its hazards. It omits no more.
spec fn Chart.builds_on(self, earlier: Chart) -> Bool {
  @style == earlier.style
    and identical(@selected, earlier.selected)
    and earlier.hazards.size <= @hazards.size
    and @hazards[..earlier.hazards.size] == earlier.hazards
    and (every omission in @omitted { earlier.omitted.has(omission) })
    and every sounding, _ in earlier.holders { @holders.has(sounding) }
}

// A sounding is kept only if it was requested, or a deeper one at its position was.
spec fn Chart.keeps_only_for_requests(self) -> Bool {
  every sounding in @kept {
    @requested.has(sounding.line) or any named in @kept {
      @requested.has(named.line)
        and named.position == sounding.position
        and sounding.depth < named.depth
    }
  }
}

// Each hazard or kept sounding is one that the selection covered and left out.
pub spec fn Chart.adds_only_omissions(self, spacing: Spacing) -> Bool {
  every sounding: Sounding {
    if @adds(sounding) {
      not @selected.has(sounding) and any cover in @selected { spacing.covers(cover, sounding) }
    }
  }
}

proof fn building_on_hides_no_more(chart: Chart, earlier: Chart, mesh: Mesh) {
  require chart.builds_on(earlier)
  claim if hides_none(mesh, earlier.omitted, 1) { hides_none(mesh, chart.omitted, 1) }
  claim if earlier.holds_back_all_hidden_by(mesh) { chart.holds_back_all_hidden_by(mesh) }
}

proof fn additions_were_omissions(chart: Chart, survey: [Sounding], spacing: Spacing) {
  require every sounding: Sounding { chart.mentions(sounding) == survey.count_of(sounding) }
  require every sounding in survey {
    any cover in chart.selected { spacing.covers(cover, sounding) }
  }

  claim if is_in_line_order(survey) { chart.adds_only_omissions(spacing) }

  if not is_in_line_order(survey) { return }
  prove every sounding: Sounding {
    if chart.adds(sounding) { survey.has(sounding) and not chart.selected.has(sounding) }
  }
}
