// A chart, and the claims on a finished one. chart_search restores the omitted soundings that a
// selection would hide, and chart_lean holds some of those back. chart_keep keeps the soundings
// that are asked for, and chart_rules has the terms that the claims use.
part chart_keep, chart_lean, chart_rules, chart_search

import ./mesh { Mesh }
import ./rounding { Step }
import ./screen {
  Hazard, Screens, find_screens, screen_the_shallower, screens_are_real, shows,
  the_shallower_are_found,
}
import ./selection { Omission, Selection, are_shallowest_first, is_justified, is_spaced, select }
import ./sounding { Position, Sounding, is_at_any, is_in_line_order }
import ./spacing { Spacing }

// A full chart restores whatever the measured depths hide. A lean one goes by the printed numbers,
// which are rounded to this step, and holds back a find that's close to one just restored.
pub type Style = full | lean(Step)

// The step that depths are rounded to, in judging what they hide.
fn Style.step(self) -> Step {
  claim if self is :lean(step) { result == step } else { result == 1 }

  match self {
    :full => 1
    :lean(step) => step
  }
}

pub data Chart {
  style: Style,
  requested: List<Int> = [],  // The lines that have to be printed.
  selected: List<Sounding>,
  hazards: List<Hazard>,      // These are in the order that they were found.
  kept: List<Sounding> = [],  // These are shallowest first.
  omitted: List<Omission>,
  holders: Map<Sounding, Sounding> = Map(),  // The hazard that last held each of these back.
  mesh: Mesh,                                // This joins all the printed soundings.
}

pub fn Chart.printed(self) -> List<Sounding> {
  claim result == @selected + @hazards.map(hazard => hazard.sounding) + @kept
  claim every sounding: Sounding { result.has(sounding) == @prints(sounding) }

  @selected + @added()
}

// The hazards and the kept soundings, which are printed although the selection left them out.
pub fn Chart.added(self) -> List<Sounding> {
  claim every sounding: Sounding { result.has(sounding) == @adds(sounding) }

  @hazards.map(hazard => hazard.sounding) + @kept
}

// How many omitted soundings each hazard was the last to hold back, if there are any.
pub fn Chart.held_back_counts(self) -> Map<Sounding, Int> {
  claim every hazard: Sounding { (result.get(hazard) else 0) == @holds_back(hazard) }

  var counts = Map<Sounding, Int>()
  for omission in @omitted {
    if @holders.get(omission.sounding) is some(holder) { counts.increment(holder) }
  }

  counts
}

pub fn Chart.new(
  survey: [Sounding],
  spacing: Spacing,
  style: Style = :full,
  requested: [Int] = [],
) -> Chart {
  claim result.style == style and result.requested == requested
  claim is_justified(result.omitted, result.selected, spacing)
  claim is_spaced(result.selected, spacing)
  claim every sounding: Sounding { result.mentions(sounding) == survey.count_of(sounding) }
  claim if style is :full { hides_none(Mesh(result.selected), result.omitted, 1) }
  claim result.holds_back_all_hidden_by(Mesh(result.selected))
  claim result.has_real_holders(spacing)
  claim result.mesh == Mesh(result.printed())
    and hides_none(result.mesh, result.omitted, style.step())
  claim result.has_real_hazards()
  claim result.omits_none_shallower(result.printed())
  claim if is_in_line_order(survey) { result.adds_only_omissions(spacing) }

  // Nowhere was the water measured shallower than all the numbers that are printed nearby.
  claim every sounding in survey {
    any cover in result.selected { spacing.covers(cover, sounding) }
  }

  // Each requested sounding is printed just once.
  claim every sounding in survey {
    if requested.has(sounding.line) { result.times_printed(sounding) == survey.count_of(sounding) }
  }

  // Requests never change the selection, or take a number off the chart.
  spec plain = chart_without_requests(survey, spacing, style)
  claim result.builds_on(plain)
  claim every sounding: Sounding {
    if plain.prints(sounding) { result.prints(sounding) }
  }

  claim result.keeps_only_for_requests()

  // Requests for what's printed anyway change nothing.
  claim if every omission in plain.omitted { not requested.has(omission.sounding.line) } {
    result == Chart { ..plain, requested }
  }

  // The chart is finished first, since a kept sounding could make one of its hazards look needless.
  var chart = Chart { ..chart_without_requests(survey, spacing, style), requested }
  spec before = chart
  if chart.keep_requested() { chart.restore_hidden_by_kept(spacing) }
  prove every omission in chart.omitted { not requested.has(omission.sounding.line) }
  proof building_on_hides_no_more(chart, before, Mesh(chart.selected))
  proof additions_were_omissions(chart, survey, spacing)
  chart
}
