// Restores the omitted soundings that a selection would hide, and keeps those that are asked for.
import ./mesh { Mesh }
import ./rounding { Step }
import ./screen {
  Hazard, are_all_finds, find_hazards, finds_are_real, finds_have_the_shallower, shows,
}
import ./selection { Omission, Selection, are_shallowest_first, is_justified, is_spaced, select }
import ./sounding { Position, Sounding, is_at_any, is_in_line_order }
import ./spacing { Spacing }

// A full chart restores whatever the measured depths hide. A lean one goes by the printed numbers,
// which are rounded to this step, and holds back a find that's close to one just restored.
pub type Style = full | lean(Step)

// The step that depths are rounded to, in judging what they hide.
fn Style.step(self) -> Step {
  claim if self is :lean(step) { result == step } else { result == 1 }

  match self {
    :full => 1
    :lean(step) => step
  }
}

pub data Chart {
  style: Style,
  requested: List<Int> = [],  // The lines that have to be printed.
  selected: List<Sounding>,
  hazards: List<Hazard>,      // These are in the order that they were found.
  kept: List<Sounding> = [],  // These are shallowest first.
  omitted: List<Omission>,
  holders: Map<Sounding, Sounding> = Map(),  // The hazard that last held each of these back.
  mesh: Mesh,                                // This joins all the printed soundings.
}

pub fn Chart.printed(self) -> List<Sounding> {
  claim result == @selected + @hazards.map(hazard => hazard.sounding) + @kept
  claim every sounding: Sounding { result.has(sounding) == @prints(sounding) }

  @selected + @added()
}

// The soundings that are printed although the selection left them out.
pub fn Chart.added(self) -> List<Sounding> {
  claim every sounding: Sounding { result.has(sounding) == @adds(sounding) }

  @hazards.map(hazard => hazard.sounding) + @kept
}

// How many omitted soundings each hazard was the last to hold back, if there are any.
pub fn Chart.held_back_counts(self) -> Map<Sounding, Int> {
  claim every hazard: Sounding { (result.get(hazard) else 0) == @holds_back(hazard) }

  var counts = Map<Sounding, Int>()
  for omission in @omitted {
    if @holders.get(omission.sounding) is some(holder) { counts.increment(holder) }
  }

  counts
}

pub spec fn Chart.holds_back(self, hazard: Sounding) -> Int {
  @omitted.count(each => @holders.get(each.sounding) == hazard)
}

// How many times the chart accounts for `sounding`, with its line, position and depth unchanged.
pub spec fn Chart.mentions(self, sounding: Sounding) -> Int {
  @times_printed(sounding) + @omitted.count(each => each.sounding == sounding)
}

pub spec fn Chart.times_printed(self, sounding: Sounding) -> Int {
  @selected.count_of(sounding)
    + @hazards.count(each => each.sounding == sounding)
    + @kept.count_of(sounding)
}

spec fn hides_none(mesh: Mesh, omitted: [Omission], step: Step) -> Bool {
  every omission in omitted { shows(mesh, omission.sounding, step) }
}

spec fn Chart.holds_back_all_hidden_by(self, mesh: Mesh) -> Bool {
  every omission in @omitted {
    shows(mesh, omission.sounding, @style.step()) or @holders.has(omission.sounding)
  }
}

// Only a lean chart holds a sounding back, and only by a hazard that covers it.
spec fn Chart.has_real_holders(self, spacing: Spacing) -> Bool {
  every sounding, holder in @holders {
    @style is :lean(_) and @restores(holder) and spacing.covers(holder, sounding)
  }
}

pub spec fn Chart.restores(self, sounding: Sounding) -> Bool {
  any hazard in @hazards { hazard.sounding == sounding }
}

pub spec fn Chart.adds(self, sounding: Sounding) -> Bool {
  @restores(sounding) or @kept.has(sounding)
}

pub spec fn Chart.prints(self, sounding: Sounding) -> Bool {
  @selected.has(sounding) or @adds(sounding)
}

// Each hazard lies in the triangle that it names, faces the edge or is off the corner. Those
// soundings are deeper and are printed.
spec fn Chart.has_real_hazards(self) -> Bool {
  opaque

  every hazard in @hazards {
    hazard.screen.applies_at(hazard.sounding.position, @selected)
      and hazard.screen.hides(hazard.sounding, @style.step())
      and every corner in hazard.screen.soundings() { @prints(corner) }
  }
}

// None of `soundings` is at a position where a shallower one is omitted.
spec fn Chart.omits_none_shallower(self, soundings: [Sounding]) -> Bool {
  opaque

  every sounding in soundings {
    every omission in @omitted {
      if sounding.position == omission.sounding.position {
        sounding.depth <= omission.sounding.depth
      }
    }
  }
}

spec fn Chart.selected_or_restored(self) -> [Sounding] {
  @selected + @hazards.map(hazard => hazard.sounding)
}

// The chart has the same selection as `earlier`, and starts with its hazards. It omits no more.
spec fn Chart.builds_on(self, earlier: Chart) -> Bool {
  @style == earlier.style
    and identical(@selected, earlier.selected)
    and earlier.hazards.size <= @hazards.size
    and @hazards[..earlier.hazards.size] == earlier.hazards
    and (every omission in @omitted { earlier.omitted.has(omission) })
    and every sounding, _ in earlier.holders { @holders.has(sounding) }
}

// A sounding is kept only if it was requested, or a deeper one at its position was.
spec fn Chart.keeps_only_for_requests(self) -> Bool {
  every sounding in @kept {
    @requested.has(sounding.line) or any named in @kept {
      @requested.has(named.line)
        and named.position == sounding.position
        and sounding.depth < named.depth
    }
  }
}

// Each hazard or kept sounding is one that the selection covered and left out.
pub spec fn Chart.adds_only_omissions(self, spacing: Spacing) -> Bool {
  every sounding: Sounding {
    if @adds(sounding) {
      not @selected.has(sounding) and any cover in @selected { spacing.covers(cover, sounding) }
    }
  }
}

pub fn Chart.new(
  survey: [Sounding],
  spacing: Spacing,
  style: Style = :full,
  requested: [Int] = [],
) -> Chart {
  claim result.style == style and result.requested == requested
  claim is_justified(result.omitted, result.selected, spacing)
  claim is_spaced(result.selected, spacing)
  claim every sounding: Sounding { result.mentions(sounding) == survey.count_of(sounding) }
  claim if style is :full { hides_none(Mesh(result.selected), result.omitted, 1) }
  claim result.holds_back_all_hidden_by(Mesh(result.selected))
  claim result.has_real_holders(spacing)
  claim result.mesh == Mesh(result.printed())
    and hides_none(result.mesh, result.omitted, style.step())
  claim result.has_real_hazards()
  claim result.omits_none_shallower(result.printed())
  claim if is_in_line_order(survey) { result.adds_only_omissions(spacing) }

  // Nowhere was the water measured shallower than all the numbers that are printed nearby.
  claim every sounding in survey {
    any cover in result.selected { spacing.covers(cover, sounding) }
  }

  // Each requested sounding is printed just once.
  claim every sounding in survey {
    if requested.has(sounding.line) { result.times_printed(sounding) == survey.count_of(sounding) }
  }

  // Requests never change the selection, or take a number off the chart.
  spec plain = chart_without_requests(survey, spacing, style)
  claim result.builds_on(plain)
  claim every sounding: Sounding {
    if plain.prints(sounding) { result.prints(sounding) }
  }

  claim result.keeps_only_for_requests()

  // Requests for what's printed anyway change nothing.
  claim if every omission in plain.omitted { not requested.has(omission.sounding.line) } {
    result == Chart { ..plain, requested }
  }

  // The chart is finished first, since a kept sounding could make one of its hazards look needless.
  var chart = Chart { ..chart_without_requests(survey, spacing, style), requested }
  spec before = chart
  if chart.keep_requested() { chart.restore_hidden_by_kept(spacing) }
  prove every omission in chart.omitted { not requested.has(omission.sounding.line) }
  proof building_on_hides_no_more(chart, before, Mesh(chart.selected))
  proof additions_were_omissions(chart, survey, spacing)
  chart
}

fn chart_without_requests(survey: [Sounding], spacing: Spacing, style: Style) -> Chart {
  claim result.style == style and result.kept.is_empty()
  claim Mesh(result.selected) returns _  // So a caller's proof can speak of the selection's mesh.
  claim is_justified(result.omitted, result.selected, spacing)
  claim is_spaced(result.selected, spacing) and are_shallowest_first(result.omitted)
  claim every sounding: Sounding { result.mentions(sounding) == survey.count_of(sounding) }
  claim if style is :full { hides_none(Mesh(result.selected), result.omitted, 1) }
  claim result.holds_back_all_hidden_by(Mesh(result.selected))
  claim result.has_real_holders(spacing) and result.has_real_hazards()
  claim result.mesh == Mesh(result.printed())
    and hides_none(result.mesh, result.omitted, style.step())
  claim result.omits_none_shallower(result.selected_or_restored())
  claim every sounding in survey {
    any cover in result.selected { spacing.covers(cover, sounding) }
  }

  selection = select(survey, spacing)
  mesh = Mesh(selection.selected)
  var chart = Chart {
    style,
    selected: selection.selected,
    hazards: [],
    omitted: selection.omitted,
    mesh,
  }

  // Whatever covers an omitted sounding would cover a deeper one at its position too.
  prove chart.omits_none_shallower(chart.selected_or_restored())
  prove chart.printed() == chart.selected

  // A restored hazard makes new triangles and a new outline, which can hide another sounding.
  while chart.restore_hidden(spacing) {
    invariant chart.mesh == Mesh(chart.selected)
      or chart.holds_back_all_hidden_by(Mesh(chart.selected))
    invariant is_justified(chart.omitted, chart.selected, spacing)

    chart.mesh = Mesh(chart.printed())
  }

  chart
}

// Kept soundings make new triangles too, and a deep one can hide what was shown before.
fn Chart.restore_hidden_by_kept(edit self, spacing: Spacing) {
  proved require @is_ready_to_search(spacing), @keeps_only_for_requests()
  claim @is_ready_to_search(spacing) and @keeps_only_for_requests()
  claim @builds_on(old self) and @requested == old @requested
  claim every sounding: Sounding { @mentions(sounding) == (old self).mentions(sounding) }
  claim @mesh == Mesh(@printed()) and hides_none(@mesh, @omitted, @style.step())
  claim @omits_none_shallower(@printed())

  loop {
    invariant @is_ready_to_search(spacing) and @keeps_only_for_requests()

    @mesh = Mesh(@printed())
    if not (@restore_hidden(spacing) or @keep_shallower()) { return }
  }
}

spec fn Chart.is_ready_to_search(self, spacing: Spacing) -> Bool {
  @has_real_hazards()
    and @has_real_holders(spacing)
    and @omits_none_shallower(@selected_or_restored())
    and are_shallowest_first(@omitted)
}

// Keeps each omitted sounding whose line was requested. Returns whether there were any.
fn Chart.keep_requested(edit self) -> Bool {
  claim @has_only_kept(old self)
  claim every omission in @omitted { not @requested.has(omission.sounding.line) }
  claim every sounding in @kept { (old @kept).has(sounding) or @requested.has(sounding.line) }
  claim result == any omission in old @omitted { @requested.has(omission.sounding.line) }
  claim result or identical(self, old self)

  lines = Set.of(@requested)
  @keep_where(sounding => lines.has(sounding.line))
}

// Keeps each omitted sounding that's shallower than a kept one at its position, even though no
// triangle hides it. Returns whether there were any.
fn Chart.keep_shallower(edit self) -> Bool {
  claim @has_only_kept(old self)
  claim if (old self).keeps_only_for_requests() { @keeps_only_for_requests() }
  claim result or identical(self, old self)
  claim result or @omits_none_shallower(@kept)

  deepest = deepest_depths(@kept)
  @keep_where(sounding => deepest.get(sounding.position) is some(depth) and sounding.depth < depth)
}

fn deepest_depths(soundings: [Sounding]) -> Map<Position, Int> {
  claim every each in soundings {
    result.get(each.position) is some(depth) and each.depth <= depth
  }

  claim every position, depth in result {
    any each in soundings { each.position == position and each.depth == depth }
  }

  var deepest = Map<Position, Int>()
  for Sounding { position, depth, .. } in soundings {
    deepest[position] = max(depth, deepest.get(position) else depth)
  }

  deepest
}

// All that has changed since `earlier` is that some omitted soundings have been kept.
spec fn Chart.has_only_kept(self, earlier: Chart) -> Bool {
  identical(self, Chart { ..earlier, kept: @kept, omitted: @omitted })
    and (every sounding in earlier.kept { @kept.has(sounding) })
    and (every omission in @omitted { earlier.omitted.has(omission) })
    and (every sounding: Sounding { @mentions(sounding) == earlier.mentions(sounding) })
    and if are_shallowest_first(earlier.omitted) { are_shallowest_first(@omitted) }
}

fn Chart.keep_where(edit self, is_wanted: fn(Sounding) -> Bool) -> Bool {
  claim @has_only_kept(old self)
  claim every omission in @omitted { not is_wanted(omission.sounding) }
  claim every sounding in @kept { (old @kept).has(sounding) or is_wanted(sounding) }
  claim result == any omission in old @omitted { is_wanted(omission.sounding) }
  claim result or identical(self, old self)

  wanted = @omitted.filter(each => is_wanted(each.sounding)).map(each => each.sounding)
  if wanted.is_empty() { return false }
  spec before = @omitted
  @omitted.retain(each => not is_wanted(each.sounding))
  prove every sounding: Sounding {
    wanted.count_of(sounding) + @omitted.count(each => each.sounding == sounding)
      == before.count(each => each.sounding == sounding)
  } by {
    cases is_wanted(sounding)
  }

  @kept = (@kept + wanted).sorted_by(sounding => sounding.rank())
  true
}

// Restores or holds back each omitted sounding that the mesh hides. Returns whether there were any.
fn Chart.restore_hidden(edit self, spacing: Spacing) -> Bool {
  proved require @has_real_hazards(), every vertex in @mesh.vertices() { @prints(vertex) }
  proved require every each: Sounding {
    not @prints(each) or is_at_any(each.position, @mesh.vertices())
  }

  proved require are_shallowest_first(@omitted), @has_real_holders(spacing)
  claim @builds_on(old self)
  claim @requested == old @requested and @kept == old @kept and @mesh == old @mesh
  claim result or hides_none(@mesh, @omitted, @style.step())
  claim @holds_back_all_hidden_by(@mesh)
  claim are_shallowest_first(@omitted) and @has_real_holders(spacing)
  claim @has_real_hazards()
  claim if (old self).omits_none_shallower((old self).selected_or_restored()) {
    @omits_none_shallower(@selected_or_restored())
  }

  claim every sounding: Sounding { @mentions(sounding) == (old self).mentions(sounding) }
  claim result or @hazards == old @hazards

  // A hazard that names one corner is off it, among the soundings that were printed until now.
  claim every hazard in @hazards {
    if hazard.screen is :off(corner) and not (old @hazards).has(hazard) {
      @mesh.has_corner_off(hazard.sounding.position, corner)
    }
  }

  finds = find_hazards(@mesh, @omitted, @style.step())
  if finds.is_empty() { return false }
  proof finds_are_real(finds, @mesh, @omitted, @style.step(), @selected)
  proof finds_have_the_shallower(finds, @mesh, @omitted, @style.step())
  choice = @style.choose(finds.map(find => find.sounding), spacing)
  @restore(finds, choice.selected)
  @hold_back(choice.omitted)
  prove @omits_none_shallower(choice.selected)
  prove every each in @selected_or_restored() {
    (old self).selected_or_restored().has(each) or choice.selected.has(each)
  }

  true
}

// Chooses which of a search's finds to restore. A lean chart thins them just as the survey was
// thinned, so a find that's left out is held back by its cover.
fn Style.choose(self, take finds: List<Sounding>, spacing: Spacing) -> Selection {
  claim is_justified(result.omitted, result.selected, spacing)
  claim self is :lean(_) or result.omitted.is_empty()
  claim every chosen in result.selected { finds.has(chosen) }
  claim every find in finds {
    result.selected.has(find) or any omission in result.omitted { omission.sounding == find }
  }

  // Whatever holds back a find would hold back a deeper one at its position too.
  claim every chosen in result.selected {
    every find in finds {
      if find.position == chosen.position and find.depth < chosen.depth {
        result.selected.has(find)
      }
    }
  }

  match self {
    :full => Selection { selected: finds, omitted: [] }
    :lean(_) => select(finds, spacing)
  }
}

// Moves the finds that were chosen from the omitted soundings to the hazards.
fn Chart.restore(edit self, finds: [Hazard], chosen: [Sounding]) {
  proved require every sounding in chosen {
    finds.count(each => each.sounding == sounding)
      == @omitted.count(each => each.sounding == sounding)
  }

  claim identical(self, Chart { ..old self, hazards: @hazards, omitted: @omitted })
  claim @hazards == old @hazards + finds.filter(each => chosen.has(each.sounding))
  claim @omitted == (old @omitted).filter(each => not chosen.has(each.sounding))
  claim every sounding: Sounding { @mentions(sounding) == (old self).mentions(sounding) }

  restored = Set.of(chosen)
  hazards = finds.filter(each => restored.has(each.sounding))
  spec before = @omitted
  @omitted.retain(each => not restored.has(each.sounding))
  prove every sounding: Sounding {
    hazards.count(each => each.sounding == sounding)
        + @omitted.count(each => each.sounding == sounding)
      == before.count(each => each.sounding == sounding)
  } by {
    cases chosen.has(sounding)
  }

  @hazards.append(hazards)
}

fn Chart.hold_back(edit self, finds: [Omission]) {
  claim identical(self, Chart { ..old self, holders: @holders })
  claim every sounding, _ in old @holders { @holders.has(sounding) }
  claim every find in finds { @holders.has(find.sounding) }
  claim every sounding, holder in @holders {
    (old @holders).get(sounding) == holder or finds.has(Omission { sounding, cover: holder })
  }

  for Omission { sounding, cover } in finds { @holders[sounding] = cover }
}

proof fn building_on_hides_no_more(chart: Chart, earlier: Chart, mesh: Mesh) {
  require chart.builds_on(earlier)
  claim if hides_none(mesh, earlier.omitted, 1) { hides_none(mesh, chart.omitted, 1) }
  claim if earlier.holds_back_all_hidden_by(mesh) { chart.holds_back_all_hidden_by(mesh) }
}

proof fn additions_were_omissions(chart: Chart, survey: [Sounding], spacing: Spacing) {
  require every sounding: Sounding { chart.mentions(sounding) == survey.count_of(sounding) }
  require every sounding in survey {
    any cover in chart.selected { spacing.covers(cover, sounding) }
  }

  claim if is_in_line_order(survey) { chart.adds_only_omissions(spacing) }

  if not is_in_line_order(survey) { return }
  prove every sounding: Sounding {
    if chart.adds(sounding) { survey.has(sounding) and not chart.selected.has(sounding) }
  }
}
