// Finds where restored hazards crowd a chart. It's for a cartographer to resolve that.
// Throughout this module, a kept sounding counts as a hazard.
import ./chart { Chart }
import ./grid { Grid }
import ./mesh { Mesh }
import ./selection { is_spaced }
import ./sounding { Position, Sounding }
import ./spacing { Spacing }

// A hazard, and another printed sounding within the spacing.
pub data Conflict { hazard: Sounding, other: Sounding }

fn is_crowded(a: Sounding, b: Sounding, spacing: Spacing) -> Bool {
  spec reach = spacing.at(min(a.depth, b.depth))
  claim result == (a.position.squared_distance(b.position) <= reach * reach)

  spacing.covers(a, b) or spacing.covers(b, a)
}

spec fn Conflict.is_on(self, chart: Chart) -> Bool {
  chart.adds(@hazard) and chart.prints(@other) and @hazard != @other
}

spec fn pairs_with_selected(conflicts: [Conflict], chart: Chart, spacing: Spacing) -> Bool {
  every hazard: Sounding {
    every other in chart.selected {
      if chart.adds(hazard) and is_crowded(hazard, other, spacing) {
        conflicts.has(Conflict { hazard, other })
      }
    }
  }
}

spec fn names_all_crowded(conflicts: [Conflict], chart: Chart, spacing: Spacing) -> Bool {
  opaque

  every a: Sounding {
    every b: Sounding {
      if chart.prints(a) and chart.prints(b) and a != b and is_crowded(a, b, spacing) {
        any conflict in conflicts { conflict.hazard == a or conflict.other == a }
      }
    }
  }
}

pub fn find_conflicts(chart: Chart, spacing: Spacing) -> List<Conflict> {
  proved require is_spaced(chart.selected, spacing), chart.adds_only_omissions(spacing)

  claim every conflict in result { is_crowded(conflict.hazard, conflict.other, spacing) }
  claim every conflict in result { conflict.is_on(chart) }
  claim pairs_with_selected(result, chart, spacing)

  // The cartographer is told of every printed sounding that's crowded.
  claim names_all_crowded(result, chart, spacing)

  hazards = chart.added()
  covered = covering_pairs(chart.selected, hazards, spacing)
  covering = covering_pairs(hazards, chart.selected, spacing)
  adjacent = adjacent_pairs(hazards, chart.mesh).filter(((a, b)) => is_crowded(a, b, spacing))
  spec hazard_first = covering + adjacent

  // Soundings of equal depth cover each other, so a pair can be found twice.
  found = covered.map(((other, hazard)) => Conflict { hazard, other })
    + (covering + adjacent).map(((hazard, other)) => Conflict { hazard, other })
  conflicts = Set.of(found).keys().sorted_by(each => (each.hazard.rank(), each.other.rank()))
  prove every pair in covered { found.has(Conflict { hazard: pair.1, other: pair.0 }) }
  prove every pair in hazard_first { found.has(Conflict { hazard: pair.0, other: pair.1 }) }
  prove every conflict in found { conflicts.has(conflict) }
  proof covers_name_all_crowded(conflicts, chart, spacing)
  conflicts
}

// Not every pair of hazards is listed, but each hazard has a conflict with its cover.
proof fn covers_name_all_crowded(conflicts: [Conflict], chart: Chart, spacing: Spacing) {
  require is_spaced(chart.selected, spacing), chart.adds_only_omissions(spacing)
  require pairs_with_selected(conflicts, chart, spacing)
  claim names_all_crowded(conflicts, chart, spacing)
}

// Pairs each of `covers` with each of `soundings` that it covers.
fn covering_pairs(
  covers: [Sounding],
  soundings: [Sounding],
  spacing: Spacing,
) -> List<(Sounding, Sounding)> {
  claim every pair in result { spacing.covers(pair.0, pair.1) }
  claim every pair in result { covers.has(pair.0) and soundings.has(pair.1) }
  claim every sounding in soundings {
    every cover in covers {
      if spacing.covers(cover, sounding) { result.has((cover, sounding)) }
    }
  }

  var grid = Grid(spacing), pairs = List<(Sounding, Sounding)>()
  shallowest_first = covers.sorted_by(cover => cover.depth)
  for at, cover in shallowest_first {
    invariant grid.members == shallowest_first[..at]

    grid.add(cover)
  }

  for at, sounding in soundings {
    invariant every done in soundings[..at] {
      every cover in covers {
        if spacing.covers(cover, done) { pairs.has((cover, done)) }
      }
    }

    found = grid.covering(sounding)
    prove every cover in covers { not spacing.covers(cover, sounding) or found.has(cover) }
    pairs.append(found.map(cover => (cover, sounding)))
    prove every cover in found { pairs.has((cover, sounding)) }
  }

  pairs
}

spec fn are_pairs_of(pairs: [(Sounding, Sounding)], hazards: [Sounding]) -> Bool {
  every pair in pairs {
    hazards.has(pair.0) and hazards.has(pair.1) and pair.0 != pair.1
  }
}

// Pairs the shallowest hazard at each position with the others there, and with the shallowest at
// the far end of each edge. The shallower of each pair is first. A shoal can have thousands of
// hazards within one spacing, and nobody could read all their pairs.
fn adjacent_pairs(hazards: [Sounding], mesh: Mesh) -> List<(Sounding, Sounding)> {
  claim are_pairs_of(result, hazards)

  var pairs = List<(Sounding, Sounding)>(), shallowest_at = Map<Position, Sounding>()
  for hazard in hazards.sorted_by(each => each.rank()) {
    invariant every position, each in shallowest_at {
      each.position == position and hazards.has(each)
    }

    shallowest = shallowest_at.get_or_insert(hazard.position, hazard)
    if shallowest != hazard { pairs.push((shallowest, hazard)) }
  }

  for (start, end) in mesh.edges() {
    a = shallowest_at.get(start) else continue
    b = shallowest_at.get(end) else continue
    pairs.push(if a.rank() < b.rank() { (a, b) } else { (b, a) })
  }

  pairs
}
