// Finds where hazards and kept soundings crowd a chart. It's for a cartographer to resolve that.
import ./chart { Chart }
import ./grid { Grid }
import ./mesh { Mesh }
import ./selection { is_spaced }
import ./sounding { Position, Sounding }
import ./spacing { Spacing }

// `added` is a hazard or a kept sounding, and `other` is a printed one within the spacing. If both
// were added to the selection, `added` is the shallower.
pub data Conflict { added: Sounding, other: Sounding }

fn is_crowded(a: Sounding, b: Sounding, spacing: Spacing) -> Bool {
  spec reach = spacing.at(min(a.depth, b.depth))
  claim result == (a.position.squared_distance(b.position) <= reach * reach)

  spacing.covers(a, b) or spacing.covers(b, a)
}

spec fn Conflict.is_on(self, chart: Chart) -> Bool {
  chart.adds(@added) and chart.prints(@other) and @added != @other
}

spec fn pairs_with_selected(conflicts: [Conflict], chart: Chart, spacing: Spacing) -> Bool {
  every added: Sounding {
    every other in chart.selected {
      if chart.adds(added) and is_crowded(added, other, spacing) {
        conflicts.has(Conflict { added, other })
      }
    }
  }
}

spec fn names_all_crowded(conflicts: [Conflict], chart: Chart, spacing: Spacing) -> Bool {
  opaque

  every a: Sounding {
    every b: Sounding {
      if chart.prints(a) and chart.prints(b) and a != b and is_crowded(a, b, spacing) {
        any conflict in conflicts { conflict.added == a or conflict.other == a }
      }
    }
  }
}

pub fn find_conflicts(chart: Chart, spacing: Spacing) -> List<Conflict> {
  proved require is_spaced(chart.selected, spacing), chart.adds_only_omissions(spacing)

  claim every conflict in result { is_crowded(conflict.added, conflict.other, spacing) }
  claim every conflict in result { conflict.is_on(chart) }
  claim pairs_with_selected(result, chart, spacing)

  // The cartographer is told of every printed sounding that's crowded.
  claim names_all_crowded(result, chart, spacing)

  added = chart.added()
  by_selected = coverings(chart.selected, added, spacing)
  by_added = coverings(added, chart.selected, spacing)
  neighbors =
    neighboring_pairs(added, chart.mesh).filter(each => is_crowded(each.added, each.other, spacing))

  // Soundings of equal depth cover each other, so a pair can be found twice.
  found = by_selected.map(each => Conflict { added: each.covered, other: each.cover })
    + by_added.map(each => Conflict { added: each.cover, other: each.covered })
    + neighbors
  conflicts = Set.of(found).keys().sorted_by(each => (each.added.rank(), each.other.rank()))
  prove every each in by_selected {
    found.has(Conflict { added: each.covered, other: each.cover })
  }

  prove every each in by_added {
    found.has(Conflict { added: each.cover, other: each.covered })
  }

  prove every conflict in found { is_crowded(conflict.added, conflict.other, spacing) }
  prove every conflict in found { conflicts.has(conflict) }
  proof covers_name_all_crowded(conflicts, chart, spacing)
  conflicts
}

// Not every pair of added soundings is listed, but each of them has a conflict with its cover.
proof fn covers_name_all_crowded(conflicts: [Conflict], chart: Chart, spacing: Spacing) {
  require is_spaced(chart.selected, spacing), chart.adds_only_omissions(spacing)
  require pairs_with_selected(conflicts, chart, spacing)
  claim names_all_crowded(conflicts, chart, spacing)
}

data Covering { cover: Sounding, covered: Sounding }

// Pairs each of `covers` with each of `soundings` that it covers.
fn coverings(covers: [Sounding], soundings: [Sounding], spacing: Spacing) -> List<Covering> {
  claim every pair in result { spacing.covers(pair.cover, pair.covered) }
  claim every pair in result { covers.has(pair.cover) and soundings.has(pair.covered) }
  claim every sounding in soundings {
    every cover in covers {
      if spacing.covers(cover, sounding) { result.has(Covering { cover, covered: sounding }) }
    }
  }

  var grid = Grid(spacing), pairs = List<Covering>()
  shallowest_first = covers.sorted_by(cover => cover.depth)
  for at, cover in shallowest_first {
    invariant grid.members == shallowest_first[..at]

    grid.add(cover)
  }

  for at, sounding in soundings {
    invariant every done in soundings[..at] {
      every cover in covers {
        if spacing.covers(cover, done) { pairs.has(Covering { cover, covered: done }) }
      }
    }

    found = grid.covering(sounding)
    prove every cover in covers { not spacing.covers(cover, sounding) or found.has(cover) }
    pairs.append(found.map(cover => Covering { cover, covered: sounding }))
    prove every cover in found { pairs.has(Covering { cover, covered: sounding }) }
  }

  pairs
}

spec fn are_pairs_of(pairs: [Conflict], added: [Sounding]) -> Bool {
  every pair in pairs {
    added.has(pair.added) and added.has(pair.other) and pair.added != pair.other
  }
}

// The conflicts that added soundings could have with each other, if they're close enough. This
// pairs the shallowest at each position with the others there, and with the shallowest at the far
// end of each edge. A shoal can have thousands of hazards within one spacing, and nobody could read
// all their pairs.
fn neighboring_pairs(added: [Sounding], mesh: Mesh) -> List<Conflict> {
  claim are_pairs_of(result, added)

  var pairs = List<Conflict>(), shallowest_at = Map<Position, Sounding>()
  for sounding in added.sorted_by(each => each.rank()) {
    invariant every position, each in shallowest_at {
      each.position == position and added.has(each)
    }

    shallowest = shallowest_at.get_or_insert(sounding.position, sounding)
    if shallowest != sounding { pairs.push(Conflict { added: shallowest, other: sounding }) }
  }

  for (start, end) in mesh.edges() {
    a = shallowest_at.get(start) else continue
    b = shallowest_at.get(end) else continue
    (shallower, deeper) = if a.rank() < b.rank() { (a, b) } else { (b, a) }
    pairs.push(Conflict { added: shallower, other: deeper })
  }

  pairs
}
