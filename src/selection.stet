// Thins a survey, shallowest first.
import ./grid { Grid }
import ./sounding { Sounding }
import ./spacing { Spacing }

// A sounding that's left out, and the selected one that stands for it.
pub data Omission { sounding: Sounding, cover: Sounding }

// Both lists are shallowest first.
pub data Selection { selected: List<Sounding>, omitted: List<Omission> }

pub spec fn is_justified(omitted: [Omission], selected: [Sounding], spacing: Spacing) -> Bool {
  every omission in omitted {
    selected.has(omission.cover) and spacing.covers(omission.cover, omission.sounding)
  }
}

pub spec fn is_spaced(selected: [Sounding], spacing: Spacing) -> Bool {
  every i in 0..selected.size {
    every j in 0..selected.size { i == j or not spacing.covers(selected[i], selected[j]) }
  }
}

pub spec fn are_shallowest_first(omitted: [Omission]) -> Bool {
  every j, later in omitted {
    every i in 0..j { omitted[i].sounding.depth <= later.sounding.depth }
  }
}

pub fn select(survey: [Sounding], spacing: Spacing) -> Selection {
  claim is_justified(result.omitted, result.selected, spacing)
  claim is_spaced(result.selected, spacing)
  claim are_shallowest_first(result.omitted)
  claim every sounding: Sounding {
    survey.count_of(sounding)
      == result.selected.count_of(sounding)
        + result.omitted.count(each => each.sounding == sounding)
  }

  claim every sounding in survey {
    any cover in result.selected { spacing.covers(cover, sounding) }
  }

  var grid = Grid(spacing), omitted = List<Omission>()
  shallowest_first = survey.sorted_by(sounding => sounding.rank())
  for at, sounding in shallowest_first {
    // The grid has to be given its members shallowest first.
    invariant every member in grid.members {
      every later in shallowest_first[at..] { member.depth <= later.depth }
    }

    invariant are_shallowest_first(omitted) and every omission in omitted {
      every later in shallowest_first[at..] { omission.sounding.depth <= later.depth }
    }

    invariant every counted: Sounding {
      shallowest_first[..at].count_of(counted)
        == grid.members.count_of(counted) + omitted.count(each => each.sounding == counted)
    }

    invariant every done in shallowest_first[..at] {
      any cover in grid.members { spacing.covers(cover, done) }
    }

    if sounding.nearest(grid.covering(sounding)) is some(cover) {
      omitted.push(Omission { sounding, cover })
    } else {
      // It could only cover a member of its own depth, which would have covered it in turn.
      prove every member in grid.members { not spacing.covers(sounding, member) }
      grid.add(sounding)
    }
  }

  Selection { selected: grid.members, omitted }
}
