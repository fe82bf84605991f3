// Holds back the finds of a lean search that are close to a shallower find.
part of chart

// Thins a lean search's finds just as the survey was thinned. One that's left out is held back by
// its cover, and loses its screen, so that it isn't restored.
fn Chart.hold_back(edit self, edit screens: Screens, spacing: Spacing) {
  proved require screen_the_shallower(screens, @omitted)
  claim identical(self, Chart { ..old self, holders: @holders })
  claim screen_the_shallower(screens, @omitted)
  claim every at, omission in @omitted {
    screens[at] == (old screens)[at] or (screens[at] is none and @holders.has(omission.sounding))
  }

  claim every sounding, _ in old @holders { @holders.has(sounding) }
  claim every sounding, holder in @holders {
    (old @holders).get(sounding) == holder
      or (spacing.covers(holder, sounding) and is_a_find(holder, screens, @omitted))
  }

  finds = finds_of(screens, @omitted)
  thinned = thin(finds, spacing)
  @record_holders(thinned.omitted)
  clear_all_but(thinned.selected, edit screens, @omitted)
}

spec fn is_a_find(sounding: Sounding, screens: Screens, omitted: [Omission]) -> Bool {
  any at, omission in omitted {
    omission.sounding == sounding and screens.get(at) is some(some(_))
  }
}

fn finds_of(screens: Screens, omitted: [Omission]) -> List<Sounding> {
  proved require screens.size == omitted.size
  claim every sounding: Sounding {
    result.has(sounding) == is_a_find(sounding, screens, omitted)
  }

  var finds = List<Sounding>()
  for at, omission in omitted {
    if screens[at] is not none { finds.push(omission.sounding) }
  }

  finds
}

// This is `select`, with the claims that a lean search needs of it.
fn thin(finds: [Sounding], spacing: Spacing) -> Selection {
  claim is_justified(result.omitted, result.selected, spacing)
  claim every chosen in result.selected { finds.has(chosen) }
  claim every find in finds {
    result.selected.has(find) or any omission in result.omitted { omission.sounding == find }
  }

  // Whatever holds back a find would hold back a deeper one at its position too.
  claim every chosen in result.selected {
    every find in finds {
      if find.position == chosen.position and find.depth < chosen.depth {
        result.selected.has(find)
      }
    }
  }

  select(finds, spacing)
}

fn Chart.record_holders(edit self, finds: [Omission]) {
  claim identical(self, Chart { ..old self, holders: @holders })
  claim every sounding, _ in old @holders { @holders.has(sounding) }
  claim every find in finds { @holders.has(find.sounding) }
  claim every sounding, holder in @holders {
    (old @holders).get(sounding) == holder or finds.has(Omission { sounding, cover: holder })
  }

  for Omission { sounding, cover } in finds { @holders[sounding] = cover }
}

fn clear_all_but(chosen: [Sounding], edit screens: Screens, omitted: [Omission]) {
  proved require screens.size == omitted.size
  claim screens.size == omitted.size and every at, omission in omitted {
    if chosen.has(omission.sounding) {
      screens[at] == (old screens)[at]
    } else {
      screens[at] is none
    }
  }

  staying = Set.of(chosen)
  for at, omission in omitted {
    if screens[at] is not none and not staying.has(omission.sounding) { screens[at] = none }
  }
}
