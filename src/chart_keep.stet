// Keeps the soundings that are asked for, and then prints whatever those would hide.
part of chart

// Keeps each omitted sounding whose line was requested. Returns whether there were any.
fn Chart.keep_requested(edit self) -> Bool {
  claim @has_only_kept(old self)
  claim every omission in @omitted { not @requested.has(omission.sounding.line) }
  claim every sounding in @kept { (old @kept).has(sounding) or @requested.has(sounding.line) }
  claim result == any omission in old @omitted { @requested.has(omission.sounding.line) }
  claim result or identical(self, old self)

  lines = Set.of(@requested)
  @keep_where(sounding => lines.has(sounding.line))
}

// Kept soundings make new triangles too, and a deep one can hide what was shown before.
fn Chart.restore_hidden_by_kept(edit self, spacing: Spacing) {
  proved require @is_ready_to_search(spacing), @keeps_only_for_requests()
  claim @is_ready_to_search(spacing) and @keeps_only_for_requests()
  claim @builds_on(old self) and @requested == old @requested
  claim every sounding: Sounding { @mentions(sounding) == (old self).mentions(sounding) }
  claim @mesh == Mesh(@printed()) and hides_none(@mesh, @omitted, @style.step())
  claim @omits_none_shallower(@printed())

  loop {
    invariant @is_ready_to_search(spacing) and @keeps_only_for_requests()

    @mesh = Mesh(@printed())
    if not (@restore_hidden(spacing) or @keep_shallower()) { return }
  }
}

spec fn Chart.is_ready_to_search(self, spacing: Spacing) -> Bool {
  @has_real_hazards()
    and @has_real_holders(spacing)
    and @omits_none_shallower(@selected_or_restored())
    and are_shallowest_first(@omitted)
}

// Keeps each omitted sounding that's shallower than a kept one at its position, even though no
// triangle hides it. Returns whether there were any.
fn Chart.keep_shallower(edit self) -> Bool {
  claim @has_only_kept(old self)
  claim if (old self).keeps_only_for_requests() { @keeps_only_for_requests() }
  claim result or identical(self, old self)
  claim result or @omits_none_shallower(@kept)

  deepest = deepest_depths(@kept)
  @keep_where(sounding => deepest.get(sounding.position) is some(depth) and sounding.depth < depth)
}

fn deepest_depths(soundings: [Sounding]) -> Map<Position, Int> {
  claim every each in soundings {
    result.get(each.position) is some(depth) and each.depth <= depth
  }

  claim every position, depth in result {
    any each in soundings { each.position == position and each.depth == depth }
  }

  var deepest = Map<Position, Int>()
  for Sounding { position, depth, .. } in soundings {
    deepest[position] = max(depth, deepest.get(position) else depth)
  }

  deepest
}

// All that has changed since `earlier` is that some omitted soundings have been kept.
spec fn Chart.has_only_kept(self, earlier: Chart) -> Bool {
  identical(self, Chart { ..earlier, kept: @kept, omitted: @omitted })
    and (every sounding in earlier.kept { @kept.has(sounding) })
    and (every omission in @omitted { earlier.omitted.has(omission) })
    and (every sounding: Sounding { @mentions(sounding) == earlier.mentions(sounding) })
    and if are_shallowest_first(earlier.omitted) { are_shallowest_first(@omitted) }
}

fn Chart.keep_where(edit self, is_wanted: fn(Sounding) -> Bool) -> Bool {
  claim @has_only_kept(old self)
  claim every omission in @omitted { not is_wanted(omission.sounding) }
  claim every sounding in @kept { (old @kept).has(sounding) or is_wanted(sounding) }
  claim result == any omission in old @omitted { is_wanted(omission.sounding) }
  claim result or identical(self, old self)

  wanted = @omitted.filter(each => is_wanted(each.sounding)).map(each => each.sounding)
  if wanted.is_empty() { return false }
  spec before = @omitted
  @omitted.retain(each => not is_wanted(each.sounding))
  prove every sounding: Sounding {
    wanted.count_of(sounding) + @omitted.count(each => each.sounding == sounding)
      == before.count(each => each.sounding == sounding)
  } by {
    cases is_wanted(sounding)
  }

  @kept = (@kept + wanted).sorted_by(sounding => sounding.rank())
  true
}
