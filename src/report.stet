// Prints the results as one CSV table.
import io
import ./chart { Chart }
import ./crowding { Conflict }
import ./layout { conflict_line, hazard_line, kept_line, omitted_line, selected_line, table_of }
import ./rounding { Step, printed_depth }
import ./screen { Hazard }
import ./selection { Omission }
import ./sounding { Coordinate, Depth, Sounding }
import ./spacing { Distance, Spacing }

type Kind = selected | hazard | kept | conflict | omitted

data Row {
  kind: Kind,
  line: Size,
  x: Coordinate,
  y: Coordinate,
  depth: Depth,
  printed: Int? = none,
  near: Size? = none,
  spacing: Distance? = none,
  reason: Text = "",
}

const header = "kind,line,x,y,depth,printed,near,spacing,reason\n"

// A cell has only numbers and fixed words, so it never needs quotes.
fn Row.text(self) -> Text {
  (printed, near, spacing) = (cell(@printed), cell(@near), cell(@spacing))
  "{@kind.name},{@line},{@x},{@y},{@depth},{printed},{near},{spacing},{@reason}\n"
}

fn cell(number: Int?) -> Text {
  if number is some(n) { "{n}" } else { "" }
}

fn Row.new(kind: Kind, sounding: Sounding) -> Row {
  claim result.x == sounding.position.x and result.y == sounding.position.y
  claim result.line == sounding.line and result.depth == sounding.depth

  Sounding { line, position, depth } = sounding
  Row { kind, line, x: position.x, y: position.y, depth }
}

fn printed_row(kind: Kind, sounding: Sounding, step: Step) -> Row {
  claim result.printed is some(printed) and printed <= sounding.depth

  Row { ..Row(kind, sounding), printed: printed_depth(sounding.depth, step) }
}

fn selected_row(sounding: Sounding, step: Step) -> Text {
  claim result == selected_line(sounding, step)

  printed_row(:selected, sounding, step).text()
}

fn hazard_row(hazard: Hazard, step: Step, held_back: Int) -> Text {
  claim result == hazard_line(hazard, step, held_back)

  var reason = match hazard.screen {
    :corners(triangle) => {
      [a, b, c] = triangle.corners
      "shallower than the corners at lines {a.line} {b.line} {c.line}"
    }
    :outline(edge) => {
      (a, b) = edge.ends_from_shallowest()
      "shallower than the outline at lines {a.line} {b.line}"
    }
    :off(corner) => "shallower than the outline at line {corner.line}"
  }

  if held_back > 0 { reason += "; holds back {held_back}" }
  Row { ..printed_row(:hazard, hazard.sounding, step), reason }.text()
}

fn kept_row(sounding: Sounding, step: Step, is_requested: Bool) -> Text {
  claim result == kept_line(sounding, step, is_requested)

  reason = if is_requested {
    "kept on request"
  } else {
    "shallower than a kept sounding at its position"
  }

  Row { ..printed_row(:kept, sounding, step), reason }.text()
}

fn conflict_row(conflict: Conflict, spacing: Spacing) -> Text {
  claim result == conflict_line(conflict, spacing)

  Conflict { added, other } = conflict
  Row {
    ..Row(:conflict, added),
    near: other.line,
    spacing: spacing.at(min(added.depth, other.depth)),
    reason: "crowds line {other.line} at depth {other.depth}",
  }.text()
}

fn omitted_row(omission: Omission, spacing: Spacing, chart: Chart) -> Text {
  claim result == omitted_line(omission, spacing, chart)

  Omission { sounding, cover } = omission
  var reason = "covered by line {cover.line} at depth {cover.depth}"
  if chart.holders.get(sounding) is some(holder) { reason += "; held back by line {holder.line}" }
  if chart.mesh.triangles_at(sounding.position).is_empty() { reason += "; outside the triangles" }
  Row {
    ..Row(:omitted, sounding),
    near: cover.line,
    spacing: spacing.at(cover.depth),
    reason,
  }.text()
}

pub fn print_table(chart: Chart, conflicts: [Conflict], spacing: Spacing, step: Step) {
  claim if succeeds { io.printed() == table_of(chart, conflicts, spacing, step) }

  io.with_stdout(add => add(header))
  print_selected(chart.selected, step)
  print_hazards(chart, step)
  print_kept(chart, step)
  print_conflicts(conflicts, spacing)
  print_omitted(chart, spacing)
}

fn print_selected(selected: [Sounding], step: Step) {
  claim if succeeds {
    io.printed() == selected.flat_map(each => selected_line(each, step))
  }

  io.with_stdout(add => for sounding in selected { add(selected_row(sounding, step)) })
}

fn print_hazards(chart: Chart, step: Step) {
  claim if succeeds {
    io.printed()
      == chart.hazards.flat_map(each => hazard_line(each, step, chart.holds_back(each.sounding)))
  }

  counts = chart.held_back_counts()
  io.with_stdout(
    add => for hazard in chart.hazards {
      add(hazard_row(hazard, step, counts.get(hazard.sounding) else 0))
    }
  )
}

fn print_kept(chart: Chart, step: Step) {
  claim if succeeds {
    io.printed()
      == chart.kept.flat_map(each => kept_line(each, step, chart.requested.has(each.line)))
  }

  requested = Set.of(chart.requested)
  io.with_stdout(
    add => for each in chart.kept { add(kept_row(each, step, requested.has(each.line))) }
  )
}

fn print_conflicts(conflicts: [Conflict], spacing: Spacing) {
  claim if succeeds {
    io.printed() == conflicts.flat_map(each => conflict_line(each, spacing))
  }

  io.with_stdout(add => for conflict in conflicts { add(conflict_row(conflict, spacing)) })
}

fn print_omitted(chart: Chart, spacing: Spacing) {
  claim if succeeds {
    io.printed() == chart.omitted.flat_map(each => omitted_line(each, spacing, chart))
  }

  io.with_stdout(
    add => for omission in chart.omitted { add(omitted_row(omission, spacing, chart)) }
  )
}

pub fn summary(chart: Chart, conflicts: [Conflict]) -> LogLine {
  (selected, restored, omitted) = (chart.selected.size, chart.hazards.size, chart.omitted.size)
  kept: LogLine = if chart.requested.is_empty() { "" } else { ", kept {chart.kept.size}" }
  counts: LogLine =
    "selected {selected}, hazards {restored}{kept}, conflicts {conflicts.size}, omitted {omitted}"
  if chart.style is :full { return counts }
  "{counts}, held back {chart.omitted.count(each => chart.holders.has(each.sounding))}"
}
