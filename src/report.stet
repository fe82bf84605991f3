// Lays the results out as one CSV table.
import csv
import ./chart { Chart, Hazard }
import ./crowding { Conflict }
import ./mesh { Mesh }
import ./rounding { Step, printed_depth }
import ./selection { Omission }
import ./sounding { Coordinate, Depth, Sounding }
import ./spacing { Distance, Spacing }

type Kind = selected | hazard | conflict | omitted

data Row {
  kind: Kind,
  line: Size,
  x: Coordinate,
  y: Coordinate,
  depth: Depth,
  printed: Int? = none,
  near: Size? = none,
  spacing: Distance? = none,
  reason: Text = "",
}

Row is csv.Csv

fn Row.new(kind: Kind, sounding: Sounding) -> Row {
  claim result.x == sounding.position.x and result.y == sounding.position.y
  claim result.line == sounding.line and result.depth == sounding.depth

  Sounding { line, position, depth } = sounding
  Row { kind, line, x: position.x, y: position.y, depth }
}

fn printed_row(kind: Kind, sounding: Sounding, step: Step) -> Row {
  claim result.printed is some(printed) and printed <= sounding.depth

  Row { ..Row(kind, sounding), printed: printed_depth(sounding.depth, step) }
}

fn hazard_row(hazard: Hazard, step: Step) -> Row {
  [a, b, c] = hazard.triangle.corners
  Row {
    ..printed_row(:hazard, hazard.sounding, step),
    reason: "shallower than the corners at lines {a.line} {b.line} {c.line}",
  }
}

fn conflict_row(conflict: Conflict, spacing: Spacing) -> Row {
  Conflict { hazard, other } = conflict
  Row {
    ..Row(:conflict, hazard),
    near: other.line,
    spacing: spacing.at(min(hazard.depth, other.depth)),
    reason: "crowds line {other.line} at depth {other.depth}",
  }
}

fn omitted_row(omission: Omission, spacing: Spacing, mesh: Mesh) -> Row {
  Omission { sounding, cover } = omission
  var reason = "covered by line {cover.line} at depth {cover.depth}"
  if mesh.triangles_at(sounding.position).is_empty() { reason += "; outside the triangles" }
  Row { ..Row(:omitted, sounding), near: cover.line, spacing: spacing.at(cover.depth), reason }
}

// Passes the table to `add`, a row at a time.
pub fn write<E>(
  chart: Chart,
  conflicts: [Conflict],
  spacing: Spacing,
  step: Step,
  add: fn([u8]) fails E,
) {
  var writer = csv.Writer.for_programs(',', line_ending: :lf)
  writer.write_header<Row>()
  add(writer.take_text())
  for sounding in chart.selected {
    add(encode(edit writer, printed_row(:selected, sounding, step)))
  }

  for hazard in chart.hazards { add(encode(edit writer, hazard_row(hazard, step))) }
  for conflict in conflicts { add(encode(edit writer, conflict_row(conflict, spacing))) }
  for omission in chart.omitted {
    add(encode(edit writer, omitted_row(omission, spacing, chart.mesh)))
  }
}

fn encode(edit writer: csv.Writer, row: Row) -> Text {
  writer.write_record(row) catch _ { panic("each of a Row's fields fits in a cell") }
  writer.take_text()
}

pub fn summary(chart: Chart, conflicts: [Conflict]) -> LogLine {
  (selected, restored, omitted) = (chart.selected.size, chart.hazards.size, chart.omitted.size)
  "selected {selected}, hazards {restored}, conflicts {conflicts.size}, omitted {omitted}"
}
