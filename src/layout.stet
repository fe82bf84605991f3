// For claims: the table that a chart has to be printed as, byte for byte.
import ./chart { Chart }
import ./crowding { Conflict }
import ./outline { OuterEdge }
import ./rounding { Step }
import ./screen { Hazard }
import ./selection { Omission }
import ./sounding { Sounding }
import ./spacing { Spacing }
import ./triangle { is_outside }

pub spec fn table_of(chart: Chart, conflicts: [Conflict], spacing: Spacing, step: Step) -> [u8] {
  "kind,line,x,y,depth,printed,near,spacing,reason\n".bytes
    + chart.selected.flat_map(sounding => selected_line(sounding, step))
    + chart.hazards.flat_map(hazard => hazard_line(hazard, step, chart.holds_back(hazard.sounding)))
    + chart.kept.flat_map(each => kept_line(each, step, chart.requested.has(each.line)))
    + conflicts.flat_map(conflict => conflict_line(conflict, spacing))
    + chart.omitted.flat_map(omission => omitted_line(omission, spacing, chart))
}

spec fn measured(sounding: Sounding) -> Text {
  "{sounding.line},{sounding.position.x},{sounding.position.y},{sounding.depth}"
}

spec fn order(sounding: Sounding) -> (Int, Int, Int, Int) {
  (sounding.depth, sounding.position.x, sounding.position.y, sounding.line)
}

spec fn rounded(sounding: Sounding, step: Step) -> Int {
  sounding.depth - sounding.depth.floor_mod(step)
}

pub spec fn selected_line(sounding: Sounding, step: Step) -> [u8] {
  opaque

  "selected,{measured(sounding)},{rounded(sounding, step)},,,\n"
}

pub spec fn hazard_line(hazard: Hazard, step: Step, held_back: Int) -> [u8] {
  opaque

  reason = match hazard.screen {
    :corners(triangle) => {
      [a, b, c] = triangle.corners
      "shallower than the corners at lines {a.line} {b.line} {c.line}"
    }
    :outline(OuterEdge { start, end }) => {
      (a, b) = if order(start) < order(end) { (start, end) } else { (end, start) }
      "shallower than the outline at lines {a.line} {b.line}"
    }
    :off(corner) => "shallower than the outline at line {corner.line}"
  }

  remark = if held_back > 0 { "; holds back {held_back}" } else { "" }
  "hazard,{measured(hazard.sounding)},{rounded(hazard.sounding, step)},,,{reason}{remark}\n"
}

pub spec fn kept_line(sounding: Sounding, step: Step, is_requested: Bool) -> [u8] {
  opaque

  reason = if is_requested {
    "kept on request"
  } else {
    "shallower than a kept sounding at its position"
  }

  "kept,{measured(sounding)},{rounded(sounding, step)},,,{reason}\n"
}

pub spec fn conflict_line(conflict: Conflict, spacing: Spacing) -> [u8] {
  opaque

  Conflict { added, other } = conflict
  reach = spacing.at(min(added.depth, other.depth))
  reason = "crowds line {other.line} at depth {other.depth}"
  "conflict,{measured(added)},,{other.line},{reach},{reason}\n"
}

pub spec fn omitted_line(omission: Omission, spacing: Spacing, chart: Chart) -> [u8] {
  opaque

  Omission { sounding, cover } = omission
  held = if chart.holders.get(sounding) is some(holder) {
    "; held back by line {holder.line}"
  } else {
    ""
  }

  printed = chart.mesh.vertices()
  remark = if is_outside(sounding.position, printed) { "; outside the triangles" } else { "" }
  reason = "covered by line {cover.line} at depth {cover.depth}{held}{remark}"
  "omitted,{measured(sounding)},,{cover.line},{spacing.at(cover.depth)},{reason}\n"
}
