// A slow and obvious version of the program, for small numbers. It calls none of the program's
// code. A chart is lean if there's a `lean_step`, which its depths are rounded to.
import ./sounding { Sounding }
import ./spacing { Spacing }

fn order(sounding: Sounding) -> (Int, Int, Int, Int) {
  (sounding.depth, sounding.position.x, sounding.position.y, sounding.line)
}

// This is positive if the three go counterclockwise.
pub fn area(a: Sounding, b: Sounding, c: Sounding) -> Int {
  (p, q, r) = (a.position, b.position, c.position)
  p.x * (q.y - r.y) + q.x * (r.y - p.y) + r.x * (p.y - q.y)
}

fn bowl_height(sounding: Sounding) -> Int {
  sounding.position.x.pow(2) + sounding.position.y.pow(2)
}

// With every sounding lifted onto a bowl, Delaunay triangles are those with none below their plane.
// To break ties, each is lifted a little more, and by far more than any deeper one.
fn is_below(corners: [Sounding; 3], other: Sounding, breaks_ties: Bool) -> Bool {
  [a, b, c] = corners
  weights = [
    (a, area(other, b, c)),
    (b, area(a, other, c)),
    (c, area(a, b, other)),
    (other, -area(a, b, c)),
  ]
  gap = weights.sum(((sounding, weight)) => bowl_height(sounding) * weight)
  if gap != 0 or not breaks_ties { return gap > 0 }
  weights.sorted_by(((sounding, _)) => order(sounding))[0].1 > 0
}

pub fn is_delaunay(corners: [Sounding; 3], others: [Sounding], breaks_ties: Bool = true) -> Bool {
  [a, b, c] = corners
  area(a, b, c) > 0
    and others.all(other => corners.has(other) or not is_below(corners, other, breaks_ties))
}

// The shallowest sounding at each position.
fn shallowest_of(soundings: [Sounding]) -> List<Sounding> {
  soundings.filter(a => not soundings.any(b => b.position == a.position and order(b) < order(a)))
}

// Each triangle goes counterclockwise from its shallowest corner. Unless ties are broken, these are
// the triangles of every Delaunay triangulation.
pub fn triangles(soundings: [Sounding], breaks_ties: Bool = true) -> List<[Sounding; 3]> {
  corners = shallowest_of(soundings)
  var found = List<[Sounding; 3]>()
  for a in corners {
    deeper = corners.filter(other => order(a) < order(other))
    for b in deeper {
      for c in deeper {
        if is_delaunay([a, b, c], corners, breaks_ties) { found.push([a, b, c]) }
      }
    }
  }

  found
}

pub fn holds(corners: [Sounding; 3], sounding: Sounding) -> Bool {
  [a, b, c] = corners
  area(a, b, sounding) >= 0 and area(b, c, sounding) >= 0 and area(c, a, sounding) >= 0
}

fn looks_deeper(corner: Sounding, sounding: Sounding, lean_step: Int?) -> Bool {
  sounding.depth < if lean_step is some(step) { rounded(corner, step) } else { corner.depth }
}

pub fn is_hidden(sounding: Sounding, joined: [[Sounding; 3]], lean_step: Int?) -> Bool {
  joined.any(
    corners => holds(corners, sounding)
      and corners.all(corner => looks_deeper(corner, sounding, lean_step))
  )
}

pub fn squared_gap(a: Sounding, b: Sounding) -> Int {
  (a.position.x - b.position.x).pow(2) + (a.position.y - b.position.y).pow(2)
}

fn sides(corners: [Sounding; 3]) -> List<(Sounding, Sounding)> {
  List.filled_by(3, i => (corners[i], corners[(i + 1) % 3]))
}

// The edges that belong to just one triangle, which is on their left.
pub fn outline(joined: [[Sounding; 3]]) -> List<(Sounding, Sounding)> {
  edges = joined.flat_map(corners => sides(corners))
  edges.filter(((a, b)) => not edges.has((b, a)))
}

// If the soundings are all on one line, these are each two neighbors, both ways round.
pub fn track(soundings: [Sounding]) -> List<(Sounding, Sounding)> {
  stops = shallowest_of(soundings)
  stops
    .flat_map(a => stops.filter(b => b != a).map(b => (a, b)))
    .filter(((a, b)) => stops.all(each => area(a, b, each) == 0 and not is_beside(each, (a, b))))
}

// The perpendicular lands between the ends if the angles at both are acute.
pub fn is_beside(sounding: Sounding, edge: (Sounding, Sounding)) -> Bool {
  (a, b) = edge
  (squared_gap(sounding, a) - squared_gap(sounding, b)).abs() < squared_gap(a, b)
}

pub fn faces(sounding: Sounding, edge: (Sounding, Sounding)) -> Bool {
  area(edge.0, edge.1, sounding) < 0 and is_beside(sounding, edge)
}

// A track's edge is faced from anywhere beside it, and is returned just one way round.
pub fn faced_edges(
  sounding: Sounding,
  edges: [(Sounding, Sounding)],
) -> List<(Sounding, Sounding)> {
  edges.filter(((a, b)) => if edges.has((b, a)) {
    order(a) < order(b) and is_beside(sounding, (a, b))
  } else {
    faces(sounding, (a, b))
  })
}

// The outline's edges that `sounding` faces, and is shallower than both ends of.
pub fn hiding_edges(
  sounding: Sounding,
  edges: [(Sounding, Sounding)],
  lean_step: Int?,
) -> List<(Sounding, Sounding)> {
  faced_edges(sounding, edges)
    .filter(((a, b)) => [a, b].all(end => looks_deeper(end, sounding, lean_step)))
}

// The shallowest sounding at the nearest printed position, unless `sounding` is at that position,
// is in a triangle or faces an edge.
pub fn corner_off(
  sounding: Sounding,
  printed: [Sounding],
  joined: [[Sounding; 3]],
  edges: [(Sounding, Sounding)],
) -> Sounding? {
  if joined.any(corners => holds(corners, sounding)) { return none }
  if not faced_edges(sounding, edges).is_empty() { return none }
  nearest = try printed.min_by(each => (squared_gap(each, sounding), order(each)))
  if nearest.position == sounding.position { none } else { nearest }
}

fn reach(a: Sounding, b: Sounding, spacing: Spacing) -> Int {
  reached = spacing.bands.filter(band => band.from <= min(a.depth, b.depth))
  reached.max_by(band => band.from)?.distance else spacing.base
}

pub fn is_crowded(a: Sounding, b: Sounding, spacing: Spacing) -> Bool {
  squared_gap(a, b) <= reach(a, b, spacing).pow(2)
}

pub fn selected(survey: [Sounding], spacing: Spacing) -> List<Sounding> {
  var chosen = List<Sounding>(), left = copy survey
  while left.min_by(sounding => order(sounding)) is some(shallowest) {
    chosen.push(shallowest)
    left = left.filter(other => not is_crowded(shallowest, other, spacing))
  }

  chosen
}

// What one search restored, and each find that it held back, with the hazard that did so.
pub data Search {
  printed: List<Sounding>,
  joined: List<[Sounding; 3]>,
  outline: List<(Sounding, Sounding)>,
  restored: List<Sounding> = [],
  held_back: List<(Sounding, Sounding)> = [],
}

// This stops short of a triangle's lines, since on an edge the program may name either triangle.
fn Search.reason_to_restore(self, sounding: Sounding, lean_step: Int?) -> Text? {
  if is_hidden(sounding, @joined, lean_step) { return "shallower than the corners" }
  if hiding_edges(sounding, @outline, lean_step) is [(a, b)] {
    ends = [a, b].sorted_by(end => order(end))
    return "shallower than the outline at lines {ends[0].line} {ends[1].line}"
  }

  corner = try corner_off(sounding, @printed, @joined, @outline)
  if not looks_deeper(corner, sounding, lean_step) { return none }
  "shallower than the outline at line {corner.line}"
}

fn search_of(survey: [Sounding], printed: [Sounding], spacing: Spacing, lean_step: Int?) -> Search {
  joined = triangles(printed)
  var search = Search { printed, joined, outline: outline(joined) + track(printed) }
  finds = survey.filter(
    each => not printed.has(each) and search.reason_to_restore(each, lean_step) is not none
  )
  is_lean = lean_step is not none
  for find in finds.sorted_by(each => order(each)) {
    close = search.restored.filter(hazard => is_lean and is_crowded(hazard, find, spacing))
    if close.sorted_by(hazard => squared_gap(hazard, find)).first() is some(holder) {
      search.held_back.push((find, holder))
    } else {
      search.restored.push(find)
    }
  }

  search
}

// The searches, until one finds nothing.
pub fn searches(
  survey: [Sounding],
  printed_at_first: [Sounding],
  spacing: Spacing,
  lean_step: Int?,
) -> List<Search> {
  var printed = copy printed_at_first, found = List<Search>()
  loop {
    search = search_of(survey, printed, spacing, lean_step)
    if search.restored.is_empty() { return found }
    printed.extend(search.restored)
    found.push(search)
  }
}

// The hazards that held `sounding` back, search by search.
pub fn holders(sounding: Sounding, all: [Search]) -> List<Sounding> {
  all.flat_map(search => search.held_back.filter(pair => pair.0 == sounding).map(pair => pair.1))
}

pub fn conflicts(
  selection: [Sounding],
  all_added: [Sounding],
  spacing: Spacing,
) -> List<(Sounding, Sounding)> {
  printed = selection + all_added
  edges = triangles(printed).flat_map(corners => sides(corners)) + track(printed)
  joins = edges.flat_map(((a, b)) => [(a.position, b.position), (b.position, a.position)])
  tops = shallowest_of(all_added)
  var found = List<(Sounding, Sounding)>()
  for added in all_added {
    for other in printed {
      if not is_crowded(added, other, spacing) { continue }
      is_adjacent = tops.has(added)
        and (other.position == added.position
          or (tops.has(other) and joins.has((added.position, other.position))))

      if selection.has(other) or (is_adjacent and order(added) < order(other)) {
        found.push((added, other))
      }
    }
  }

  found.sorted_by(((added, other)) => (order(added), order(other)))
}

fn cells(sounding: Sounding) -> Text {
  "{sounding.line},{sounding.position.x},{sounding.position.y},{sounding.depth}"
}

fn rounded(sounding: Sounding, step: Int) -> Int {
  var depth = Int(sounding.depth)
  while depth % step != 0 { depth -= 1 }
  depth
}

// The table's rows, below its header.
pub fn rows(
  survey: [Sounding],
  spacing: Spacing,
  step: Int,
  is_lean: Bool,
  keep: [Int],
) -> List<Text> {
  selection = selected(survey, spacing)
  lean_step = if is_lean { step } else { none }
  var all = searches(survey, selection, spacing, lean_step)
  anyway = selection + all.flat_map(search => search.restored)
  named = survey.filter(each => keep.has(each.line) and not anyway.has(each))
  if not named.is_empty() {
    all.append(searches(survey, anyway + named, spacing, lean_step))
  }

  hazards = all.flat_map(search => search.restored)
  kept = named + survey.filter(
    each => not (selection + hazards + named).has(each)
      and named.any(other => other.position == each.position and other.depth > each.depth)
  )
  printed = selection + hazards + kept
  omitted = survey.filter(each => not printed.has(each)).sorted_by(each => order(each))
  var found = selection.map(each => "selected,{cells(each)},{rounded(each, step)},,,")
  for search in all {
    for hazard in search.restored {
      var reason = search.reason_to_restore(hazard, lean_step) else panic("it was a find")
      named_by = omitted.count(each => holders(each, all).last() == hazard)
      if named_by > 0 { reason += "; holds back {named_by}" }
      found.push("hazard,{cells(hazard)},{rounded(hazard, step)},,,{reason}")
    }
  }

  for sounding in kept.sorted_by(each => order(each)) {
    reason = if named.has(sounding) {
      "kept on request"
    } else {
      "shallower than a kept sounding at its position"
    }

    found.push("kept,{cells(sounding)},{rounded(sounding, step)},,,{reason}")
  }

  for (added, other) in conflicts(selection, hazards + kept, spacing) {
    reason = "crowds line {other.line} at depth {other.depth}"
    found.push("conflict,{cells(added)},,{other.line},{reach(added, other, spacing)},{reason}")
  }

  joined = triangles(printed)
  for sounding in omitted {
    covers = selection.filter(
      each => order(each) < order(sounding) and is_crowded(each, sounding, spacing)
    )
    cover = covers.sorted_by(each => squared_gap(each, sounding))[0]
    var reason = "covered by line {cover.line} at depth {cover.depth}"
    if holders(sounding, all).last() is some(last) { reason += "; held back by line {last.line}" }
    if not joined.any(corners => holds(corners, sounding)) { reason += "; outside the triangles" }
    found.push("omitted,{cells(sounding)},,{cover.line},{reach(cover, sounding, spacing)},{reason}")
  }

  found
}
