// A slow and obvious version of the program, for small numbers. It calls none of the program's
// code.
import ./sounding { Sounding }

fn order(sounding: Sounding) -> (Int, Int, Int, Int) {
  (sounding.depth, sounding.position.x, sounding.position.y, sounding.line)
}

// This is positive if the three go counterclockwise.
fn area(a: Sounding, b: Sounding, c: Sounding) -> Int {
  (p, q, r) = (a.position, b.position, c.position)
  p.x * (q.y - r.y) + q.x * (r.y - p.y) + r.x * (p.y - q.y)
}

fn bowl_height(sounding: Sounding) -> Int {
  sounding.position.x.pow(2) + sounding.position.y.pow(2)
}

// With every sounding lifted onto a bowl, Delaunay triangles are those with none below their plane.
// To break ties, each is lifted a little more, and by far more than any deeper one.
fn is_below(corners: [Sounding; 3], other: Sounding, breaks_ties: Bool) -> Bool {
  [a, b, c] = corners
  weights = [
    (a, area(other, b, c)),
    (b, area(a, other, c)),
    (c, area(a, b, other)),
    (other, -area(a, b, c)),
  ]
  gap = weights.sum(((sounding, weight)) => bowl_height(sounding) * weight)
  if gap != 0 or not breaks_ties { return gap > 0 }
  weights.sorted_by(((sounding, _)) => order(sounding))[0].1 > 0
}

// Each triangle goes counterclockwise from its shallowest corner. Unless ties are broken, these are
// the triangles of every Delaunay triangulation.
pub fn triangles(soundings: [Sounding], breaks_ties: Bool = true) -> List<[Sounding; 3]> {
  corners =
    soundings.filter(a => not soundings.any(b => b.position == a.position and order(b) < order(a)))
  var found = List<[Sounding; 3]>()
  for a in corners {
    deeper = corners.filter(other => order(a) < order(other))
    for b in deeper {
      for c in deeper {
        if area(a, b, c) <= 0 { continue }
        if corners.all(
          other => [a, b, c].has(other) or not is_below([a, b, c], other, breaks_ties)
        ) {
          found.push([a, b, c])
        }
      }
    }
  }

  found
}

pub fn holds(corners: [Sounding; 3], sounding: Sounding) -> Bool {
  [a, b, c] = corners
  area(a, b, sounding) >= 0 and area(b, c, sounding) >= 0 and area(c, a, sounding) >= 0
}
