// A triangle of soundings.
import ./geometry { circle_side_of, side_of }
import ./sounding { Sounding }

// The corners go counterclockwise.
pub data Triangle { corners: [Sounding; 3] }

// Whether `sounding` keeps this triangle out of a Delaunay triangulation, by being in its circle.
//
// Soundings on one circle, as on a regular grid, can be joined in several ways. The way that cuts
// the shallowest one off leaves every point with the deepest corners it could have, so it shows
// each hazard that another way would.
pub fn Triangle.is_broken_by(self, sounding: Sounding) -> Bool {
  [a, b, c] = @corners
  match circle_side_of(a.position, b.position, c.position, sounding.position) {
    :inside => true
    :outside => false
    :on => {
      [shallowest, start, end] = @from_shallowest().corners
      shallowest.rank() < sounding.rank()
        and side_of(start.position, end.position, sounding.position) is :left
    }
  }
}

// The same triangle, with its shallowest corner first.
pub fn Triangle.from_shallowest(self) -> Triangle {
  [a, b, c] = @corners
  if a.rank() < b.rank() and a.rank() < c.rank() { return self }
  Triangle { corners: if b.rank() < c.rank() { [b, c, a] } else { [c, a, b] } }
}

// Whether the corners would make a reader think that the water at `sounding` is deeper than it is.
pub fn Triangle.hides(self, sounding: Sounding) -> Bool {
  claim result
    == (sounding.depth < min(@corners[0].depth, min(@corners[1].depth, @corners[2].depth)))

  @corners.all(corner => sounding.depth < corner.depth)
}
