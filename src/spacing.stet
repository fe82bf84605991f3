// How much room a sounding needs on the chart, by its depth.
import ./sounding { Depth, Sounding, max_number }

pub type Distance = Int where 1 <= it <= max_number

// The spacing from this depth down to the next band.
pub data Band { from: Depth, distance: Distance }

pub Band is Shown {
  fn text(self) -> Text { "{@from}:{@distance}" }
}

pub Band is FromText {
  misfit = "must be DEPTH:DISTANCE, as whole numbers of at most 18 digits, with a distance above 0"

  fn read(text: Str) -> Band? {
    (from, some(distance)) = text.cut(':') else return none
    Band { from: try Depth.of(try from.to_int()), distance: try Distance.of(try distance.to_int()) }
  }
}

// `base` applies above all the bands, which are shallowest first.
pub data Spacing { base: Distance, bands: List<Band> = [] }
  where every i in 1..bands.size { bands[i - 1].from < bands[i].from }

pub fn Spacing.at(self, depth: Depth) -> Distance {
  claim if @bands.all(band => band.from > depth) { result == @base }
  claim if @bands.any(band => band.from <= depth) {
    any band in @bands {
      band.from <= depth
        and result == band.distance
        and every other in @bands { not band.from < other.from <= depth }
    }
  }

  reached = @bands.partition_point(band => band.from <= depth)
  if reached == 0 { @base } else { @bands[reached - 1].distance }
}

// Whether `cover` can stand for `sounding`: it's at least as shallow, and within its own spacing.
pub fn Spacing.covers(self, cover: Sounding, sounding: Sounding) -> Bool {
  spec dx = cover.position.x - sounding.position.x
  spec dy = cover.position.y - sounding.position.y
  claim result
    == (cover.depth <= sounding.depth and dx * dx + dy * dy <= @at(cover.depth) * @at(cover.depth))

  reach = i128(@at(cover.depth))
  cover.depth <= sounding.depth
    and cover.position.squared_distance(sounding.position) <= reach * reach
}
