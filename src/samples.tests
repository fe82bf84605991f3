// Soundings for the tests of every module.
import ./sounding { Coordinate, Depth, Position, Sounding }
import ./spacing { Band, Spacing }

// The ranges are small, so that ties, repeated positions, lines and circles are common.
pub type SmallCoordinate = Int where -8 <= it <= 8
pub type SmallDepth = Int where -3 <= it <= 9
pub type SmallDistance = Int where 1 <= it <= 7

pub data Sample { x: SmallCoordinate, y: SmallCoordinate, depth: SmallDepth }
pub data SampleSpacing { base: SmallDistance, bands: List<(SmallDepth, SmallDistance)> }

pub fn SampleSpacing.spacing(self) -> Spacing {
  Spacing { base: @base, bands: @bands.map(((from, distance)) => Band { from, distance }) }
}

pub fn sounding_at(x: Coordinate, y: Coordinate, depth: Depth, line: Size = 1) -> Sounding {
  Sounding { line, position: Position { x, y }, depth }
}

pub fn survey_of(samples: [Sample]) -> List<Sounding> {
  List.filled_by(
    samples.size,
    i => sounding_at(samples[i].x, samples[i].y, samples[i].depth, i + 1),
  )
}
