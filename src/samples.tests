// Soundings for the tests of every module.
import random
import ./sounding { Coordinate, Depth, Position, Sounding }
import ./spacing { Band, Spacing }
import ./survey { Survey }

// The ranges are small, so that ties, repeated positions, lines and circles are common.
pub type SmallCoordinate = Int where -8 <= it <= 8
pub type SmallDepth = Int where -3 <= it <= 9
pub type SmallDistance = Int where 1 <= it <= 7

pub data Sample { x: SmallCoordinate, y: SmallCoordinate, depth: SmallDepth }
pub data SampleSpacing { base: SmallDistance, bands: List<(SmallDepth, SmallDistance)> }

pub fn SampleSpacing.spacing(self) -> Spacing {
  var bands = @bands.map(((from, distance)) => Band { from, distance }).sorted_by(band => band.from)
  bands.dedup_by(band => band.from)
  Spacing { base: @base, bands }
}

pub fn sounding_at(x: Coordinate, y: Coordinate, depth: Depth, line: Size = 1) -> Sounding {
  Sounding { line, position: Position { x, y }, depth }
}

pub fn survey_of(samples: [Sample]) -> List<Sounding> {
  List.filled_by(
    samples.size,
    i => sounding_at(samples[i].x, samples[i].y, samples[i].depth, i + 1),
  )
}

pub fn text_of(survey: [Sounding]) -> Text {
  survey.map(each => "{each.position.x},{each.position.y},{each.depth}\n").join("")
}

// Three deep soundings make a triangle. The peak on line 1 is below its bottom edge, and with a
// spacing of 10 it covers the middle of that edge.
pub const reef = "0,-8,12\n-20,0,50\n20,0,63\n0,90,70\n"

// A shoal in the reef's triangle, whose top is on line 6.
pub const reef_with_shoal = reef + "3,1,25\n0,1,20\n-3,1,30\n"

// The peak on line 4 is inside a deep triangle, and covers some water beyond its bottom edge.
pub const rim = "0,0,50\n40,0,60\n20,60,70\n20,6,10\n"

// In each of these, the peak on line 1 is a corner of the only triangle.
pub const cove = "0,0,10\n-20,30,50\n20,30,60\n"
pub const headland = "0,0,10\n40,0,40\n20,35,50\n"

pub fn parse(text: Str) -> List<Sounding> {
  var survey = Survey()
  for line in text.lines() { survey.add_line(line) }
  survey.soundings
}

// Deep water, crossed by narrow ridges. Hazards are common here, and rare among samples.
pub fn shoals(seed: Int) -> (List<Sounding>, Spacing) {
  var rng = random.new(seed), survey = List<Sounding>()
  for line in 1..=60 {
    survey.push(sounding_at(rng.below(30), rng.below(30), rng.between(40, 45), line))
  }

  for _ in 0..5 {
    (x, y, top) = (rng.below(30), rng.below(30), rng.between(-5, 20))
    (dx, dy) = (rng.between(-1, 1), rng.between(-1, 1))
    for along in -12..=12 {
      depth = top + along.abs() + rng.below(3)
      survey.push(sounding_at(x + along * dx, y + along * dy, depth, survey.size + 1))
    }
  }

  band = Band { from: 30, distance: rng.between(4, 9) }
  (survey, Spacing { base: rng.between(5, 9), bands: [band] })
}

// These lines of `shoals` are mostly deep water, which hides the ridges once it's kept.
pub const deep_lines = List<Int>.filled_by(12, i => 80 - 7 * i)

// A rough track in any direction. Its first 16 soundings are on one line, and the rest are close
// by.
pub fn straight_track(seed: Int) -> (List<Sounding>, Spacing) {
  var rng = random.new(seed), survey = List<Sounding>()
  (dx, dy) = [(1, 0), (0, 1), (1, 1), (1, -1), (2, 1), (-1, 2)][rng.below(6)]
  for line in 1..=22 {
    along = rng.between(-10, 10)
    (aside, top) = if line <= 16 { (0, 0) } else { (rng.between(-1, 1), 15) }
    (x, y) = (along * dx - aside * dy, along * dy + aside * dx)
    survey.push(sounding_at(x, y, rng.between(top, 40), line))
  }

  (survey, Spacing { base: rng.between(6, 20) })
}
