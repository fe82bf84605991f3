// A depth measurement, and the ranges of the program's numbers.
import ./rounding { Step, printed_depth }

// Numbers have at most 18 digits, so that a difference fits an Int and its square fits an i128.
pub const max_number = 999_999_999_999_999_999

pub type Coordinate = Int where -max_number <= it <= max_number

// Depths grow downward. A negative one is a drying height, above the chart's datum.
pub type Depth = Int where -max_number <= it <= max_number

pub type Line = Int where it >= 1

pub data Position { x: Coordinate, y: Coordinate }

// A sounding is named by its line in the survey.
pub data Sounding { line: Size, position: Position, depth: Depth }

pub fn Position.squared_distance(self, other: Position) -> i128 {
  dx = i128(@x - other.x)
  dy = i128(@y - other.y)
  dx * dx + dy * dy
}

// Orders soundings shallowest first. Ties go by position before line, so that shuffling a survey
// doesn't change its chart.
pub fn Sounding.rank(self) -> (Int, Int, Int, Int) { (@depth, @position.x, @position.y, @line) }

// Returns the nearest of `others`, or the shallowest of those that are equally near.
pub fn Sounding.nearest(self, others: [Sounding]) -> Sounding? {
  claim if result is some(found) { others.has(found) } else { others.is_empty() }

  others.min_by(other => (@position.squared_distance(other.position), other.rank()))
}

// Whether this sounding, rounded to `step`, would make a reader think that the water at `other` is
// deeper than it is.
pub fn Sounding.hides(self, other: Sounding, step: Step) -> Bool {
  claim if step == 1 { result == (other.depth < @depth) }

  other.depth < printed_depth(@depth, step)
}

pub spec fn is_at_any(position: Position, soundings: [Sounding]) -> Bool {
  any sounding in soundings { sounding.position == position }
}

// None of `soundings` is nearer to `position` than this one is.
pub spec fn Sounding.is_nearest_to(self, position: Position, soundings: [Sounding]) -> Bool {
  every other in soundings {
    position.squared_distance(@position) <= position.squared_distance(other.position)
  }
}

pub spec fn have_distinct_positions(soundings: [Sounding]) -> Bool {
  every j, later in soundings {
    every i in 0..j { soundings[i].position != later.position }
  }
}

// This rules out two soundings from one line.
pub spec fn is_in_line_order(soundings: [Sounding]) -> Bool {
  every j in 0..soundings.size {
    every i in 0..j { soundings[i].line < soundings[j].line }
  }
}
