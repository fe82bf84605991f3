// The depths that a chart prints.
import ./sounding { Depth, max_number }

pub type Step = Int where 1 <= it <= max_number

// Rounds to a multiple of `step`, toward shallower water. So a drying height rounds away from zero.
pub fn printed_depth(depth: Depth, step: Step) -> Int {
  claim result <= depth
  claim result % step == 0 and depth - result < step

  depth.floor_div(step) * step
}

expect printed_depth(109, 10) == 100
expect printed_depth(110, 10) == 110
expect printed_depth(9, 10) == 0
expect printed_depth(-1, 10) == -10
expect printed_depth(-max_number, max_number - 1) == 2 - 2 * max_number
