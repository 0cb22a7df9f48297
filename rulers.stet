// Measures a block of parcels as a card does, with each side rounded up to the card's side step.

import ./blocks { Block }
import ./cards { Side, max_side }
import ./rules { Shape }

// `reach` is the longest side that doesn't round to over `max_side`.
pub type Ruler { pub readonly step: Side, reciprocal: u16, reach: u16 }
  claim @reciprocal == max_side / @step and @reach == @reciprocal * @step

pub fn Ruler.new(step: Side) -> Ruler {
  claim result.step == step

  reciprocal = u16(max_side) / step
  Ruler { step, reciprocal, reach: reciprocal * step }
}

// What a lane holds of the rounded shape. A side that's too long for it stops at `max_side`. The
// card refuses such a parcel, so that never decides a price.
pub spec fn Ruler.reading(self, shape: Shape) -> Shape {
  rounded = shape.rounded(@step)
  Shape {
    longest: min(rounded.longest, max_side),
    middle: min(rounded.middle, max_side),
    shortest: min(rounded.shortest, max_side),
    grams: shape.grams,
  }
}

// The same parcels with their sides rounded up, measured again.
pub inline fn Ruler.measure<n>(self, entered: Block<n>) -> Block<n> {
  claim result.is_measured() and result.zone == entered.zone and result.deadline == entered.deadline
  claim every k in 0..n { result.shape(k) == @reading(entered.shape(k)) }

  var block = copy entered
  for side in 0..3 {
    for k in 0..n { block.sides[side][k] = @round_up(entered.sides[side][k]) }
  }

  block.measure()
  block
}

// Whether none of the parcel's sides rounds to over `max_side`.
pub inline fn Ruler.reaches<n>(self, entered: Block<n>, lane: Size) -> Bool {
  proved require lane < n and entered.is_measured()
  claim result == (entered.shape(lane).rounded(@step).longest <= max_side)

  entered.longest_side(lane) <= @reach
}

// Vectors can't divide whole numbers. The reciprocal, in units of 2^-16, gives a quotient that's
// right or one too low, so the answer is at most two steps further on.
inline fn Ruler.round_up(self, side: u16) -> u16 {
  claim result == min(rules.round_up(side, @step), max_side)

  low = u16((u32(side) * u32(@reciprocal)) >> 16) * @step
  next = if low < side { low.saturating_add(@step) } else { low }
  if next < side { next.saturating_add(@step) } else { next }
}
