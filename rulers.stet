// Measures a block of parcels as a card does, with each side rounded up to the card's side step.

part proofs/rulers

import ./blocks { Block }
import ./cards { Limit, Margin, Side, max_side }
import ./rules { Shape }

// `reach` is the longest side that doesn't round to over `max_side`.
pub type Ruler { pub readonly step: Side, reciprocal: u16, reach: u16 }
  claim @reciprocal == max_side / @step and @reach == @reciprocal * @step

pub fn Ruler.new(step: Side) -> Ruler {
  claim result.step == step

  reciprocal = u16(max_side) / step
  Ruler { step, reciprocal, reach: reciprocal * step }
}

// What a lane holds of the rounded shape. A side that's too long for it stops at `max_side`. The
// card refuses such a parcel, so that never decides a price.
pub spec fn Ruler.reading(self, shape: Shape) -> Shape {
  rounded = shape.rounded(@step)
  Shape {
    longest: min(rounded.longest, max_side),
    middle: min(rounded.middle, max_side),
    shortest: min(rounded.shortest, max_side),
    grams: shape.grams,
  }
}

// Each parcel's sides, rounded up.
pub inline fn Ruler.sides_of<n>(self, entered: Block<n>) -> [[u16; n]; 3] {
  claim every k in 0..n { entered.shape_with(result, k) == @reading(entered.shape(k)) }

  var sides = [[u16(0); n]; 3]
  for side in 0..3 {
    invariant every s in 0..side {
      every k in 0..n { sides[s][k] == @side_reading(entered.sides[s][k]) }
    }

    for k in 0..n { sides[side][k] = @round_up(entered.sides[side][k]) }
  }

  prove every k in 0..n { entered.shape_with(sides, k) == @reading(entered.shape(k)) } by {
    @order_is_kept(
      entered.sides[0][k],
      entered.sides[1][k],
      entered.sides[2][k],
      entered.shape(k).grams,
    )
  }

  sides
}

// The same parcels with their sides rounded up, measured again.
pub inline fn Ruler.measure<n>(self, entered: Block<n>) -> Block<n> {
  claim result.is_measured() and result.is_addressed_like(entered)
  claim every k in 0..n { result.shape(k) == @reading(entered.shape(k)) }

  entered.with_sides(@sides_of(entered))
}

// Whether none of the parcel's sides rounds to over `max_side`.
pub spec fn Ruler.can_measure(self, shape: Shape) -> Bool {
  shape.rounded(@step).longest <= max_side
}

pub inline fn Ruler.reaches<n>(self, entered: Block<n>, lane: Size) -> Bool {
  proved require lane < n and entered.is_measured()
  claim result == @can_measure(entered.shape(lane))

  @step == 1 or entered.longest_side(lane) <= @reach
}

// Vectors can't divide whole numbers. The reciprocal, in units of 2^-16, gives a quotient that's
// right or one too low, so the answer is at most two steps further on.
inline fn Ruler.round_up(self, side: u16) -> u16 {
  claim result == min(rules.round_up(side, @step), max_side)

  proof @quotient_is_close(side)

  // This never wraps, and `*%` only spares it a test in each lane.
  low = u16((u32(side) * u32(@reciprocal)) >> 16) *% @step
  next = low.saturating_add(if low < side { @step } else { 0 })
  next.saturating_add(if next < side { @step } else { 0 })
}

// Limits on a parcel as entered, within which it's sure to be in reach, and within these limits
// once it's rounded. So the chart can compare one set of measures with the limits of any card.
pub fn Ruler.safe_limits(self, limits: [Limit]) -> List<Limit> {
  claim every shape: Shape {
    if shape.is_in_order() and shape.is_within(result) {
      @can_measure(shape) and shape.rounded(@step).is_within(limits)
    }
  }

  limits.map(limit => @safe_limit(limit)) + [Limit.longest_side(@reach)]
}

// That's exact for one side. A sum of sides has to allow for the most that each could gain.
fn Ruler.safe_limit(self, limit: Limit) -> Limit {
  claim every shape: Shape {
    if shape.is_in_order() and shape.excess(result) <= 0 { shape.rounded(@step).excess(limit) <= 0 }
  }

  gain = u32(@step) - 1
  match limit {
    :longest_side(most) => :longest_side(most / @step * @step)
    :middle_side(most) => :middle_side(most / @step * @step)
    :shortest_side(most) => :shortest_side(most / @step * @step)
    :girth(most) => :girth(most.saturating_sub(4 * gain))
    :length_plus_girth(most) => :length_plus_girth(most.saturating_sub(5 * gain))
    :weight(_) => limit
  }
}
