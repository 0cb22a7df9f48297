// Why a Ruler's readings are the rounded sides that the rules speak of.

part of rulers

pub proof fn rounding_keeps_order(side: Int, other: Int, step: Side) {
  claim if side <= other { rules.round_up(side, step) <= rules.round_up(other, step) }
  claim if side >= other { rules.round_up(side, step) >= rules.round_up(other, step) }
}

spec fn Ruler.side_reading(self, side: Int) -> Int { min(rules.round_up(side, @step), max_side) }

// Rounding the sides and then ordering them is the same as ordering them first.
proof fn Ruler.order_is_kept(self, a: Int, b: Int, c: Int, grams: Int) {
  claim rules.shape_of(@side_reading(a), @side_reading(b), @side_reading(c), grams)
    == @reading(rules.shape_of(a, b, c, grams))

  rounding_keeps_order(a, b, @step)
  rounding_keeps_order(a, c, @step)
  rounding_keeps_order(b, c, @step)
}

// No side of a parcel that the card takes is cut short, with or without the margin.
pub proof fn Ruler.readings_are_exact(self, shape: Shape, margin: Margin) {
  require shape.is_in_order(), @can_measure(shape)
  claim @reading(shape) == shape.rounded(@step)
  claim @reading(shape.trimmed(margin)) == shape.trimmed(margin).rounded(@step)
}

proof fn Ruler.quotient_is_close(self, side: u16) {
  spec low = ((Int(side) * @reciprocal) >> 16) * @step
  claim low <= side < low + 2 * @step

  // The reach is within a step of 2^16, and the shift drops less than one more.
  prove side * (65_536 - @step) <= Int(side) * @reach <= Int(side) * 65_536
}

pub proof fn trimming_only_shrinks(shape: Shape, step: Side, margin: Margin) {
  require shape.is_real()
  claim shape.trimmed(margin).rounded(step).fits_in(shape.rounded(step))
}
