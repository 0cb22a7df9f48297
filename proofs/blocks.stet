// Why the floats in blocks.stet give exactly the weight steps that whole numbers would, and why
// sides can be trimmed before they're ordered.

part of blocks

// There are just as many floats from 2^52 to 2^53 as whole numbers, and their bits are in the same
// order. So counting from each end pins down the bits of every one.
proof fn low_bits_are_added(number: u64) {
  require number < 1 << 48
  claim F64.from_bits(0x4330_0000_0000_0000 | number) == F64((1 << 52) + number)

  bits_from_below(number)
  bits_from_above(number)
}

proof fn bits_from_below(number: Int) {
  require 0 <= number <= 1 << 52
  claim F64((1 << 52) + number).bits() >= 0x4330_0000_0000_0000 + number

  if number > 0 {
    bits_from_below(number - 1)
    prove F64((1 << 52) + number - 1) < F64((1 << 52) + number)
  }
}

proof fn bits_from_above(number: Int) {
  require 0 <= number <= 1 << 52
  decreases (1 << 52) - number
  claim F64((1 << 52) + number).bits() <= 0x4330_0000_0000_0000 + number

  if number < 1 << 52 {
    bits_from_above(number + 1)
    prove F64((1 << 52) + number) < F64((1 << 52) + number + 1)
  }
}

// The float quotient is on the same side of each whole number as the exact one.
proof fn quotient_is_close(number: Int, unit: Int, count: Int) {
  require 0 <= number < 1 << 48, 1 <= unit <= 1 << 48, 1 <= count <= 65_536

  spec quotient = (F64(number) - 0.5) * (1.0 / F64(unit))
  claim if count * unit < number { F64(count) <= quotient }
  claim if count * unit >= number { quotient < F64(count) }
}

// The greater of the two quotients is below a count just when that many steps cover the parcel.
proof fn count_is_compared(scale: Scale, weight: F64, volume: F64, shape: Shape, count: Int) {
  require is_less_half(weight, shape.grams), is_less_half(volume, shape.volume())
  require 1 <= count <= 65_536

  spec (by_weight, by_size) = (weight * scale.steps_per_gram, volume * scale.steps_per_volume)
  spec greater = if by_size > by_weight { by_size } else { by_weight }
  claim if count < scale.steps(shape) { F64(count) <= greater } else { greater < F64(count) }

  quotient_is_close(shape.grams, scale.weight_step, count)
  if scale.divisor is some(bulk) {
    unit = scale.weight_step * bulk
    quotient_is_close(shape.volume(), unit, count)
  }
}

proof fn step_is_exact(scale: Scale, weight: F64, volume: F64, shape: Shape) {
  require is_less_half(weight, shape.grams), is_less_half(volume, shape.volume())
  claim scale.step_of(weight, volume) == min(scale.steps(shape) - 1, max_prices)

  step = min(scale.steps(shape) - 1, max_prices)
  if step > 0 { count_is_compared(scale, weight, volume, shape, step) }
  count_is_compared(scale, weight, volume, shape, step + 1)
}

proof fn trimming_keeps_order(a: Int, b: Int, c: Int, grams: Int, margin: Margin) {
  spec cut = margin.millimeters
  claim rules.shape_of(a, b, c, grams).trimmed(margin) == rules.shape_of(
    max(a - cut, 1),
    max(b - cut, 1),
    max(c - cut, 1),
    max(grams - margin.grams, 1),
  )
}
