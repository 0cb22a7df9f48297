// Measures parcels a block at a time, with one parcel in each lane of a vector.

import ./cards { Limit, Margin, Parcel, RateCard, max_prices }

// What a limit can be on.
type Measure = longest_side | middle_side | shortest_side | girth | length_plus_girth | weight

// A lane that no parcel was loaded into is priced like the others, and its answer is never read.
pub data Block<n> {
  sides: [[u16; n]; 3] = [[0; n]; 3],     // As they were entered.
  measures: [[u32; n]; 6] = [[0; n]; 6],  // By the position of a Measure.
  volume: [F64; n] = [0.0; n],            // In cubic millimeters. It's exact, being under 2^48.
  zone: [u32; n] = [0; n],
  deadline: [u32; n] = [0; n],
}

// Puts a parcel in a lane. Call `measure` after the last.
pub inline fn Block.load(edit self, lane: Size, parcel: Parcel) {
  for side in 0..3 { @sides[side][lane] = parcel.sides[side] }
  @measures[Int(Measure.weight)][lane] = parcel.grams
  @zone[lane] = parcel.zone
  @deadline[lane] = parcel.deadline
}

// Orders each parcel's sides, and works out its other measures.
pub inline fn Block.measure(edit self) {
  for k in 0..n {
    (a, b, c) = (@sides[0][k], @sides[1][k], @sides[2][k])
    (low, high) = (min(a, b), max(a, b))
    longest = u32(max(high, c))
    middle = u32(max(low, min(high, c)))
    shortest = u32(min(low, c))
    girth = 2 * (middle + shortest)
    @measures[Int(Measure.longest_side)][k] = longest
    @measures[Int(Measure.middle_side)][k] = middle
    @measures[Int(Measure.shortest_side)][k] = shortest
    @measures[Int(Measure.girth)][k] = girth
    @measures[Int(Measure.length_plus_girth)][k] = longest + girth
    @volume[k] = F64(i32(longest)) * F64(middle * shortest)
  }
}

pub inline fn Block.grams(self, lane: Size) -> u32 { @measures[Int(Measure.weight)][lane] }

// How a card turns a parcel's weight and volume into weight steps.
pub type Scale { steps_per_gram: F64, steps_per_volume: F64 }

pub fn Scale.new(card: RateCard) -> Scale {
  step = F64(card.weight_step)
  Scale {
    steps_per_gram: 1.0 / step,
    steps_per_volume: if card.divisor is some(divisor) { 1.0 / (step * F64(divisor)) } else { 0.0 },
  }
}

// One less than the number of steps that a parcel is billed at, or `max_prices` if it's that heavy.
//
// Vectors can't divide whole numbers, but ceil(n / d) - 1 is floor((n - 0.5) / d). That quotient is
// at least 0.5 / d from a whole number. For n under 2^48, multiplying by a rounded 1 / d is off by
// less than 0.07 / d, so the floor is exact.
pub inline fn Scale.step_of(self, grams: u32, volume: F64) -> u32 {
  by_weight = (F64(grams) - 0.5) * @steps_per_gram
  by_size = (volume - 0.5) * @steps_per_volume
  u32((if by_size > by_weight { by_size } else { by_weight }).to_int_clamped(0, max_prices))
}

// A limit, in the form that a row is compared with.
pub type Bound { measure: Measure, most: u32 }

pub fn Bound.new(limit: Limit) -> Bound {
  match limit {
    :longest_side(most) => Bound { measure: :longest_side, most }
    :middle_side(most) => Bound { measure: :middle_side, most }
    :shortest_side(most) => Bound { measure: :shortest_side, most }
    :girth(most) => Bound { measure: :girth, most }
    :length_plus_girth(most) => Bound { measure: :length_plus_girth, most }
    :weight(most) => Bound { measure: :weight, most }
  }
}

pub inline fn Block.is_over(self, lane: Size, bound: Bound) -> Bool {
  @measures[Int(bound.measure)][lane] > bound.most
}

// The limit, raised by the margin. No parcel measures more than a u32 holds, so stopping there
// changes no comparison.
pub fn Bound.relaxed(self, margin: Margin) -> Bound {
  extra = if @measure is :weight { margin.grams } else { margin.millimeters }
  Bound { ..self, most: @most.saturating_add(extra) }
}

// Written this way, it's one masked instruction with AVX-512.
pub inline fn with_bit_if(bits: u32, bit: u32, is_set: Bool) -> u32 {
  if is_set { bits | bit } else { bits }
}
