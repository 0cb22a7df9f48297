// Measures parcels a block at a time, with one parcel in each lane of a vector.

import ./cards { Limit, Margin, Parcel, RateCard, max_prices }

// What a limit can be on.
type Measure = longest_side | middle_side | shortest_side | girth | length_plus_girth | weight

// A lane that no parcel was loaded into is priced like the others, and its answer is never read.
pub data Block<n> {
  sides: [[u16; n]; 3] = [[0; n]; 3],     // As they were entered.
  measures: [[u32; n]; 6] = [[0; n]; 6],  // By the position of a Measure.
  // In grams and cubic millimeters, each less a half, as `Scale.step_of` needs them.
  weight: [F64; n] = [0.0; n],
  volume: [F64; n] = [0.0; n],
  zone: [u8; n] = [0; n],
  deadline: [u8; n] = [0; n],
}

// Puts a parcel in a lane. Call `measure` after the last.
pub inline fn Block.load(edit self, lane: Size, parcel: Parcel) {
  for side in 0..3 { @sides[side][lane] = parcel.sides[side] }
  @measures[Int(Measure.weight)][lane] = parcel.grams
  @zone[lane] = parcel.zone
  @deadline[lane] = parcel.deadline
}

// Like `load` for every lane, but leaves out the zones and the deadlines.
pub inline fn Block.load_boxes(edit self, parcels: [Parcel]) {
  require parcels.size == n

  for side in 0..3 {
    for k in 0..n { @sides[side][k] = parcels[k].sides[side] }
  }

  for k in 0..n { @measures[Int(Measure.weight)][k] = parcels[k].grams }
}

// Orders each parcel's sides, and works out its other measures.
pub inline fn Block.measure(edit self) {
  for k in 0..n {
    (a, b, c) = (@sides[0][k], @sides[1][k], @sides[2][k])
    (low, high) = (min(a, b), max(a, b))
    longest = u32(max(high, c))
    middle = u32(max(low, min(high, c)))
    shortest = u32(min(low, c))
    girth = 2 * (middle + shortest)
    @measures[Int(Measure.longest_side)][k] = longest
    @measures[Int(Measure.middle_side)][k] = middle
    @measures[Int(Measure.shortest_side)][k] = shortest
    @measures[Int(Measure.girth)][k] = girth
    @measures[Int(Measure.length_plus_girth)][k] = longest + girth
  }

  for k in 0..n {
    (a, b, c) = (u32(@sides[0][k]), u32(@sides[1][k]), u32(@sides[2][k]))
    @volume[k] = less_half(u64(a * b) * u64(c))
  }

  for k in 0..n { @weight[k] = less_half(@measures[Int(Measure.weight)][k]) }
}

// The number less 0.5, exactly, if it's under 2^52. The compiler would do `F64(number)` a lane at a
// time here, so the number is put in the low bits of 2^52, which is then subtracted.
inline fn less_half(number: u64) -> F64 {
  (F64.from_bits(0x4330_0000_0000_0000 | number) - F64(1 << 52)) - 0.5
}

pub type Step = u32 where it <= max_prices

// How a card turns a parcel's weight and volume into weight steps.
pub type Scale { steps_per_gram: F64, steps_per_volume: F64 }

pub fn Scale.new(card: RateCard) -> Scale {
  step = F64(card.weight_step)
  Scale {
    steps_per_gram: 1.0 / step,
    steps_per_volume: if card.divisor is some(divisor) { 1.0 / (step * F64(divisor)) } else { 0.0 },
  }
}

// One less than the number of steps that a parcel is billed at, or `max_prices` if it's that heavy.
// The weight and the volume are a Block's.
//
// Vectors can't divide whole numbers, but ceil(n / d) - 1 is floor((n - 0.5) / d). That quotient is
// at least 0.5 / d from a whole number. For n under 2^48, multiplying by a rounded 1 / d is off by
// less than 0.07 / d, so the floor is exact.
pub inline fn Scale.step_of(self, weight: F64, volume: F64) -> Step {
  by_weight = weight * @steps_per_gram
  by_size = volume * @steps_per_volume
  Step((if by_size > by_weight { by_size } else { by_weight }).to_int_clamped(0, max_prices))
}

// A limit, in the form that a row is compared with.
pub type Bound { measure: Measure, most: u32 }

pub fn Bound.new(limit: Limit) -> Bound {
  match limit {
    :longest_side(most) => Bound { measure: :longest_side, most }
    :middle_side(most) => Bound { measure: :middle_side, most }
    :shortest_side(most) => Bound { measure: :shortest_side, most }
    :girth(most) => Bound { measure: :girth, most }
    :length_plus_girth(most) => Bound { measure: :length_plus_girth, most }
    :weight(most) => Bound { measure: :weight, most }
  }
}

pub inline fn Block.is_over(self, lane: Size, bound: Bound) -> Bool {
  @measures[Int(bound.measure)][lane] > bound.most
}

// Several sets of limits, with one set in each lane, to compare a single parcel with all at once.
pub type Ceilings<n> { pub readonly most: [[u32; n]; 6] }  // By the position of a Measure.

pub fn Ceilings.new<n>() -> Ceilings<n> { Ceilings { most: [[0xffff_ffff; n]; 6] } }

pub fn Ceilings.add(edit self, lane: Size, limits: [Limit]) {
  for limit in limits {
    bound = Bound(limit)
    edit most = @most[Int(bound.measure)][lane]
    most = min(most, bound.most)
  }
}

// For each lane, a number that's 0 if the parcel is within all of its limits.
pub inline fn Ceilings.excess(self, parcel: Block<1>) -> [u32; n] {
  var excess = [u32(0); n]
  for measure in 0..6 {
    for k in 0..n {
      excess[k] |= parcel.measures[measure][0].saturating_sub(@most[measure][k])
    }
  }

  excess
}

// The limit, raised by the margin. No parcel measures more than a u32 holds, so stopping there
// changes no comparison.
pub fn Bound.relaxed(self, margin: Margin) -> Bound {
  extra = if @measure is :weight { margin.grams } else { margin.millimeters }
  Bound { ..self, most: @most.saturating_add(extra) }
}

// Written this way, it's one masked instruction with AVX-512.
pub inline fn with_bit_if(bits: u32, bit: u32, is_set: Bool) -> u32 {
  if is_set { bits | bit } else { bits }
}
