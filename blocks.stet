// Measures parcels a block at a time, with one parcel in each lane of a vector.

part proofs/blocks

import ./cards { Address, Divisor, Grams, Limit, Margin, Parcel, RateCard, max_prices, max_side }
import ./rules { Shape, Shipment }

// What a limit can be on.
type Measure = longest_side | middle_side | shortest_side | girth | length_plus_girth | weight

// A lane that no parcel was loaded into is priced like the others, and its answer is never read.
pub data Block<n> {
  sides: [[u16; n]; 3] = [[0; n]; 3],     // In any order.
  measures: [[u32; n]; 6] = [[0; n]; 6],  // By the position of a Measure.
  // In grams and cubic millimeters, each less a half, as `Scale.step_of` needs them.
  weight: [F64; n] = [0.0; n],
  volume: [F64; n] = [0.0; n],
  zone: [u8; n] = [0; n],
  deadline: [u8; n] = [0; n],
  to_home: [Bool; n] = [false; n],
}

// The shape of the parcel that was loaded into a lane.
pub spec fn Block.shape(self, lane: Int) -> Shape {
  opaque

  require 0 <= lane < n
  claim fits_a_lane(result) and result.is_in_order() and result.longest <= max_side

  grams = @measures[Int(Measure.weight)][lane]
  rules.shape_of(@sides[0][lane], @sides[1][lane], @sides[2][lane], grams)
}

// The shape that it would have with these sides.
pub spec fn Block.shape_with(self, sides: [[u16; n]; 3], lane: Int) -> Shape {
  require 0 <= lane < n

  rules.shape_of(sides[0][lane], sides[1][lane], sides[2][lane], @shape(lane).grams)
}

pub spec fn Block.shipment(self, lane: Int) -> Shipment {
  require 0 <= lane < n

  Shipment {
    shape: @shape(lane),
    zone: @zone[lane],
    deadline: @deadline[lane],
    to_home: @to_home[lane],
  }
}

pub spec fn Block.address(self, lane: Int) -> Address {
  require 0 <= lane < n

  Address { zone: @zone[lane], is_home: @to_home[lane] }
}

pub spec fn Block.is_addressed_like(self, other: Block<n>) -> Bool {
  @zone == other.zone and @deadline == other.deadline and @to_home == other.to_home
}

pub spec fn Block.is_measured(self) -> Bool {
  opaque

  every k in 0..n {
    (every measure in 0..6 { @measures[measure][k] == size_by(measure, @shape(k)) })
      and is_less_half(@weight[k], @shape(k).grams)
      and is_less_half(@volume[k], @shape(k).volume())
  }
}

// What a shape measures, by the position of a Measure.
pub spec fn size_by(measure: Int, shape: Shape) -> Int {
  match measure {
    0 => shape.longest
    1 => shape.middle
    2 => shape.shortest
    3 => shape.girth()
    4 => shape.longest + shape.girth()
    else => shape.grams
  }
}

// Puts a parcel in a lane. Call `measure` after the last.
pub inline fn Block.load(edit self, lane: Size, parcel: Parcel) {
  proved require lane < n
  claim @shipment(lane) == rules.shipment_of(parcel)
  claim every k in 0..n { k == lane or @shipment(k) == (old self).shipment(k) }

  for side in 0..3 { @sides[side][lane] = parcel.sides[side] }
  @measures[Int(Measure.weight)][lane] = parcel.grams
  @zone[lane] = parcel.zone
  @deadline[lane] = parcel.deadline
  @to_home[lane] = parcel.to_home
}

// Like `load` for every lane, but leaves out the addresses and the deadlines.
pub inline fn Block.load_boxes(edit self, parcels: [Parcel]) {
  require parcels.size == n
  claim every k in 0..n { @shape(k) == rules.shipment_of(parcels[k]).shape }

  for side in 0..3 {
    for k in 0..n { @sides[side][k] = parcels[k].sides[side] }
  }

  for k in 0..n { @measures[Int(Measure.weight)][k] = parcels[k].grams }
}

// Orders each parcel's sides, and works out its other measures.
pub inline fn Block.measure(edit self) {
  claim @is_measured()
  claim every k in 0..n { @shipment(k) == (old self).shipment(k) }

  spec before = self
  for k in 0..n {
    invariant @measures[5] == before.measures[5]
    invariant every j in 0..k {
      every measure in 0..5 { @measures[measure][j] == size_by(measure, before.shape(j)) }
    }

    (a, b, c) = (@sides[0][k], @sides[1][k], @sides[2][k])
    (low, high) = (min(a, b), max(a, b))
    longest = u32(max(high, c))
    middle = u32(max(low, min(high, c)))
    shortest = u32(min(low, c))
    girth = 2 * (middle + shortest)
    @measures[Int(Measure.longest_side)][k] = longest
    @measures[Int(Measure.middle_side)][k] = middle
    @measures[Int(Measure.shortest_side)][k] = shortest
    @measures[Int(Measure.girth)][k] = girth
    @measures[Int(Measure.length_plus_girth)][k] = longest + girth
  }

  for k in 0..n {
    invariant every j in 0..k { is_less_half(@volume[j], before.shape(j).volume()) }

    @volume[k] = volume_less_half(@sides[0][k], @sides[1][k], @sides[2][k])
  }

  for k in 0..n {
    invariant every j in 0..k { is_less_half(@weight[j], before.shape(j).grams) }

    @weight[k] = less_half(@measures[Int(Measure.weight)][k])
  }
}

pub inline fn Block.longest_side(self, lane: Size) -> u32 {
  proved require lane < n and @is_measured()
  claim result == @shape(lane).longest

  @measures[Int(Measure.longest_side)][lane]
}

// The same parcels with these sides, measured again.
pub inline fn Block.with_sides(self, sides: [[u16; n]; 3]) -> Block<n> {
  claim result.is_measured() and result.is_addressed_like(self)
  claim every k in 0..n { result.shape(k) == @shape_with(sides, k) }

  var block = Block<n> { sides, zone: @zone, deadline: @deadline, to_home: @to_home }
  block.measures[Int(Measure.weight)] = @measures[Int(Measure.weight)]
  block.measure()
  block
}

// The same parcels with the margin taken off, measured again.
pub inline fn Block.trimmed(self, margin: Margin) -> Block<n> {
  claim result.is_measured() and every k in 0..n { result.shape(k) == @shape(k).trimmed(margin) }

  var sides = [[u16(0); n]; 3]
  for side in 0..3 {
    invariant every s in 0..side {
      every k in 0..n { sides[s][k] == max(@sides[s][k] - margin.millimeters, 1) }
    }

    for k in 0..n {
      sides[side][k] = u16(trim(@sides[side][k], margin.millimeters))
    }
  }

  var block = Block<n> { sides }
  for k in 0..n {
    block.measures[Int(Measure.weight)][k] = trim(@measures[Int(Measure.weight)][k], margin.grams)
  }

  prove every k in 0..n { block.shape(k) == @shape(k).trimmed(margin) } by {
    trimming_keeps_order(@sides[0][k], @sides[1][k], @sides[2][k], @shape(k).grams, margin)
  }

  block.measure()
  block
}

inline fn trim(size: u32, margin: u32) -> u32 { max(size.saturating_sub(margin), 1) }

inline fn volume_less_half(a: u16, b: u16, c: u16) -> F64 {
  claim is_less_half(result, a * b * c)

  less_half(u64(u32(a) * u32(b)) * u64(c))
}

// The number less 0.5. The compiler would do `F64(number)` a lane at a
// time here, so the number is put in the low bits of 2^52, which is then subtracted.
inline fn less_half(number: u64) -> F64 {
  proved require number < 1 << 48
  claim is_less_half(result, number)

  proof low_bits_are_added(number)
  prove F64((1 << 52) + number) - F64(1 << 52) == F64(number)
  (F64.from_bits(0x4330_0000_0000_0000 | number) - F64(1 << 52)) - 0.5
}

spec fn is_less_half(float: F64, number: Int) -> Bool {
  opaque

  0 <= number < 1 << 48 and identical(float, F64(number) - 0.5)
}

pub type Step = u32 where it <= max_prices

// How a card turns a parcel's weight and volume into weight steps.
pub type Scale {
  steps_per_gram: F64,
  steps_per_volume: F64,
  pub readonly weight_step: ProofOnly<Grams>,
  pub readonly divisor: ProofOnly<Divisor?>,
}
  claim identical(@steps_per_gram, 1.0 / F64(@weight_step))
  claim identical(
    @steps_per_volume,
    if @divisor is some(bulk) { 1.0 / F64(@weight_step * bulk) } else { 0.0 },
  )

pub fn Scale.new(card: RateCard) -> Scale {
  claim result.is_for(card)

  step = Int(card.weight_step)
  Scale {
    steps_per_gram: 1.0 / F64(step),
    steps_per_volume: if card.divisor is some(divisor) { 1.0 / F64(step * divisor) } else { 0.0 },
    weight_step: proof_only(card.weight_step),
    divisor: proof_only(card.divisor),
  }
}

pub spec fn Scale.is_for(self, card: RateCard) -> Bool {
  @weight_step == card.weight_step and @divisor == card.divisor
}

pub spec fn Scale.steps(self, shape: Shape) -> Int { shape.steps(@weight_step, @divisor) }

// One less than the number of steps that a parcel is billed at, or `max_prices` if it's that heavy.
pub inline fn Block.step_on(self, lane: Size, scale: Scale) -> Step {
  proved require lane < n and @is_measured()
  claim result == min(scale.steps(@shape(lane)) - 1, max_prices)

  proof step_is_exact(scale, @weight[lane], @volume[lane], @shape(lane))
  scale.step_of(@weight[lane], @volume[lane])
}

// Like `step_on` for every lane, if the parcels had these sides.
pub inline fn Block.steps_with(self, sides: [[u16; n]; 3], scale: Scale) -> [Step; n] {
  proved require @is_measured()
  claim every k in 0..n {
    result[k] == min(scale.steps(@shape_with(sides, k)) - 1, max_prices)
  }

  var volume = [0.0; n], step = [Step(0); n]
  for k in 0..n {
    volume[k] = volume_less_half(sides[0][k], sides[1][k], sides[2][k])
  }

  for k in 0..n {
    proof step_is_exact(scale, @weight[k], volume[k], @shape_with(sides, k))
    step[k] = scale.step_of(@weight[k], volume[k])
  }

  step
}

// Vectors can't divide whole numbers, but ceil(n / d) - 1 is floor((n - 0.5) / d). That quotient is
// at least 0.5 / d from a whole number, which is more than the floats' error.
inline fn Scale.step_of(self, weight: F64, volume: F64) -> Step {
  by_weight = weight * @steps_per_gram
  by_size = volume * @steps_per_volume
  Step((if by_size > by_weight { by_size } else { by_weight }).to_int_clamped(0, max_prices))
}

// A limit, in the form that a row is compared with.
pub type Bound { measure: Measure, most: u32 }

pub spec fn Bound.excess(self, shape: Shape) -> Int { size_by(Int(@measure), shape) - @most }

pub fn Bound.new(limit: Limit) -> Bound {
  claim every shape: Shape { result.excess(shape) == shape.excess(limit) }

  match limit {
    :longest_side(most) => Bound { measure: :longest_side, most }
    :middle_side(most) => Bound { measure: :middle_side, most }
    :shortest_side(most) => Bound { measure: :shortest_side, most }
    :girth(most) => Bound { measure: :girth, most }
    :length_plus_girth(most) => Bound { measure: :length_plus_girth, most }
    :weight(most) => Bound { measure: :weight, most }
  }
}

pub inline fn Block.is_over(self, lane: Size, bound: Bound) -> Bool {
  proved require lane < n and @is_measured()
  claim result == (bound.excess(@shape(lane)) > 0)

  @measures[Int(bound.measure)][lane] > bound.most
}

// Several sets of limits, with one set in each lane, to compare a single parcel with all at once.
pub type Ceilings<n> { pub readonly most: [[u32; n]; 6] }  // By the position of a Measure.

pub spec fn Ceilings.admit(self, lane: Int, shape: Shape) -> Bool {
  require 0 <= lane < n

  every measure in 0..6 { size_by(measure, shape) <= @most[measure][lane] }
}

// Whether a shape is one that a Block can hold.
pub spec fn fits_a_lane(shape: Shape) -> Bool {
  every measure in 0..6 { size_by(measure, shape) <= 0xffff_ffff }
}

pub fn Ceilings.new<n>() -> Ceilings<n> {
  claim every k in 0..n {
    every shape: Shape { result.admit(k, shape) == fits_a_lane(shape) }
  }

  Ceilings { most: [[0xffff_ffff; n]; 6] }
}

pub fn Ceilings.add(edit self, lane: Size, limits: [Limit]) {
  proved require lane < n
  claim every shape: Shape {
    @admit(lane, shape) == ((old self).admit(lane, shape) and shape.is_within(limits))
  }

  claim every k in 0..n {
    every shape: Shape { k == lane or @admit(k, shape) == (old self).admit(k, shape) }
  }

  for limit in limits {
    bound = Bound(limit)
    edit most = @most[Int(bound.measure)][lane]
    most = min(most, bound.most)
  }
}

// For each lane, a number that's 0 if the parcel is within all of its limits.
pub inline fn Ceilings.excess(self, parcel: Block<1>) -> [u32; n] {
  proved require parcel.is_measured()
  claim every k in 0..n { (result[k] == 0) == @admit(k, parcel.shape(0)) }

  var excess = [u32(0); n]
  for measure in 0..6 {
    invariant every j in 0..n {
      (excess[j] == 0) == every m in 0..measure { parcel.measures[m][0] <= @most[m][j] }
    }

    for k in 0..n {
      excess[k] |= parcel.measures[measure][0].saturating_sub(@most[measure][k])
    }
  }

  excess
}

// Written this way, it's one masked instruction with AVX-512.
pub inline fn with_bit_if(bits: u32, bit: u32, is_set: Bool) -> u32 {
  if is_set { bits | bit } else { bits }
}
