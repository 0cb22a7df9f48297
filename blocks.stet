// Measures parcels a block at a time, with one parcel in each lane of a vector.

import ./cards { Limit, Margin, Parcel }

// A row is two vectors with AVX-512 and four with AVX2. Rows of 16 and of 64 were no faster.
pub const lanes = 32
pub type Row = [u32; lanes]

// What a limit can be on.
type Measure = longest_side | middle_side | shortest_side | girth | length_plus_girth | weight

pub data Block {
  measures: [Row; 6] = [[0; lanes]; 6],  // By the position of a Measure.
  volume: [F64; lanes] = [0.0; lanes],   // In cubic millimeters. It's exact, being under 2^48.
  zone: [u8; lanes] = [0; lanes],
  deadline: Row = [0; lanes],
}

// Replaces the block's parcels with these.
pub inline fn Block.measure(edit self, parcels: [Parcel]) {
  require parcels.size == lanes

  var a = [u16(0); lanes], b = [u16(0); lanes], c = [u16(0); lanes]
  for k in 0..lanes {
    parcel = parcels[k]
    a[k] = parcel.sides[0]
    b[k] = parcel.sides[1]
    c[k] = parcel.sides[2]
    @measures[Int(Measure.weight)][k] = parcel.grams
    @zone[k] = parcel.zone
    @deadline[k] = parcel.deadline
  }

  for k in 0..lanes {
    (low, high) = (min(a[k], b[k]), max(a[k], b[k]))
    longest = u32(max(high, c[k]))
    middle = u32(max(low, min(high, c[k])))
    shortest = u32(min(low, c[k]))
    girth = 2 * (middle + shortest)
    @measures[Int(Measure.longest_side)][k] = longest
    @measures[Int(Measure.middle_side)][k] = middle
    @measures[Int(Measure.shortest_side)][k] = shortest
    @measures[Int(Measure.girth)][k] = girth
    @measures[Int(Measure.length_plus_girth)][k] = longest + girth
    @volume[k] = F64(i32(longest)) * F64(i32(middle)) * F64(i32(shortest))
  }
}

pub inline fn Block.grams(self, lane: Size) -> u32 { @measures[Int(Measure.weight)][lane] }

// A limit, in the form that a row is compared with.
pub type Bound { measure: Measure, most: u32 }

pub fn Bound.new(limit: Limit) -> Bound {
  match limit {
    :longest_side(most) => Bound { measure: :longest_side, most }
    :middle_side(most) => Bound { measure: :middle_side, most }
    :shortest_side(most) => Bound { measure: :shortest_side, most }
    :girth(most) => Bound { measure: :girth, most }
    :length_plus_girth(most) => Bound { measure: :length_plus_girth, most }
    :weight(most) => Bound { measure: :weight, most }
  }
}

pub inline fn Block.is_over(self, lane: Size, bound: Bound) -> Bool {
  @measures[Int(bound.measure)][lane] > bound.most
}

// The limit, raised by the margin. No parcel measures more than a u32 holds, so stopping there
// changes no comparison.
pub fn Bound.relaxed(self, margin: Margin) -> Bound {
  extra = if @measure is :weight { margin.grams } else { margin.millimeters }
  Bound { ..self, most: @most.saturating_add(extra) }
}
