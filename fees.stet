// Adds one card's surcharges and fuel to the base prices of a block of parcels.

part proofs/fees

import ./blocks { Block, Bound, Ceilings, fits_a_lane, with_bit_if }
import ./cards { BasisPoints, Cents, Limit, Margin, RateCard, Surcharge, max_cents, max_surcharges }
import ./rules { Shape }

// `fees` and `groups` are the same surcharges, in the forms for a block and for a single parcel.
pub type FeeTable {
  fees: List<Fee>,
  groups: List<Group>,
  fuel: BasisPoints,
  fuel_rate: F64,
  pub readonly card: ProofOnly<RateCard>,
}
  claim @fuel == @card.fuel and identical(@fuel_rate, F64(@fuel) / 10_000.0)
  claim @fees.size == @card.surcharges.size <= max_surcharges
  claim every i, fee in @fees { fee.stands_for(@card.surcharges[i], i) }
  claim @groups.size == @fees.size.ceil_div(group_size)
  claim every i, group in @groups { group.stands_for(group_of(@card.surcharges, i)) }

const group_size = 8

type Group { ceilings: Ceilings<group_size>, cents: [Cents; group_size] }

type Fee { bit: u32, cents: Cents, triggers: List<Bound> }

pub fn FeeTable.new(card: RateCard) -> FeeTable {
  proved require card.surcharges.size <= max_surcharges
  claim result.card == card

  fees = List.filled_by(card.surcharges.size, index => {
    surcharge = card.surcharges[index]
    triggers = surcharge.over.map(limit => Bound(limit))
    Fee { bit: u32(1) << index, cents: surcharge.cents, triggers }
  })

  groups = List.filled_by(card.surcharges.size.ceil_div(group_size), number => {
    Group(card.surcharges.chunk_up_to(number, group_size))
  })

  FeeTable {
    fees,
    groups,
    fuel: card.fuel,
    fuel_rate: F64(card.fuel) / 10_000.0,
    card: proof_only(card),
  }
}

fn Group.new(surcharges: [Surcharge]) -> Group {
  proved require surcharges.size <= group_size
  claim result.stands_for(surcharges)

  var group = Group { ceilings: Ceilings(), cents: [0; group_size] }
  for k, surcharge in surcharges {
    invariant every j in 0..group_size {
      every shape: Shape {
        if fits_a_lane(shape) {
          group.ceilings.admit(j, shape) == (j >= k or shape.is_within(surcharges[j].over))
        }
      }
    }

    group.ceilings.add(k, surcharge.over)
    group.cents[k] = surcharge.cents
  }

  group
}

// For a shape that the card has measured.
pub spec fn charged_bits(card: RateCard, shape: Shape) -> u32 {
  opaque

  claim every i in 0..max_surcharges {
    has_bit(result, i) == (i < card.surcharges.size and shape.pays(card.surcharges[i]))
  }

  bits_past(shape, card.surcharges, card.surcharges.size)
}

// For a shape as it was entered.
pub spec fn narrow_bits(card: RateCard, margin: Margin, shape: Shape) -> u32 {
  opaque

  claim result <= charged_bits(card, shape.rounded(card.side_step))
  claim every i in 0..max_surcharges {
    has_bit(result, i)
      == (i < card.surcharges.size
        and shape.narrowly_pays(card.surcharges[i], card.side_step, margin))
  }

  charged_bits(card, shape.rounded(card.side_step))
    & ~charged_bits(card, shape.trimmed(margin).rounded(card.side_step))
}

pub proof fn nothing_is_charged(card: RateCard, shape: Shape) {
  require every surcharge in card.surcharges { not shape.pays(surcharge) }
  claim charged_bits(card, shape) == 0 and shape.extra_cents(card.surcharges) == 0
}

// In `charged` and `narrow`, bit n stands for the card's surcharge n.
pub data Bills<n> { charged: [u32; n], narrow: [u32; n], fuel: [u32; n], total: [u32; n] }

// A base has 24 bits, so with every surcharge this is under 2^30, and with 100% fuel under 2^31.
// The sums below therefore never wrap, and `+%` only spares them a test in each lane.
const max_subtotal = (max_cents + 1) * (max_surcharges + 1)

// `trimmed` has the block's parcels with the margin taken off. The card has measured both.
pub inline fn FeeTable.add_to<n>(
  self,
  base: [u32; n],
  block: Block<n>,
  trimmed: Block<n>,
) -> Bills<n> {
  proved require block.is_measured() and trimmed.is_measured()
  proved require every k in 0..n { base[k] <= max_cents + 1 }
  claim every k in 0..n {
    shape = block.shape(k)
    result.charged[k] == charged_bits(@card, shape)
      and result.narrow[k] == charged_bits(@card, shape) & ~charged_bits(@card, trimmed.shape(k))
      and result.fuel[k] == rules.fuel_on(base[k] + shape.extra_cents(@card.surcharges), @card.fuel)
      and result.total[k] == shape.total(@card, base[k]) < 1 << 31
  }

  spec surcharges = @card.surcharges
  var subtotal = base, charged = [u32(0); n], clear = [u32(0); n]
  for index, fee in @fees {
    invariant every k in 0..n {
      charged[k] == bits_past(block.shape(k), surcharges, index)
        and clear[k] == bits_past(trimmed.shape(k), surcharges, index)
        and subtotal[k] == base[k] + block.shape(k).extra_cents(surcharges[..index])
        and subtotal[k] <= (max_cents + 1) * (index + 1)
    }

    fee.mark(block, trimmed, edit charged, edit clear, proof_only(surcharges[index].over))

    prove every k in 0..n { ((charged[k] & fee.bit) != 0) == has_bit(charged[k], index) }
    prove every k in 0..n {
      ((charged[k] & fee.bit) != 0) == block.shape(k).pays(surcharges[index])
    }

    for k in 0..n {
      subtotal[k] = if (charged[k] & fee.bit) != 0 { subtotal[k] +% fee.cents } else { subtotal[k] }
    }
  }

  var narrow = [u32(0); n], fuel = [u32(0); n], total = [u32(0); n]
  for k in 0..n {
    narrow[k] = charged[k] & ~clear[k]
    fuel[k] = @fuel_on(subtotal[k])
    total[k] = subtotal[k] +% fuel[k]
  }

  Bills { charged, narrow, fuel, total }
}

// Sets the fee's bit in `charged` for the lanes that are over one of its limits, and in `clear` for
// those that still are when they're trimmed.
inline fn Fee.mark<n>(
  self,
  block: Block<n>,
  trimmed: Block<n>,
  edit charged: [u32; n],
  edit clear: [u32; n],
  limits: ProofOnly<List<Limit>>,
) {
  proved require block.is_measured() and trimmed.is_measured() and @triggers.size == limits.size
  proved require every i, trigger in @triggers { is_bound_for(trigger, limits[i]) }
  claim every k in 0..n {
    charged[k] == @marked(old charged[k], block.shape(k), limits, limits.size)
      and clear[k] == @marked(old clear[k], trimmed.shape(k), limits, limits.size)
  }

  for at, trigger in @triggers {
    invariant every k in 0..n {
      charged[k] == @marked(old charged[k], block.shape(k), limits, at)
        and clear[k] == @marked(old clear[k], trimmed.shape(k), limits, at)
    }

    for k in 0..n {
      charged[k] = with_bit_if(charged[k], @bit, block.is_over(k, trigger))
      clear[k] = with_bit_if(clear[k], @bit, trimmed.is_over(k, trigger))
    }
  }
}

// The total that `add_to` would give a single parcel, worked out with a surcharge in each lane.
pub inline fn FeeTable.total_alone(self, base: u32, parcel: Block<1>) -> Int {
  proved require parcel.is_measured() and base <= max_cents + 1
  claim result == parcel.shape(0).total(@card, base) < 1 << 31

  spec surcharges = @card.surcharges
  var subtotal = base
  for number, group in @groups {
    invariant subtotal
      == base + parcel.shape(0).extra_cents(surcharges[..min(number * group_size, surcharges.size)])

    spec members = group_of(surcharges, number)
    excess = group.ceilings.excess(parcel)
    var sum: u32 = 0
    for k in 0..group_size {
      invariant sum == parcel.shape(0).extra_cents(members[..min(k, members.size)])

      sum += if excess[k] != 0 { group.cents[k] } else { 0 }
    }

    subtotal += sum
  }

  with_fuel(subtotal, @fuel)
}

pub inline fn with_fuel(subtotal: u32, fuel: BasisPoints) -> Int {
  claim result == subtotal + rules.fuel_on(subtotal, fuel)

  (Int(subtotal) * (10_000 + Int(fuel)) + 5_000) / 10_000
}

// The exact fuel is a multiple of 0.0001 cents, and the float is within 0.000001 of it. So adding
// 0.50005 and dropping the fraction rounds just as whole numbers would, with a half going up.
inline fn FeeTable.fuel_on(self, subtotal: u32) -> u32 {
  proved require subtotal <= max_subtotal
  claim result == rules.fuel_on(subtotal, @card.fuel) <= subtotal

  u32((F64(subtotal) * @fuel_rate + 0.50005).to_int_clamped(0, max_subtotal))
}
