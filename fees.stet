// Adds one card's surcharges and fuel to the base prices of a block of parcels.

import ./blocks { Block, Bound, Ceilings, with_bit_if }
import ./cards { BasisPoints, Cents, Margin, RateCard, max_cents, max_surcharges }

// `fees` and `groups` are the same surcharges, in the forms for a block and for a single parcel.
pub type FeeTable { fees: List<Fee>, groups: List<Group>, fuel: BasisPoints, fuel_rate: F64 }

const group_size = 8

type Group { ceilings: Ceilings<group_size>, cents: [Cents; group_size] }

type Fee { bit: u32, cents: Cents, triggers: List<Trigger> }

// A parcel that's over `limit` pays the fee, and one that's over `relaxed` too wasn't close.
type Trigger { limit: Bound, relaxed: Bound }

// The card has to have passed `cards.check`.
pub fn FeeTable.new(card: RateCard, margin: Margin) -> FeeTable {
  fees = List.filled_by(card.surcharges.size, index => {
    surcharge = card.surcharges[index]
    triggers = surcharge.over.map(limit => {
      Trigger { limit: Bound(limit), relaxed: Bound(limit).relaxed(margin) }
    })

    Fee { bit: u32(1) << index, cents: surcharge.cents, triggers }
  })

  groups = card.surcharges.chunks(group_size).map(surcharges => {
    var group = Group { ceilings: Ceilings(), cents: [0; group_size] }
    for k, surcharge in surcharges {
      group.ceilings.add(k, surcharge.over)
      group.cents[k] = surcharge.cents
    }

    group
  })

  FeeTable { fees, groups, fuel: card.fuel, fuel_rate: F64(card.fuel) / 10_000.0 }
}

// In `charged` and `narrow`, bit n stands for the card's surcharge n.
pub data Bills<n> { charged: [u32; n], narrow: [u32; n], fuel: [u32; n], total: [u32; n] }

// A base has 24 bits, so with every surcharge this is under 2^30, and with 100% fuel under 2^31.
// The sums below therefore never wrap, and `+%` only spares them a test in each lane.
const max_subtotal = (max_cents + 1) * (max_surcharges + 1)

pub inline fn FeeTable.add_to<n>(self, base: [u32; n], block: Block<n>) -> Bills<n> {
  proved require block.is_measured()

  var subtotal = base, charged = [u32(0); n], clear = [u32(0); n]
  for fee in @fees {
    for trigger in fee.triggers {
      for k in 0..n {
        charged[k] = with_bit_if(charged[k], fee.bit, block.is_over(k, trigger.limit))
        clear[k] = with_bit_if(clear[k], fee.bit, block.is_over(k, trigger.relaxed))
      }
    }

    for k in 0..n {
      subtotal[k] = if (charged[k] & fee.bit) != 0 { subtotal[k] +% fee.cents } else { subtotal[k] }
    }
  }

  var narrow = [u32(0); n], fuel = [u32(0); n], total = [u32(0); n]
  for k in 0..n {
    narrow[k] = charged[k] & ~clear[k]
    fuel[k] = @fuel_on(subtotal[k])
    total[k] = subtotal[k] +% fuel[k]
  }

  Bills { charged, narrow, fuel, total }
}

// The total that `add_to` would give a single parcel, worked out with a surcharge in each lane.
pub inline fn FeeTable.total_alone(self, base: u32, parcel: Block<1>) -> Int {
  proved require parcel.is_measured()

  var subtotal = base
  for group in @groups {
    excess = group.ceilings.excess(parcel)
    var sum: u32 = 0
    for k in 0..group_size {
      sum += if excess[k] != 0 { group.cents[k] } else { 0 }
    }

    subtotal += sum
  }

  with_fuel(subtotal, @fuel)
}

pub inline fn with_fuel(subtotal: u32, fuel: BasisPoints) -> Int {
  (Int(subtotal) * (10_000 + Int(fuel)) + 5_000) / 10_000
}

// The exact fuel is a multiple of 0.0001 cents, and the float is within 0.000001 of it. So adding
// 0.50005 and dropping the fraction rounds just as whole numbers would, with a half going up.
inline fn FeeTable.fuel_on(self, subtotal: u32) -> u32 {
  u32((F64(subtotal) * @fuel_rate + 0.50005).to_int_clamped(0, max_subtotal))
}
