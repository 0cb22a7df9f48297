// Works out one card's surcharges, billed weights and fuel for a block of parcels.

part proofs/fees

import ./blocks { Block, Bound, Ceilings, Step, fits_a_lane, with_bit_if }
import ./cards {
  Address, BasisPoints, Cents, Limit, Margin, RateCard, Surcharge, max_cents, max_prices,
  max_surcharges,
}
import ./groups
import ./rules { Shape }
import ./shortcuts { Shortcut }
import ./weights { Raiser, Weigher }
import ./zones { ByZone }

pub type FeeTable {
  fees: List<Fee>,
  weigher: Weigher,
  home_bits: u32,       // The fees that are for homes only.
  shortcut: Shortcut?,  // A card has one if it uses no terms.
  pub readonly fuel: BasisPoints,
  fuel_rate: F64,
  pub readonly card: ProofOnly<RateCard>,
}
  claim @fuel == @card.fuel and identical(@fuel_rate, F64(@fuel) / 10_000.0)
  claim @fees.size == @card.surcharges.size <= max_surcharges
  claim every i, fee in @fees { fee.stands_for(@card.surcharges, i) }
  claim @weigher.card == @card and are_home_bits(@home_bits, @card.surcharges, @fees.size)
  claim if @shortcut is some(quick) { quick.card == @card }

// `rivals` has the bits of the fees that would be paid in its place.
type Fee { bit: u32, cents: ByZone<Cents>, rivals: ByZone<u32>, triggers: List<Bound> }

pub fn FeeTable.new(card: RateCard) -> FeeTable {
  proved require card.surcharges.size <= max_surcharges
  claim result.card == card

  amounts = card.surcharges.map(surcharge => zones.amounts_of(surcharge))
  fees = List.filled_by(card.surcharges.size, index => Fee {
    bit: u32(1) << index,
    cents: amounts[index],
    rivals: groups.rivals_of(card.surcharges, amounts, index),
    triggers: card.surcharges[index].over.map(limit => Bound(limit)),
  })

  var home_bits: u32 = 0
  for index, surcharge in card.surcharges {
    invariant are_home_bits(home_bits, card.surcharges, index)

    home_bits = with_bit_if(home_bits, u32(1) << index, surcharge.homes_only)
  }

  FeeTable {
    fees,
    weigher: Weigher(card),
    home_bits,
    shortcut: shortcuts.for_card(card),
    fuel: card.fuel,
    fuel_rate: F64(card.fuel) / 10_000.0,
    card: proof_only(card),
  }
}

// The surcharges that a shape is over a limit of, once the card has measured it.
pub spec fn over_bits(card: RateCard, shape: Shape) -> u32 {
  opaque

  claim every i in 0..max_surcharges {
    has_bit(result, i)
      == (i < card.surcharges.size and not shape.is_within(card.surcharges[i].over))
  }

  bits_past(shape, card.surcharges, card.surcharges.size)
}

// The surcharges that it pays.
pub spec fn charged_bits(card: RateCard, shape: Shape, address: Address) -> u32 {
  opaque

  claim every i in 0..max_surcharges {
    has_bit(result, i) == (i < card.surcharges.size and shape.pays(card.surcharges, i, address))
  }

  bits_paid(shape, card.surcharges, address, card.surcharges.size)
}

// Of the surcharges that it pays and the one that raised its weight, those that `trimmed` escapes.
pub spec fn escaped_bits(card: RateCard, shape: Shape, trimmed: Shape, address: Address) -> u32 {
  (charged_bits(card, shape, address) | weights.bit_at(shape.raised_by(card, address)))
    & ~over_bits(card, trimmed)
}

// For a shape as it was entered.
pub spec fn narrow_bits(card: RateCard, margin: Margin, shape: Shape, address: Address) -> u32 {
  trimmed = shape.trimmed(margin).rounded(card.side_step)
  escaped_bits(card, shape.rounded(card.side_step), trimmed, address)
}

// Parcels that trigger the same surcharges, at the same amounts, are billed alike for them.
pub proof fn same_triggers_are_charged_alike(
  card: RateCard,
  a: Shape,
  a_address: Address,
  b: Shape,
  b_address: Address,
) {
  require every surcharge in card.surcharges {
    a.triggers(surcharge, a_address) == b.triggers(surcharge, b_address)
      and rules.amount_in(surcharge, a_address.zone) == rules.amount_in(surcharge, b_address.zone)
  }

  spec size = card.surcharges.size
  claim charged_bits(card, a, a_address) == charged_bits(card, b, b_address)
  claim a.extra_cents(card.surcharges, a_address) == b.extra_cents(card.surcharges, b_address)
  claim a.strictest(card.surcharges, a_address, size)
    == b.strictest(card.surcharges, b_address, size)

  rules.same_triggers_cost_the_same(
    card.surcharges, a, a_address, b, b_address, card.surcharges.size,
  )
}

// What a card's surcharges come to, and the weight that they leave to be billed.
// In `charged` and `narrow`, bit n stands for surcharge n. One that isn't charged can be narrow
// only if it raised the weight.
pub data Extras<n> {
  charged: [u32; n],
  narrow: [u32; n],
  cents: [u32; n],
  step: [Step; n],
  raised_by: [Raiser; n],
}

// A price has 24 bits, so with every surcharge a subtotal is under 2^30, and with 100% fuel under
// 2^31. The sums of them therefore never wrap, and `+%` only spares them a test in each lane.
pub const max_extra = max_cents * max_surcharges
const max_subtotal = (max_cents + 1) * (max_surcharges + 1)

pub spec fn Extras.is_right(
  self,
  k: Int,
  card: RateCard,
  shape: Shape,
  trimmed: Shape,
  address: Address,
) -> Bool {
  require 0 <= k < n

  raiser = weights.bit_at(weights.raiser_position(@raised_by[k]))
  @charged[k] == charged_bits(card, shape, address)
    and @narrow[k] == (charged_bits(card, shape, address) | raiser) & ~over_bits(card, trimmed)
    and @cents[k] == shape.extra_cents(card.surcharges, address) <= max_extra
    and weights.are_billed(@step[k], @raised_by[k], card, shape, address)
}

// `trimmed` has the block's parcels with the margin taken off. The card has measured both.
pub inline fn FeeTable.extras<n>(self, block: Block<n>, trimmed: Block<n>) -> Extras<n> {
  proved require block.is_measured() and trimmed.is_measured()
  claim every k in 0..n {
    result.is_right(k, @card, block.shape(k), trimmed.shape(k), block.address(k))
  }

  // The fees whose limits each parcel is over, and those that it's still over once it's trimmed.
  spec surcharges = @card.surcharges
  var over = [u32(0); n], still_over = [u32(0); n]
  for index, fee in @fees {
    invariant every k in 0..n {
      over[k] == bits_past(block.shape(k), surcharges, index)
        and still_over[k] == bits_past(trimmed.shape(k), surcharges, index)
    }

    fee.mark(block, trimmed, edit over, edit still_over, proof_only(surcharges[index].over))
  }

  var triggered = [u32(0); n]
  for k in 0..n {
    triggered[k] = if block.to_home[k] { over[k] } else { over[k] & ~@home_bits }
  }

  (charged, cents) = if @shortcut is some(quick) {
    prove every k in 0..n {
      over[k] == bits_paid(block.shape(k), surcharges, block.address(k), surcharges.size)
    } by {
      termless_pays_all(block.shape(k), surcharges, block.address(k), surcharges.size)
    }

    (over, quick.cents_for(over, block))
  } else {
    @paid_of(triggered, block)
  }

  // Trimming triggers no new rival, so a fee that's paid is escaped only by passing its limits.
  billed = @weigher.weigh(block, triggered)
  var narrow = [u32(0); n]
  for k in 0..n {
    narrow[k] = (charged[k] | weights.bit_of(billed.raised_by[k])) & ~still_over[k]
  }

  Extras { charged, narrow, cents, step: billed.step, raised_by: billed.raised_by }
}

// The bits and the cents of those triggered fees that no triggered rival is paid in place of.
inline fn FeeTable.paid_of<n>(self, triggered: [u32; n], block: Block<n>) -> ([u32; n], [u32; n]) {
  spec surcharges = @card.surcharges
  proved require every k in 0..n {
    weights.are_triggers(triggered[k], surcharges, block.shape(k), block.address(k))
  }

  claim every k in 0..n {
    result.0[k] == bits_paid(block.shape(k), surcharges, block.address(k), surcharges.size)
      and result.1[k] == block.shape(k).extra_cents(surcharges, block.address(k))
  }

  var charged = [u32(0); n], cents = [u32(0); n]
  for index, fee in @fees {
    invariant every k in 0..n {
      charged[k] == bits_paid(block.shape(k), surcharges, block.address(k), index)
        and cents[k] == block.shape(k).first_cents(surcharges, block.address(k), index)
    }

    (amount, rivals) = (fee.cents.fetch(block.zone), fee.rivals.fetch(block.zone))
    for k in 0..n {
      invariant every j in 0..n {
        count = if j < k { index + 1 } else { index }
        charged[j] == bits_paid(block.shape(j), surcharges, block.address(j), count)
          and cents[j] == block.shape(j).first_cents(surcharges, block.address(j), count)
      }

      is_paid = (triggered[k] & (rivals[k] | fee.bit)) == fee.bit
      proof unrivaled_is_paid(
        triggered[k],
        rivals[k],
        surcharges,
        index,
        block.shape(k),
        block.address(k),
      )
      charged[k] = with_bit_if(charged[k], fee.bit, is_paid)
      cents[k] = if is_paid { cents[k] +% amount[k] } else { cents[k] }
    }
  }

  (charged, cents)
}

// Sets the fee's bit in `over` for the lanes that are over one of its limits, and in `still_over`
// for those that still are when they're trimmed.
inline fn Fee.mark<n>(
  self,
  block: Block<n>,
  trimmed: Block<n>,
  edit over: [u32; n],
  edit still_over: [u32; n],
  limits: ProofOnly<List<Limit>>,
) {
  proved require block.is_measured() and trimmed.is_measured() and @triggers.size == limits.size
  proved require every i, trigger in @triggers { is_bound_for(trigger, limits[i]) }
  claim every k in 0..n {
    over[k] == @marked(old over[k], block.shape(k), limits, limits.size)
      and still_over[k] == @marked(old still_over[k], trimmed.shape(k), limits, limits.size)
  }

  for at, trigger in @triggers {
    invariant every k in 0..n {
      over[k] == @marked(old over[k], block.shape(k), limits, at)
        and still_over[k] == @marked(old still_over[k], trimmed.shape(k), limits, at)
    }

    for k in 0..n {
      over[k] = with_bit_if(over[k], @bit, block.is_over(k, trigger))
      still_over[k] = with_bit_if(still_over[k], @bit, trimmed.is_over(k, trigger))
    }
  }
}

// The step and the cents that `extras` would give a single parcel.
pub inline fn FeeTable.extras_alone(self, parcel: Block<1>) -> (Step, u32) {
  spec shape = parcel.shape(0)
  spec address = parcel.address(0)
  proved require parcel.is_measured()
  claim result.0 == min(shape.billed_steps(@card, address) - 1, max_prices)
  claim result.1 == shape.extra_cents(@card.surcharges, address) <= max_extra

  if @shortcut is some(quick) {
    return (@weigher.step_alone(parcel), quick.cents_alone(parcel))
  }

  extras = @extras(parcel, parcel)
  (extras.step[0], extras.cents[0])
}

pub inline fn total_with_fuel(subtotal: u32, fuel: BasisPoints) -> Int {
  claim result == subtotal + rules.fuel_on(subtotal, fuel)

  (Int(subtotal) * (10_000 + Int(fuel)) + 5_000) / 10_000
}

// The exact fuel is a multiple of 0.0001 cents, and the float is within 0.000001 of it. So adding
// 0.50005 and dropping the fraction rounds just as whole numbers would, with a half going up.
pub inline fn FeeTable.fuel_on(self, subtotal: u32) -> u32 {
  proved require subtotal <= max_subtotal
  claim result == rules.fuel_on(subtotal, @card.fuel) <= subtotal

  u32((F64(subtotal) * @fuel_rate + 0.50005).to_int_clamped(0, max_subtotal))
}
