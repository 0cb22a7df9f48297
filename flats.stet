// A card's flat fees, which are the surcharges that even the smallest parcel triggers. They depend
// only on the address, so they can be worked out in advance.

import lemmas
import ./blocks { Block, Step }
import ./cards { Address, Limit, Margin, Parcel, RateCard, Surcharge, max_prices, max_surcharges }
import ./fees { FeeTable, max_extra }
import ./rules { Shape }
import ./zones { ByZone }

pub spec fn smallest() -> Shape { Shape { longest: 1, middle: 1, shortest: 1, grams: 1 } }

inline fn smallest_to(address: Address) -> Block<1> {
  claim result.is_measured() and result.shape(0) == smallest() and result.address(0) == address

  var block = Block<1> {}
  block.load(0, Parcel {
    sides: [1; 3],
    grams: 1,
    zone: address.zone,
    deadline: 0,
    to_home: address.is_home,
  })

  block.measure()
  block
}

pub fn is_flat(surcharge: Surcharge) -> Bool {
  claim result == not smallest().is_within(surcharge.over)

  surcharge.over.any(limit => is_always_broken(limit))
}

fn is_always_broken(limit: Limit) -> Bool {
  claim result == (smallest().excess(limit) > 0)

  match limit {
    :longest_side(most) | :middle_side(most) | :shortest_side(most) | :weight(most) => most < 1
    :girth(most) => most < 4
    :length_plus_girth(most) => most < 5
  }
}

// The bits and the cents of the flat fees that are paid at one address, and the step that their
// minimums raise a lighter parcel to.
pub data Flat { charged: u32, cents: u32, step: Step }

pub spec fn Flat.is_for(self, card: RateCard, address: Address) -> Bool {
  @charged == fees.charged_bits(card, smallest(), address)
    and @cents == smallest().extra_cents(card.surcharges, address) <= max_extra
    and @step == min(smallest().billed_steps(card, address) - 1, max_prices)
}

// Each zone has a Flat for other addresses, and then one for homes.
pub type Flats { table: ByZone<[Flat; 2]> }

pub inline fn Flats.at(self, address: Address) -> Flat {
  @table.at(address.zone)[Int(address.is_home)]
}

pub spec fn Flats.are_for(self, card: RateCard) -> Bool {
  opaque

  every address: Address { @at(address).is_for(card, address) }
}

pub fn Flats.new(card: RateCard) -> Flats {
  proved require card.surcharges.size <= max_surcharges
  claim result.are_for(card)

  fee_table = FeeTable(card)
  count = zones.count_for(card.surcharges)
  rows = List.filled_by(count, zone => [
    flat_for(fee_table, Address { zone: u8(zone), is_home: false }),
    flat_for(fee_table, Address { zone: u8(zone), is_home: true }),
  ])

  flats = Flats { table: ByZone(rows) }
  prove every address: Address { flats.at(address).is_for(card, address) } by {
    // No surcharge tells the last row's zone from those after it.
    listed = Address { ..address, zone: u8(min(address.zone, count - 1)) }
    prove flats.at(address).is_for(card, listed)
    prove every surcharge in card.surcharges {
      rules.amount_in(surcharge, listed.zone) == rules.amount_in(surcharge, address.zone)
    }

    fees.same_triggers_are_charged_alike(card, smallest(), listed, smallest(), address)
  }

  flats
}

fn flat_for(fee_table: FeeTable, address: Address) -> Flat {
  claim result.is_for(fee_table.card, address)

  block = smallest_to(address)
  extras = fee_table.extras(block, block)
  Flat { charged: extras.charged[0], cents: extras.cents[0], step: extras.step[0] }
}

// Whether the surcharge is a flat fee, or this shape is within its limits.
pub spec fn is_foreseen(surcharge: Surcharge, shape: Shape) -> Bool {
  not smallest().is_within(surcharge.over) or shape.is_within(surcharge.over)
}

// A parcel that triggers only flat fees pays what the smallest does, and none of it narrowly. It's
// billed by its own weight and size if those meet their minimums.
pub proof fn flat_fees_are_all(card: RateCard, margin: Margin, shape: Shape, address: Address) {
  spec rounded = shape.rounded(card.side_step)
  spec steps = rounded.steps(card.weight_step, card.divisor)

  require shape.is_real(), smallest().billed_steps(card, address) <= steps
  require every surcharge in card.surcharges { is_foreseen(surcharge, rounded) }

  claim fees.charged_bits(card, rounded, address) == fees.charged_bits(card, smallest(), address)
  claim rounded.extra_cents(card.surcharges, address)
    == smallest().extra_cents(card.surcharges, address)
  claim fees.narrow_bits(card, margin, shape, address) == 0
  claim rounded.billed_steps(card, address) == steps and rounded.raised_by(card, address) is none

  rules.smaller_passes_more(smallest(), shape.rounded(card.side_step), card.surcharges)
  rules.smaller_passes_more(
    smallest(),
    shape.trimmed(margin).rounded(card.side_step),
    card.surcharges,
  )
  fees.same_triggers_are_charged_alike(
    card,
    shape.rounded(card.side_step),
    address,
    smallest(),
    address,
  )
  lemmas.same_bits_are_equal(fees.narrow_bits(card, margin, shape, address), u32(0))
}

// There are no flat fees to pay if a parcel pays nothing, or if the card has none.
pub proof fn none_is_charged(card: RateCard, shape: Shape, address: Address) {
  require smallest().fits_in(shape), card.surcharges.size <= max_surcharges
  require fees.charged_bits(card, shape, address) == 0
    or every surcharge in card.surcharges { smallest().is_within(surcharge.over) }
  claim fees.charged_bits(card, smallest(), address) == 0

  rules.smaller_passes_more(smallest(), shape, card.surcharges)
  prove every i in 0..card.surcharges.size { not smallest().pays(card.surcharges, i, address) } by {
    paid = shape.paid_for(card.surcharges, i, address)
    prove has_bit(fees.charged_bits(card, shape, address), paid)
      == shape.pays(card.surcharges, paid, address)
  }

  lemmas.same_bits_are_equal(fees.charged_bits(card, smallest(), address), u32(0))
}
