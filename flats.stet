// A card's flat fees, which are the surcharges that even the smallest parcel triggers. They depend
// only on the address, so they can be worked out in advance.
//
// That's only done for a card that uses a surcharge's other terms. It makes each batch keep its
// addresses, which would slow a caller who uses none, and whose flat fee is seldom chosen.

part proofs/flats

import ./blocks { Block, Step }
import ./cards { Address, Limit, Margin, Parcel, RateCard, Surcharge, max_prices, max_surcharges }
import ./fees { FeeTable, max_extra }
import ./rules { Shape }
import ./zones { ByZone }

spec fn smallest() -> Shape { Shape { longest: 1, middle: 1, shortest: 1, grams: 1 } }

// The shape whose surcharges are worked out in advance. One of all zeros triggers none.
pub spec fn probe(card: RateCard) -> Shape {
  opaque

  claim result.fits_in(smallest())

  if fees.uses_terms(card) {
    smallest()
  } else {
    Shape { longest: 0, middle: 0, shortest: 0, grams: 0 }
  }
}

inline fn smallest_to(address: Address) -> Block<1> {
  claim result.is_measured() and result.shape(0) == smallest() and result.address(0) == address

  var block = Block<1> {}
  block.load(0, Parcel {
    sides: [1; 3],
    grams: 1,
    zone: address.zone,
    deadline: 0,
    to_home: address.is_home,
  })

  block.measure()
  block
}

// Whether this surcharge of the card's is worked out in advance.
pub fn is_flat(card: RateCard, surcharge: Surcharge) -> Bool {
  claim result == not probe(card).is_within(surcharge.over)

  surcharge.over.any(limit => is_always_broken(limit)) and fees.uses_terms(card)
}

fn is_always_broken(limit: Limit) -> Bool {
  claim result == (smallest().excess(limit) > 0)

  match limit {
    :longest_side(most) | :middle_side(most) | :shortest_side(most) | :weight(most) => most < 1
    :girth(most) => most < 4
    :length_plus_girth(most) => most < 5
  }
}

// The bits and the cents of the flat fees that are paid at one address, and the step that their
// minimums raise a lighter parcel to.
pub data Flat { charged: u32, cents: u32, step: Step }

pub spec fn Flat.is_for(self, card: RateCard, address: Address) -> Bool {
  @charged == fees.charged_bits(card, probe(card), address)
    and @cents == probe(card).extra_cents(card.surcharges, address) <= max_extra
    and @step == min(probe(card).billed_steps(card, address) - 1, max_prices)
}

// Each zone has a Flat for other addresses, and then one for homes.
pub type Flats { table: ByZone<[Flat; 2]> }

pub inline fn Flats.at(self, address: Address) -> Flat {
  @table.at(address.zone)[Int(address.is_home)]
}

pub spec fn Flats.are_for(self, card: RateCard) -> Bool {
  opaque

  every address: Address { @at(address).is_for(card, address) }
}

pub fn Flats.new(card: RateCard) -> Flats {
  proved require card.surcharges.size <= max_surcharges
  claim result.are_for(card)

  if not fees.uses_terms(card) {
    nothing = Flat { charged: 0, cents: 0, step: 0 }
    prove every address: Address { nothing.is_for(card, address) } by {
      zeros_pay_nothing(card, address, card.surcharges.size)
    }

    return Flats { table: ByZone([[nothing, nothing]]) }
  }

  fee_table = FeeTable(card)
  count = zones.count_for(card.surcharges)
  rows = List.filled_by(count, zone => [
    flat_for(fee_table, Address { zone: u8(zone), is_home: false }),
    flat_for(fee_table, Address { zone: u8(zone), is_home: true }),
  ])

  flats = Flats { table: ByZone(rows) }
  prove every address: Address { flats.at(address).is_for(card, address) } by {
    // No surcharge tells the last row's zone from those after it.
    listed = Address { ..address, zone: u8(min(address.zone, count - 1)) }
    prove flats.at(address).is_for(card, listed)
    prove every surcharge in card.surcharges {
      rules.amount_in(surcharge, listed.zone) == rules.amount_in(surcharge, address.zone)
    }

    fees.same_triggers_are_charged_alike(card, probe(card), listed, probe(card), address)
  }

  flats
}

fn flat_for(fee_table: FeeTable, address: Address) -> Flat {
  proved require fees.uses_terms(fee_table.card)
  claim result.is_for(fee_table.card, address)

  block = smallest_to(address)
  extras = fee_table.extras(block, block)
  Flat { charged: extras.charged[0], cents: extras.cents[0], step: extras.step[0] }
}

// Whether the surcharge is a flat fee, or this shape is within its limits.
pub spec fn is_foreseen(card: RateCard, surcharge: Surcharge, shape: Shape) -> Bool {
  not probe(card).is_within(surcharge.over) or shape.is_within(surcharge.over)
}
