// The fees that are charted, and what they come to at each address. A flat fee is a surcharge that
// even the smallest parcel is over a limit of. It depends only on the address, so the chart can
// hold it.

part proofs/flats

import ./blocks { Block, Step }
import ./cards { Address, Limit, Margin, Parcel, RateCard, Surcharge, max_prices, max_surcharges }
import ./fees { FeeTable, max_extra }
import ./rules { Shape }
import ./zones { ByZone }

// This alone decides which fees are charted. Charting one makes each batch keep its addresses.
// That slowed a caller who uses no terms by up to a quarter, when its flat fee was seldom chosen.
// So such a card's flat fees are left out, and are priced in full like its other surcharges.
pub fn is_charted_fee(card: RateCard, surcharge: Surcharge) -> Bool {
  is_flat(surcharge) and cards.uses_terms(card)
}

fn has_charted_fee(card: RateCard) -> Bool {
  card.surcharges.any(surcharge => is_charted_fee(card, surcharge))
}

fn is_flat(surcharge: Surcharge) -> Bool {
  claim result == not smallest().is_within(surcharge.over)

  surcharge.over.any(limit => is_always_broken(limit))
}

fn is_always_broken(limit: Limit) -> Bool {
  claim result == (smallest().excess(limit) > 0)

  match limit {
    :longest_side(most) | :middle_side(most) | :shortest_side(most) | :weight(most) => most < 1
    :girth(most) => most < 4
    :length_plus_girth(most) => most < 5
  }
}

spec fn smallest() -> Shape { Shape { longest: 1, middle: 1, shortest: 1, grams: 1 } }

spec fn nothing() -> Shape { Shape { longest: 0, middle: 0, shortest: 0, grams: 0 } }

// For the claims, a shape that's over the limits of just the charted fees. So the chart's prices
// are those that the rules give it.
pub spec fn probe(card: RateCard) -> Shape {
  opaque

  claim result.fits_in(smallest())
  claim every surcharge in card.surcharges {
    is_charted_fee(card, surcharge) == not result.is_within(surcharge.over)
  }

  if has_charted_fee(card) { smallest() } else { nothing() }
}

// The bits and the cents of the charted fees that are paid at one address, and the step that their
// minimums raise a lighter parcel to.
pub data Flat { charged: u32, cents: u32, step: Step }

pub spec fn Flat.is_for(self, card: RateCard, address: Address) -> Bool {
  @charged == fees.charged_bits(card, probe(card), address)
    and @cents == probe(card).extra_cents(card.surcharges, address) <= max_extra
    and @step == min(probe(card).billed_steps(card, address) - 1, max_prices)
}

// Each zone has a Flat for other addresses, and then one for homes.
pub type Flats { table: ByZone<[Flat; 2]> }

pub inline fn Flats.at(self, address: Address) -> Flat {
  @table.at(address.zone)[Int(address.is_home)]
}

pub spec fn Flats.are_for(self, card: RateCard) -> Bool {
  opaque

  every address: Address { @at(address).is_for(card, address) }
}

pub fn Flats.new(card: RateCard) -> Flats {
  proved require card.surcharges.size <= max_surcharges
  claim result.are_for(card)

  // A quick path, since there's no need to build a FeeTable to find that nothing is paid.
  if not has_charted_fee(card) {
    unpaid = Flat { charged: 0, cents: 0, step: 0 }
    prove every address: Address { unpaid.is_for(card, address) } by {
      probe_pays_nothing(card, address, card.surcharges.size)
    }

    return Flats { table: ByZone([[unpaid, unpaid]]) }
  }

  fee_table = FeeTable(card)
  count = zones.count_for(card.surcharges)
  rows = List.filled_by(count, zone => [
    flat_for(fee_table, Address { zone: u8(zone), is_home: false }),
    flat_for(fee_table, Address { zone: u8(zone), is_home: true }),
  ])

  flats = Flats { table: ByZone(rows) }
  prove every address: Address { flats.at(address).is_for(card, address) } by {
    // No surcharge tells the last row's zone from those after it.
    listed = Address { ..address, zone: u8(min(address.zone, count - 1)) }
    prove flats.at(address).is_for(card, listed)
    prove every surcharge in card.surcharges {
      rules.amount_in(surcharge, listed.zone) == rules.amount_in(surcharge, address.zone)
    }

    fees.same_triggers_are_charged_alike(card, probe(card), listed, probe(card), address)
  }

  flats
}

fn flat_for(fee_table: FeeTable, address: Address) -> Flat {
  proved require has_charted_fee(fee_table.card)
  claim result.is_for(fee_table.card, address)

  block = smallest_to(address)
  extras = fee_table.extras(block, block)
  Flat { charged: extras.charged[0], cents: extras.cents[0], step: extras.step[0] }
}

inline fn smallest_to(address: Address) -> Block<1> {
  claim result.is_measured() and result.shape(0) == smallest() and result.address(0) == address

  var block = Block<1> {}
  block.load(0, Parcel {
    sides: [1; 3],
    grams: 1,
    zone: address.zone,
    deadline: 0,
    to_home: address.is_home,
  })

  block.measure()
  block
}

// Whether the surcharge is charted, or this shape is within its limits.
pub spec fn is_foreseen(card: RateCard, surcharge: Surcharge, shape: Shape) -> Bool {
  not probe(card).is_within(surcharge.over) or shape.is_within(surcharge.over)
}
