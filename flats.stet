// A card's flat fees, which are the surcharges that even the smallest parcel triggers. They depend
// only on the address, so they can be worked out in advance.

import ./blocks { Block, Bound, Step }
import ./cards { Address, Parcel, RateCard, Surcharge, max_prices, max_surcharges }
import ./fees { FeeTable, max_extra }
import ./rules { Shape }
import ./zones { ByZone }

pub spec fn smallest() -> Shape { Shape { longest: 1, middle: 1, shortest: 1, grams: 1 } }

inline fn smallest_to(address: Address) -> Block<1> {
  claim result.is_measured() and result.shape(0) == smallest() and result.address(0) == address

  var block = Block<1> {}
  block.load(0, Parcel {
    sides: [1; 3],
    grams: 1,
    zone: address.zone,
    deadline: 0,
    to_home: address.is_home,
  })

  block.measure()
  block
}

pub fn is_flat(surcharge: Surcharge) -> Bool {
  claim result == not smallest().is_within(surcharge.over)

  block = smallest_to(Address { zone: 0, is_home: false })
  surcharge.over.any(limit => block.is_over(0, Bound(limit)))
}

// The bits and the cents of the flat fees that are paid at one address, and the step that their
// minimums raise a lighter parcel to.
pub data Flat { charged: u32, cents: u32, step: Step }

pub spec fn Flat.is_for(self, card: RateCard, address: Address) -> Bool {
  @charged == fees.charged_bits(card, smallest(), address)
    and @cents == smallest().extra_cents(card.surcharges, address) <= max_extra
    and @step == min(smallest().billed_steps(card, address) - 1, max_prices)
}

// Each zone has a Flat for other addresses, and then one for homes.
pub type Flats { table: ByZone<[Flat; 2]> }

pub inline fn Flats.at(self, address: Address) -> Flat {
  @table.at(address.zone)[Int(address.is_home)]
}

pub spec fn Flats.are_for(self, card: RateCard) -> Bool {
  opaque

  every address: Address { @at(address).is_for(card, address) }
}

pub fn Flats.new(card: RateCard) -> Flats {
  proved require card.surcharges.size <= max_surcharges
  claim result.are_for(card)

  fee_table = FeeTable(card)
  rows = List.filled_by(zones.count_for(card.surcharges), zone => [
    flat_for(fee_table, Address { zone: u8(zone), is_home: false }),
    flat_for(fee_table, Address { zone: u8(zone), is_home: true }),
  ])

  Flats { table: ByZone(rows) }
}

fn flat_for(fee_table: FeeTable, address: Address) -> Flat {
  claim result.is_for(fee_table.card, address)

  block = smallest_to(address)
  extras = fee_table.extras(block, block)
  Flat { charged: extras.charged[0], cents: extras.cents[0], step: extras.step[0] }
}
