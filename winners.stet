// Prices a block of parcels in full on every card, and keeps each parcel's cheapest offer.

import ./bases { BaseTable, Bases, max_services, refused }
import ./blocks { Block, Step }
import ./cards { Margin, RateCard }
import ./fees { FeeTable }

// Some services of one card, ready to price with. Services are numbered from 0 across all of the
// cards, and these are numbered from `first_service`.
pub type Tariff { first_service: u32, bases: BaseTable, fees: FeeTable }

// The cards have to have passed `cards.check`.
pub fn tariffs_of(cards: [RateCard], margin: Margin) -> List<Tariff> {
  var tariffs = List<Tariff>(), count = 0
  for card in cards {
    for services in card.services.chunks(max_services) {
      table = BaseTable(card, services)
      tariffs.push(Tariff { first_service: u32(count), bases: table, fees: FeeTable(card, margin) })
      count += services.size
    }
  }

  tariffs
}

// A parcel's best offer. If `cell` is `refused` there was none, and the rest mean nothing.
pub data Winner {
  service: u32,
  cell: u32,
  step: Step,
  charged: u32,
  narrow: u32,
  fuel: u32,
  total: u32,
}

const no_total: u32 = 0xffff_ffff  // Dearer than any offer.

// The best offers so far for one block, with a row for each of a Winner's fields.
type Winners<n> {
  service: [u32; n] = [0; n],
  cell: [u32; n] = [refused; n],
  step: [Step; n] = [0; n],
  charged: [u32; n] = [0; n],
  narrow: [u32; n] = [0; n],
  fuel: [u32; n] = [0; n],
  total: [u32; n] = [no_total; n],
}

// Measures the block, and adds a Winner for each of its first `count` lanes.
pub simd fn add_for<n>(
  edit block: Block<n>,
  count: Size,
  tariffs: [Tariff],
  edit found: List<Winner>,
) {
  require count <= n

  block.measure()
  var winners = Winners<n> {}
  for tariff in tariffs {
    winners.consider(tariff, tariff.bases.cheapest(block), block)
  }

  for k in 0..count { found.push(winners.in_lane(k)) }
}

// The Winner for a single parcel that has been measured. Only the cheapest total is itemized.
pub inline fn for_one(parcel: Block<1>, tariffs: [Tariff]) -> Winner {
  var lowest: Int = no_total, best: Size = 0
  for index, tariff in tariffs {
    cell = tariff.bases.cheapest_alone(parcel).cell[0]
    total = tariff.fees.total_alone(bases.cents_in(cell), parcel)
    wins = (cell != refused) & (total < lowest)
    lowest = if wins { total } else { lowest }
    best = if wins { index } else { best }
  }

  var winners = Winners<1> {}
  if lowest != no_total {
    winners.consider(tariffs[best], tariffs[best].bases.cheapest_alone(parcel), parcel)
  }

  winners.in_lane(0)
}

inline fn Winners.consider(edit self, tariff: Tariff, offers: Bases<n>, block: Block<n>) {
  var base = [u32(0); n]
  for k in 0..n { base[k] = bases.cents_in(offers.cell[k]) }
  bills = tariff.fees.add_to(base, block)

  for k in 0..n {
    // A tie stays with the earlier tariff.
    wins = (offers.cell[k] != refused) & (bills.total[k] < @total[k])
    @service[k] = if wins { tariff.first_service +% offers.service[k] } else { @service[k] }
    @cell[k] = if wins { offers.cell[k] } else { @cell[k] }
    @step[k] = if wins { offers.step[k] } else { @step[k] }
    @charged[k] = if wins { bills.charged[k] } else { @charged[k] }
    @narrow[k] = if wins { bills.narrow[k] } else { @narrow[k] }
    @fuel[k] = if wins { bills.fuel[k] } else { @fuel[k] }
    @total[k] = if wins { bills.total[k] } else { @total[k] }
  }
}

inline fn Winners.in_lane(self, k: Size) -> Winner {
  Winner {
    service: @service[k],
    cell: @cell[k],
    step: @step[k],
    charged: @charged[k],
    narrow: @narrow[k],
    fuel: @fuel[k],
    total: @total[k],
  }
}
