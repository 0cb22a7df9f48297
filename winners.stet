// Runs a batch through every card, and keeps each parcel's cheapest offer.

import ./bases { BaseTable, refused }
import ./blocks { Block, Row, lanes }
import ./cards { Parcel }
import ./fees { FeeTable }

// One card, ready to price with.
pub data Tariff { bases: BaseTable, fees: FeeTable }

// The best offers for one block. Where `cell` is `refused` there was none, and the rest mean
// nothing.
pub data Winners {
  card: Row = [0; lanes],
  service: Row = [0; lanes],
  cell: Row = [refused; lanes],
  step: Row = [0; lanes],
  charged: Row = [0; lanes],
  narrow: Row = [0; lanes],
  fuel: Row = [0; lanes],
  total: Row = [0xffff_ffff; lanes],
}

// Parcel n's answer is in lane n % lanes of item n / lanes.
pub fn find(tariffs: [Tariff], parcels: [Parcel]) -> List<Winners> {
  var found = List<Winners>()
  found.reserve(parcels.size.ceil_div(lanes))
  whole = parcels.size - parcels.size % lanes
  add_blocks(tariffs, parcels[..whole], edit found)

  if whole < parcels.size {
    // The spare lanes repeat a parcel, and their answers are never read.
    var padded = [parcels[whole]; lanes]
    padded[..parcels.size - whole].copy_from(parcels[whole..])
    add_blocks(tariffs, padded, edit found)
  }

  found
}

simd fn add_blocks(tariffs: [Tariff], parcels: [Parcel], edit found: List<Winners>) {
  require parcels.size % lanes == 0

  var block = Block {}
  for start in 0..parcels.size by lanes {
    block.measure(parcels[start..start + lanes])
    var winners = Winners {}
    for card, tariff in tariffs { winners.consider(u32(card), tariff, block) }
    found.push(winners)
  }
}

inline fn Winners.consider(edit self, card: u32, tariff: Tariff, block: Block) {
  offers = tariff.bases.cheapest(block)
  var base: Row = [0; lanes]
  for k in 0..lanes { base[k] = bases.cents_in(offers.cell[k]) }
  bills = tariff.fees.add_to(base, block)

  for k in 0..lanes {
    // A tie stays with the earlier card.
    wins = (offers.cell[k] != refused) & (bills.total[k] < @total[k])
    @card[k] = if wins { card } else { @card[k] }
    @service[k] = if wins { offers.service[k] } else { @service[k] }
    @cell[k] = if wins { offers.cell[k] } else { @cell[k] }
    @step[k] = if wins { offers.step[k] } else { @step[k] }
    @charged[k] = if wins { bills.charged[k] } else { @charged[k] }
    @narrow[k] = if wins { bills.narrow[k] } else { @narrow[k] }
    @fuel[k] = if wins { bills.fuel[k] } else { @fuel[k] }
    @total[k] = if wins { bills.total[k] } else { @total[k] }
  }
}
