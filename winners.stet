// Prices a block of parcels in full on every card, and keeps each parcel's cheapest offer.

import ./bases { BaseTable, Bases }
import ./blocks { Block, Step }
import ./cards { Margin, Parcel, RateCard, are_usable }
import ./fees { FeeTable }
import ./grids { max_services, refused }
import ./picks { Pick }

const lanes = 32

// Some services of one card, ready to price with. Services are numbered from 0 across all of the
// cards, and these are numbered from `first_service`.
pub type Tariff { first_service: u32, bases: BaseTable, fees: FeeTable }

pub fn tariffs_of(cards: [RateCard], margin: Margin) -> List<Tariff> {
  proved require are_usable(cards)

  var tariffs = List<Tariff>(), count = 0
  for card in cards {
    for services in card.services.chunks(max_services) {
      table = BaseTable(card, services)
      tariffs.push(Tariff { first_service: u32(count), bases: table, fees: FeeTable(card, margin) })
      count += services.size
    }
  }

  tariffs
}

// A parcel's best offer, in a form that holds any. `cell` is one of a BaseTable's.
pub data Winner {
  service: u32,
  cell: u32,
  step: Step,
  charged: u32,
  narrow: u32,
  fuel: u32,
  total: u32,
}

const no_total: u32 = 0xffff_ffff  // Dearer than any offer.

// The best offers so far for one block, with a row for each of a Winner's fields.
type Winners<n> {
  service: [u32; n] = [0; n],
  cell: [u32; n] = [refused; n],
  step: [Step; n] = [0; n],
  charged: [u32; n] = [0; n],
  narrow: [u32; n] = [0; n],
  fuel: [u32; n] = [0; n],
  total: [u32; n] = [no_total; n],
}

// Parcels that are waiting to be priced in full, and the places of their picks.
pub type Queue { block: Block<lanes> = Block {}, places: [Size; lanes] = [0; lanes], size: Int = 0 }
  where 0 <= size <= lanes

pub fn Queue.new() -> Queue { Queue {} }

pub inline fn Queue.is_full(self) -> Bool { @size == lanes }

pub inline fn Queue.push(edit self, parcel: Parcel, place: Size) {
  require @size < lanes

  @block.load(@size, parcel)
  @places[@size] = place
  @size += 1
}

// Empties the queue, and sets each parcel's pick. An offer that doesn't fit goes in `overflow`.
pub simd fn Queue.price(
  edit self,
  tariffs: [Tariff],
  edit chosen: [Pick],
  edit overflow: List<Winner>,
) {
  if @size == 0 { return }

  @block.measure()
  var winners = Winners<lanes> {}
  for tariff in tariffs {
    winners.consider(tariff, tariff.bases.cheapest(@block), @block)
  }

  packed = winners.packed()
  for k in 0..@size {
    chosen[@places[k]] = if packed[k] == picks.unknown {
      winners.set_aside(k, edit overflow)
    } else {
      packed[k]
    }
  }

  @size = 0
}

// Like `Queue.price`, for a single parcel that has been measured. It only itemizes the cheapest.
pub inline fn price_alone(
  parcel: Block<1>,
  tariffs: [Tariff],
  edit overflow: List<Winner>,
) -> Pick {
  proved require parcel.is_measured() and parcel.shape(0).grams > 0

  var lowest: Int = no_total, best: Size = 0
  for index, tariff in tariffs {
    cell = tariff.bases.cheapest_alone(parcel).cell[0]
    total = tariff.fees.total_alone(grids.cents_in(cell), parcel)
    wins = (cell != refused) & (total < lowest)
    lowest = if wins { total } else { lowest }
    best = if wins { index } else { best }
  }

  if lowest == no_total { return picks.no_offer }

  var winners = Winners<1> {}
  winners.consider(tariffs[best], tariffs[best].bases.cheapest_alone(parcel), parcel)
  pick = winners.packed()[0]
  if pick == picks.unknown { winners.set_aside(0, edit overflow) } else { pick }
}

inline fn Winners.consider(edit self, tariff: Tariff, offers: Bases<n>, block: Block<n>) {
  proved require block.is_measured()

  var base = [u32(0); n]
  for k in 0..n { base[k] = grids.cents_in(offers.cell[k]) }
  bills = tariff.fees.add_to(base, block)

  for k in 0..n {
    // A tie stays with the earlier tariff.
    wins = (offers.cell[k] != refused) & (bills.total[k] < @total[k])
    @service[k] = if wins { tariff.first_service + offers.service[k] } else { @service[k] }
    @cell[k] = if wins { offers.cell[k] } else { @cell[k] }
    @step[k] = if wins { offers.step[k] } else { @step[k] }
    @charged[k] = if wins { bills.charged[k] } else { @charged[k] }
    @narrow[k] = if wins { bills.narrow[k] } else { @narrow[k] }
    @fuel[k] = if wins { bills.fuel[k] } else { @fuel[k] }
    @total[k] = if wins { bills.total[k] } else { @total[k] }
  }
}

// Each lane's pick, which is `unknown` if the offer doesn't fit in one.
inline fn Winners.packed(self) -> [Pick; n] {
  var cell = [u32(0); n], packed = [Pick(0); n]
  for k in 0..n {
    cell[k] = picks.cell_for(@total[k], @service[k], grids.days_in(@cell[k]))
  }

  for k in 0..n {
    pick = picks.priced(cell[k], @step[k], @charged[k], @narrow[k])
    packed[k] = if @total[k] == no_total { picks.no_offer } else { pick }
  }

  packed
}

// Adds the lane's offer to `overflow`, and returns a pick that points to it.
inline fn Winners.set_aside(self, k: Size, edit overflow: List<Winner>) -> Pick {
  overflow.push(Winner {
    service: @service[k],
    cell: @cell[k],
    step: @step[k],
    charged: @charged[k],
    narrow: @narrow[k],
    fuel: @fuel[k],
    total: @total[k],
  })

  picks.pointing_to(overflow.size - 1)
}
