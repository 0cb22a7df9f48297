// Finds the cheapest of one card's services for a block of parcels, by base price. A card's
// surcharges and fuel are the same for all of its services, so they can't change which that is.

import ./blocks { Block, Bound, Row, lanes }
import ./cards { RateCard, Service, max_prices }

// A cell has a price in its upper 24 bits and the days in its lower 8, so that one lookup finds
// both. The lookups are the only work here that's done a lane at a time.
const day_bits = 8
const day_mask: u32 = 0xff
pub const refused: u32 = 0xffff_ffff  // The cell with no price. It's dearer than every other.

pub inline fn cents_in(cell: u32) -> u32 { cell >> day_bits }

pub inline fn days_in(cell: u32) -> u32 { cell & day_mask }

// A card's base prices. Each service has a grid of cells, by zone and then by weight step. All of
// the grids have one shape, so a parcel's position is worked out once for the card. One more row
// and one more column, of refusals, stand for every higher zone and every heavier parcel.
pub type BaseTable {
  zones: u16,
  steps: u16,
  steps_per_gram: F64,
  steps_per_volume: F64,
  grids: List<Grid>,
}

type Grid { limits: List<Bound>, cells: List<u32> }

// The card has to have passed `cards.check`.
pub fn BaseTable.new(card: RateCard) -> BaseTable {
  var zones: u16 = 0, steps: u16 = 0
  for service in card.services {
    for rate in service.rates {
      zones = max(zones, u16(rate.zone) + 1)
      steps = max(steps, u16(rate.prices.size))
    }
  }

  step = F64(card.weight_step)
  BaseTable {
    zones,
    steps,
    steps_per_gram: 1.0 / step,
    steps_per_volume: if card.divisor is some(divisor) { 1.0 / (step * F64(divisor)) } else { 0.0 },
    grids: card.services.map(service => Grid.new(service, zones, steps)),
  }
}

fn Grid.new(service: Service, zones: Int, steps: Int) -> Grid {
  var cells = List.filled((zones + 1) * (steps + 1), refused)
  for rate in service.rates {
    for step, cents in rate.prices {
      cells[rate.zone * (steps + 1) + step] = (cents << day_bits) | rate.days
    }
  }

  Grid { limits: service.limits.map(limit => Bound(limit)), cells }
}

// For each lane, the winning service's cell and its position on the card, and the position of the
// price in its list. The last two mean nothing if the cell is `refused`.
pub data Bases { cell: Row, service: Row, step: Row }

pub inline fn BaseTable.cheapest(self, block: Block) -> Bases {
  var step: Row = [0; lanes], position: Row = [0; lanes]
  for k in 0..lanes { step[k] = @step_of(block.grams(k), block.volume[k]) }
  for k in 0..lanes {
    row = u32(min(u16(block.zone[k]), @zones))
    position[k] = row * (u32(@steps) + 1) + min(step[k], u32(@steps))
  }

  var best: Row = [refused; lanes], service: Row = [0; lanes]
  for index, grid in @grids {
    number = u32(index)
    cells = grid.cells[..]
    var cell: Row = [0; lanes]
    for k in 0..lanes { cell[k] = cells[position[k]] }
    for limit in grid.limits {
      for k in 0..lanes {
        cell[k] = if block.is_over(k, limit) { refused } else { cell[k] }
      }
    }

    for k in 0..lanes {
      // The days are masked out of the comparison, so that a tie stays with the earlier service.
      is_cheaper = (cell[k] | day_mask) < (best[k] | day_mask)
      wins = is_cheaper & (days_in(cell[k]) <= block.deadline[k])
      best[k] = if wins { cell[k] } else { best[k] }
      service[k] = if wins { number } else { service[k] }
    }
  }

  Bases { cell: best, service, step }
}

// One less than the number of steps that a parcel is billed at, or `max_prices` if it's that heavy.
//
// Vectors can't divide whole numbers, but ceil(n / d) - 1 is floor((n - 0.5) / d). That quotient is
// at least 0.5 / d from a whole number. For n under 2^48, multiplying by a rounded 1 / d is off by
// less than 0.07 / d, so the floor is exact.
inline fn BaseTable.step_of(self, grams: u32, volume: F64) -> u32 {
  by_weight = (F64(grams) - 0.5) * @steps_per_gram
  by_size = (volume - 0.5) * @steps_per_volume
  u32((if by_size > by_weight { by_size } else { by_weight }).to_int_clamped(0, max_prices))
}
