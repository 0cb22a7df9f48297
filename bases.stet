// Finds the cheapest of up to eight services of one card for a block of parcels, by base price. A
// card's surcharges and fuel are the same for all of its services, so they can't change which that
// is.

import ./blocks { Block, Bound, Ceilings, Scale, Step, with_bit_if }
import ./cards { RateCard, Service }

// A parcel's prices for this many services are fetched by one vector load.
pub const max_services = 8

// A cell has a price in its upper 24 bits and the days in its lower 8.
const day_bits = 8
const day_mask: u32 = 0xff
pub const refused: u32 = 0xffff_ffff  // The cell with no price. It's dearer than every other.

pub inline fn cents_in(cell: u32) -> u32 { cell >> day_bits }

pub inline fn days_in(cell: u32) -> u32 { cell & day_mask }

// Base prices, by zone, then by weight step and then by service. The cells from `refusals` on
// stand for every other zone and every heavier parcel.
pub type BaseTable {
  scale: Scale,
  first_zone: u8,
  zones: u16,
  steps: u16,
  services: u8,
  cells: List<u32>,
  refusals: u32,
  // The services' limits, in the forms for a block and for a single parcel.
  rules: List<Rule>,
  ceilings: Ceilings<max_services>,
}

// The service that `bit` stands for refuses a parcel that's over the limit.
type Rule { limit: Bound, bit: u32 }

// The services are some of the card's, which has to have passed `cards.check`.
pub fn BaseTable.new(card: RateCard, services: [Service]) -> BaseTable {
  require services.size <= max_services

  var first_zone: u8 = 255, last_zone: u8 = 0, steps: u16 = 0, rules = List<Rule>()
  for index, service in services {
    for limit in service.limits {
      rules.push(Rule { limit: Bound(limit), bit: u32(1) << index })
    }

    for rate in service.rates {
      (first_zone, last_zone) = (min(first_zone, rate.zone), max(last_zone, rate.zone))
      steps = max(steps, u16(rate.prices.size))
    }
  }

  // Every parcel is over the limit of a lane that has no service.
  var ceilings = Ceilings<max_services>()
  for index, service in services { ceilings.add(index, service.limits) }
  for index in services.size..max_services { ceilings.add(index, [:weight(0)]) }

  zones = max(Int(last_zone) + 1 - first_zone, 0)
  var cells = List.filled(zones * steps * services.size + max_services, refused)
  for index, service in services {
    for rate in service.rates {
      for step, cents in rate.prices {
        position = (Int(rate.zone) - first_zone) * steps + step
        cells[position * services.size + index] = (cents << day_bits) | rate.days
      }
    }
  }

  BaseTable {
    scale: Scale(card),
    first_zone,
    zones: u16(zones),
    steps,
    services: u8(services.size),
    refusals: u32(cells.size - max_services),
    cells,
    rules,
    ceilings,
  }
}

// For each lane, the winning service's cell and its position in the table, and the position of the
// price in its list. The last two mean nothing if the cell is `refused`.
pub data Bases<n> { cell: [u32; n], service: [u32; n], step: [Step; n] }

pub inline fn BaseTable.cheapest<n>(self, block: Block<n>) -> Bases<n> {
  proved require block.is_measured()

  var step = [Step(0); n], start = [u32(0); n]
  for k in 0..n { step[k] = block.step_on(k, @scale) }
  for k in 0..n { start[k] = @start_of(block.zone[k], step[k]) }

  var ruled_out = [u32(0); n]
  for rule in @rules {
    for k in 0..n {
      ruled_out[k] = with_bit_if(ruled_out[k], rule.bit, block.is_over(k, rule.limit))
    }
  }

  // With fewer than `max_services`, a load runs on into the next step's cells, which are skipped.
  cells = @cells[..]
  var loaded = [[u32(0); max_services]; n]
  for k in 0..n {
    row = cells[Int(start[k])..Int(start[k]) + max_services]
    for index in 0..max_services { loaded[k][index] = row[index] }
  }

  var by_service = [[u32(0); n]; max_services]
  for index in 0..max_services {
    for k in 0..n { by_service[index][k] = loaded[k][index] }
  }

  var best = [refused; n], service = [u32(0); n]
  for index in 0..max_services {
    if index >= @services { continue }
    for k in 0..n {
      // The days are masked out of the comparison, so that a tie stays with the earlier service.
      cell = by_service[index][k]
      is_cheaper = (cell | day_mask) < (best[k] | day_mask)
      is_allowed = (ruled_out[k] & (u32(1) << index)) == 0
      wins = is_cheaper & is_allowed & (days_in(cell) <= block.deadline[k])
      best[k] = if wins { cell } else { best[k] }
      service[k] = if wins { u32(index) } else { service[k] }
    }
  }

  Bases { cell: best, service, step }
}

// The position of the first service's cell.
inline fn BaseTable.start_of(self, zone: u8, step: Step) -> u32 {
  row = max(u32(zone), u32(@first_zone)) - u32(@first_zone)
  position = (row * u32(@steps) + u32(step)) * u32(@services)
  is_priced = (u32(zone) >= @first_zone) & (row < @zones) & (step < @steps)
  if is_priced { position } else { @refusals }
}

// Like `cheapest` for a single parcel, with a service in each lane.
pub inline fn BaseTable.cheapest_alone(self, parcel: Block<1>) -> Bases<1> {
  proved require parcel.is_measured()

  step = parcel.step_on(0, @scale)
  start = Int(@start_of(parcel.zone[0], step))
  row = @cells[start..start + max_services]
  excess = @ceilings.excess(parcel)

  // With the service's position in place of the days, the lowest is the first of the cheapest.
  var ranks = [refused; max_services]
  for k in 0..max_services {
    is_allowed = (excess[k] == 0) & (days_in(row[k]) <= parcel.deadline[0])
    ranks[k] = if is_allowed { (row[k] & ~day_mask) | u32(k) } else { refused }
  }

  var best = refused
  for k in 0..max_services { best = min(best, ranks[k]) }
  service = best % max_services
  cell = row[service]
  Bases { cell: [if best == refused { refused } else { cell }], service: [service], step: [step] }
}
