// Finds the cheapest of up to eight services of one card for a block of parcels, by base price. A
// card's surcharges and fuel are the same for all of its services, so they can't change which that
// is.

part proofs/bases

import ./blocks { Block, Bound, Ceilings, Step, fits_a_lane, with_bit_if }
import ./cards { RateCard, Service, max_cents, max_prices }
import ./grids { Grid, fare_cents, fare_day_mask, fare_days, max_services, refused }
import ./rules { Shape, Shipment }

pub type BaseTable {
  grid: Grid,
  // The services' limits, in the forms for a block and for a single parcel.
  rules: List<Rule>,
  ceilings: Ceilings<max_services>,
  pub readonly card: ProofOnly<RateCard>,
  pub readonly services: ProofOnly<List<Service>>,
}
  claim @grid.holds(@services) and @grid.services == @services.size
  claim are_rules_for(@rules, @services) and are_ceilings_for(@ceilings, @services)

// The service that `bit` stands for refuses a parcel that's over the limit.
type Rule { limit: Bound, bit: u32 }

// The services are some of the card's.
pub fn BaseTable.new(card: RateCard, services: [Service]) -> BaseTable {
  require services.size <= max_services
  proved require every service in services { service.is_usable() }
  claim result.card == card and result.services == services

  BaseTable {
    grid: Grid(services),
    rules: rules_for(services),
    ceilings: ceilings_for(services),
    card: proof_only(card),
    services: proof_only(services),
  }
}

fn rules_for(services: [Service]) -> List<Rule> {
  require services.size <= max_services
  claim are_rules_for(result, services)

  var list = List<Rule>()
  for index, service in services {
    for at, limit in service.limits {
      invariant every shape: Shape {
        every i in 0..max_services {
          has_bit(refusers(list, shape), i)
            == ((i < index and not shape.is_within(services[i].limits))
              or (i == index and not shape.is_within(service.limits[..at])))
        }
      }

      list.push(Rule { limit: Bound(limit), bit: u32(1) << index })
    }
  }

  list
}

fn ceilings_for(services: [Service]) -> Ceilings<max_services> {
  require services.size <= max_services
  claim are_ceilings_for(result, services)

  var ceilings = Ceilings<max_services>()
  for index in 0..max_services {
    invariant every k in 0..max_services {
      every shape: Shape {
        if fits_a_lane(shape) and shape.grams > 0 {
          ceilings.admit(k, shape)
            == (k >= index or (k < services.size and shape.is_within(services[k].limits)))
        }
      }
    }

    if index < services.size {
      ceilings.add(index, services[index].limits)
    } else {
      ceilings.add(index, [:weight(0)])  // Every parcel is over this, since there's no service.
    }
  }

  ceilings
}

// For each lane, the winning service's packed fare and its position in the table, which means
// nothing if the fare is `refused`.
pub data Bases<n> { fare: [u32; n], service: [u32; n] }

// This service's packed fare, or `refused` if it would refuse the parcel or deliver it late.
pub spec fn BaseTable.offer(self, index: Int, shipment: Shipment) -> u32 {
  opaque

  claim result == refused or @step_for(shipment) < max_prices

  if not 0 <= index < @services.size { return refused }
  grids.packed_fare(rules.fare(@card, @services[index], shipment))
}

// Whether this is the first of the lowest offers among the first `count` services.
pub spec fn BaseTable.is_lowest(
  self,
  count: Int,
  shipment: Shipment,
  fare: u32,
  service: Int,
) -> Bool {
  (fare == refused
      or (0 <= service < count
        and fare == @offer(service, shipment)
        and fare_cents(fare) <= max_cents))
    and every i in 0..count {
      other = fare_cents(@offer(i, shipment))
      if fare != refused and i < service {
        fare_cents(fare) < other
      } else {
        fare_cents(fare) <= other
      }
    }
}

pub spec fn BaseTable.is_answered_by<n>(self, bases: Bases<n>, block: Block<n>) -> Bool {
  every k in 0..n {
    @is_lowest(@services.size, block.shipment(k), bases.fare[k], bases.service[k])
  }
}

// The position of the parcel's price in a list, or `max_prices` if it's that heavy.
pub spec fn BaseTable.step_for(self, shipment: Shipment) -> Int {
  min(shipment.shape.billed_steps(@card, shipment.address()) - 1, max_prices)
}

pub inline fn BaseTable.cheapest<n>(self, block: Block<n>, step: [Step; n]) -> Bases<n> {
  proved require block.is_measured() and every k in 0..n { step[k] == @step_for(block.shipment(k)) }
  claim @is_answered_by(result, block)

  by_service = @grid.fetch(block.zone, step)
  ruled_out = @ruled_out(block)

  var best = [refused; n], service = [u32(0); n]
  for index in 0..max_services {
    // Each lane has the first of the cheapest services so far.
    invariant every k in 0..n {
      @is_lowest(min(index, @services.size), block.shipment(k), best[k], service[k])
    }

    if index >= @grid.services { continue }
    for k in 0..n {
      invariant every j in 0..n {
        @is_lowest(if j < k { index + 1 } else { index }, block.shipment(j), best[j], service[j])
      }

      // The days are masked out of the comparison, so that a tie stays with the earlier service.
      fare = by_service[index][k]
      is_cheaper = (fare | fare_day_mask) < (best[k] | fare_day_mask)
      is_allowed = (ruled_out[k] & (u32(1) << index)) == 0
      wins = is_cheaper & is_allowed & (fare_days(fare) <= block.deadline[k])
      proof @offer_is_filtered(index, block.shipment(k), step[k])
      prove is_cheaper == (fare_cents(fare) < fare_cents(best[k]))
      best[k] = if wins { fare } else { best[k] }
      service[k] = if wins { u32(index) } else { service[k] }
    }
  }

  Bases { fare: best, service }
}

// For each lane, a bit for each service whose limits the parcel is over.
inline fn BaseTable.ruled_out<n>(self, block: Block<n>) -> [u32; n] {
  proved require block.is_measured()
  claim every k in 0..n {
    every i in 0..@services.size {
      has_bit(result[k], i) == not block.shape(k).is_within(@services[i].limits)
    }
  }

  var bits = [u32(0); n]
  for at, rule in @rules {
    invariant every k in 0..n { bits[k] == refusers(@rules[..at], block.shape(k)) }

    for k in 0..n {
      bits[k] = with_bit_if(bits[k], rule.bit, block.is_over(k, rule.limit))
    }
  }

  bits
}

// Like `cheapest` for a single parcel, with a service in each lane.
pub inline fn BaseTable.cheapest_alone(self, parcel: Block<1>, step: Step) -> Bases<1> {
  proved require step == @step_for(parcel.shipment(0))
  proved require parcel.is_measured() and parcel.shape(0).grams > 0
  claim @is_answered_by(result, parcel)

  spec shipment = parcel.shipment(0)
  row = @grid.row(parcel.zone[0], step)
  excess = @ceilings.excess(parcel)

  // With the service's position in place of the days, the lowest is the first of the cheapest.
  var ranks = [refused; max_services]
  for k in 0..max_services {
    invariant every j in 0..k { is_rank(ranks[j], j, row[j], @offer(j, shipment)) }

    is_allowed = (excess[k] == 0) & (fare_days(row[k]) <= parcel.deadline[0])
    proof if k < @services.size { @offer_is_filtered(k, shipment, step) }
    prove is_allowed or @offer(k, shipment) == refused
    prove if is_allowed { @offer(k, shipment) == row[k] }
    prove ((row[k] & ~fare_day_mask) | u32(k)) == fare_cents(row[k]) * 256 + k
    ranks[k] = if is_allowed { (row[k] & ~fare_day_mask) | u32(k) } else { refused }
  }

  var best = refused
  for k in 0..max_services {
    invariant every j in 0..k { best <= ranks[j] }
    invariant best == refused or (best % max_services < k and best == ranks[best % max_services])

    best = min(best, ranks[k])
  }

  service = best % max_services
  fare = row[service]
  Bases { fare: [if best == refused { refused } else { fare }], service: [service] }
}
