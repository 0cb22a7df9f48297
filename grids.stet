// The base prices of up to eight services, laid out so that one load fetches a parcel's.

part proofs/grids

import ./blocks { Step }
import ./cards { Service, max_cents, max_prices }
import ./rules { Fare }

// A parcel's prices for this many services are fetched by one vector load.
pub const max_services = 8

// A packed fare has a price in its upper 24 bits and the days in its lower 8.
const fare_day_bits = 8
pub const fare_day_mask: u32 = 0xff
pub const refused: u32 = 0xffff_ffff  // This stands for no fare, and is dearer than any.

pub inline fn fare_cents(fare: u32) -> u32 { fare >> fare_day_bits }

pub inline fn fare_days(fare: u32) -> u32 { fare & fare_day_mask }

pub spec fn packed_fare(listed: Fare?) -> u32 {
  opaque

  claim if listed is some(found) {
    fare_cents(result) == found.cents and fare_days(result) == found.days and result != refused
  } else {
    result == refused
  }

  found = listed else return refused
  u32((Int(found.cents) << fare_day_bits) + found.days)
}

// Fares by zone, then by weight step and then by service. Those from `refusals` on stand for every
// other zone and every heavier parcel.
pub type Grid {
  first_zone: u8,
  zones: u16,
  steps: u16,
  pub readonly services: u8,
  fares: List<u32>,
  refusals: u32,
}
  claim @zones <= 256 and @services <= max_services
  claim @refusals == @zones * @steps * @services and @fares.size == @refusals + max_services

pub spec fn Grid.at(self, zone: u8, step: Step, index: Int) -> u32 {
  opaque

  @fares.get(@start_of(zone, step) + index) else refused
}

pub spec fn Grid.holds(self, services: [Service]) -> Bool {
  opaque

  (every service in services { service.is_usable() }) and every i, service in services {
    every zone: u8 {
      every step: Step {
        @at(zone, step, i) == packed_fare(rules.listed_fare(service, zone, step + 1))
      }
    }
  }
}

pub fn Grid.new(services: [Service]) -> Grid {
  require services.size <= max_services
  proved require every service in services { service.is_usable() }
  claim result.services == services.size and result.holds(services)

  var grid = Grid.empty(services)
  for index, service in services {
    invariant every i in 0..services.size {
      every zone: u8 {
        every step: Step {
          grid.at(zone, step, i)
            == if i < index {
              packed_fare(rules.listed_fare(services[i], zone, step + 1))
            } else {
              refused
            }
        }
      }
    }

    grid.add(index, service)
  }

  grid
}

// A grid with room for these services' prices, and none in it yet.
fn Grid.empty(services: [Service]) -> Grid {
  require services.size <= max_services
  proved require every service in services { service.is_usable() }
  claim result.services == services.size and result.has_room_for_all(services)
  claim every zone: u8 {
    every step: Step {
      every i in 0..services.size { result.at(zone, step, i) == refused }
    }
  }

  var first_zone: u8 = 255, last_zone: u8 = 0, steps: u16 = 0
  for service in services {
    for rate in service.rates {
      (first_zone, last_zone) = (min(first_zone, rate.zone), max(last_zone, rate.zone))
      steps = max(steps, u16(rate.prices.size))
    }
  }

  zones = max(Int(last_zone) + 1 - first_zone, 0)
  refusals = zones * steps * services.size
  Grid {
    first_zone,
    zones: u16(zones),
    steps,
    services: u8(services.size),
    fares: List.filled(refusals + max_services, refused),
    refusals: u32(refusals),
  }
}

fn Grid.add(edit self, index: Size, service: Service) {
  proved require index < @services and service.is_usable()
  proved require every rate in service.rates {
    @first_zone <= rate.zone < @first_zone + @zones and rate.prices.size <= @steps
  }

  proved require every zone: u8 {
    every step: Step { @at(zone, step, index) == refused }
  }

  claim @is_laid_out_like(old self)
  claim every zone: u8 {
    every step: Step {
      every i in 0..Int(@services) {
        @at(zone, step, i)
          == if i == index {
            packed_fare(rules.listed_fare(service, zone, step + 1))
          } else {
            (old self).at(zone, step, i)
          }
      }
    }
  }

  for done, rate in service.rates {
    invariant every zone: u8 {
      every step: Step {
        every i in 0..Int(@services) {
          is_done = i == index and any j in 0..done { service.rates[j].zone == zone }
          @at(zone, step, i)
            == if is_done {
              packed_fare(rules.listed_fare(service, zone, step + 1))
            } else {
              (old self).at(zone, step, i)
            }
        }
      }
    }

    spec before = self
    for at, cents in rate.prices {
      invariant every zone: u8 {
        every step: Step {
          every i in 0..Int(@services) {
            is_done = i == index and zone == rate.zone and step < at
            @at(zone, step, i)
              == if is_done {
                packed_fare(rules.listed_fare(service, zone, step + 1))
              } else {
                before.at(zone, step, i)
              }
          }
        }
      }

      fare = (cents << fare_day_bits) | rate.days
      prove fare == packed_fare(Fare { cents, days: rate.days })
      @set(rate.zone, Step(at), index, fare)
    }
  }
}

inline fn Grid.set(edit self, zone: u8, step: Step, index: Size, fare: u32) {
  proved require @has_room_for(zone, step) and index < @services
  claim @is_laid_out_like(old self)
  claim every z: u8 {
    every s: Step {
      every i in 0..Int(@services) {
        @at(z, s, i)
          == if z == zone and s == step and i == index { fare } else { (old self).at(z, s, i) }
      }
    }
  }

  @fares[Int(@start_of(zone, step)) + index] = fare
}

// The position of the first service's fare.
inline fn Grid.start_of(self, zone: u8, step: Step) -> u32 {
  claim if @has_room_for(zone, step) {
    result + @services <= @refusals
  } else {
    result == @refusals
  }

  row = max(u32(zone), u32(@first_zone)) - u32(@first_zone)
  position = (row * u32(@steps) + u32(step)) * u32(@services)
  is_priced = (u32(zone) >= @first_zone) & (row < @zones) & (step < @steps)
  if is_priced { position } else { @refusals }
}

// A parcel's fare for each service. With fewer than `max_services`, this runs on into the next
// step's fares, which have to be skipped.
pub inline fn Grid.row(self, zone: u8, step: Step) -> [u32] {
  claim result.size == max_services
    and every i in 0..max_services { result[i] == @at(zone, step, i) }

  start = Int(@start_of(zone, step))
  @fares[start..start + max_services]
}

// Like `row` for each lane, but by service and then by lane.
pub inline fn Grid.fetch<n>(self, zone: [u8; n], step: [Step; n]) -> [[u32; n]; max_services] {
  claim every i in 0..max_services {
    every k in 0..n { result[i][k] == @at(zone[k], step[k], i) }
  }

  var start = [u32(0); n]
  for k in 0..n { start[k] = @start_of(zone[k], step[k]) }

  fares = @fares[..]
  var loaded = [[u32(0); max_services]; n]
  for k in 0..n {
    invariant every j in 0..k {
      every i in 0..max_services { loaded[j][i] == @at(zone[j], step[j], i) }
    }

    row = fares[Int(start[k])..Int(start[k]) + max_services]
    for index in 0..max_services { loaded[k][index] = row[index] }
  }

  var by_service = [[u32(0); n]; max_services]
  for index in 0..max_services {
    invariant every i in 0..index {
      every k in 0..n { by_service[i][k] == loaded[k][i] }
    }

    for k in 0..n { by_service[index][k] = loaded[k][index] }
  }

  by_service
}
