// Tables of what differs from one zone to another.

import cpu/simd
import ./cards { Cents, Surcharge }
import ./rules

// The last value stands for every later zone too, so what's the same everywhere is kept just once.
pub type ByZone<T: Plain> { values: List<T> } where 1 <= values.size <= 256

pub fn ByZone.new(take values: List<T>) -> ByZone<T> {
  require 1 <= values.size <= 256
  claim every zone: u8 {
    result.at(zone) == (old values)[min(zone, (old values).size - 1)]
  }

  ByZone { values }
}

pub inline fn ByZone.at(self, zone: u8) -> T { @values[min(Int(zone), @values.size - 1)] }

// Like `at` for each lane.
pub inline fn ByZone.fetch<T: Plain, n>(self, zones: [u8; n]) -> [T; n] {
  claim every k in 0..n { result[k] == @at(zones[k]) }

  simd.enable_gathers()
  var found = [@values[0]; n]
  if @values.size > 1 {
    (values, last) = (@values[..], u32(@values.size - 1))
    var at = [u32(0); n]
    for k in 0..n { at[k] = min(u32(zones[k]), last) }
    for k in 0..n { found[k] = values[at[k]] }
  }

  found
}

pub spec fn are_amounts(amounts: ByZone<Cents>, surcharge: Surcharge) -> Bool {
  every zone: u8 { amounts.at(zone) == rules.amount_in(surcharge, zone) }
}

// What the surcharge costs in each zone.
pub fn amounts_of(surcharge: Surcharge) -> ByZone<Cents> {
  claim are_amounts(result, surcharge)

  ByZone(List.filled_by(count_for([surcharge]), zone => {
    surcharge.zone_amounts.first_where(amount => amount.zone == zone)?.cents else surcharge.cents
  }))
}

// The number of values that a table needs, to tell apart the zones that these surcharges do.
pub fn count_for(surcharges: [Surcharge]) -> Size {
  claim 1 <= result <= 256
  claim result == 256 or every surcharge in surcharges {
    every amount in surcharge.zone_amounts { amount.zone < result - 1 }
  }

  var count = 1
  for surcharge in surcharges {
    for amount in surcharge.zone_amounts { count = max(count, Int(amount.zone) + 2) }
  }

  min(count, 256)
}
