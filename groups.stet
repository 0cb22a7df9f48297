// Ranks the surcharges of each group, so that a parcel pays only the first of the dearest.

import ./blocks { with_bit_if }
import ./cards { Cents, Surcharge, max_surcharges }
import ./rules
import ./zones { ByZone }

// Whether bit n is set just if surcharge n would be paid in place of this one.
pub spec fn are_rivals(bits: u32, surcharges: [Surcharge], index: Int, zone: u8) -> Bool {
  require 0 <= index < surcharges.size

  every i in 0..max_surcharges {
    has_bit(bits, i) == (i < surcharges.size and rules.outranks(surcharges, i, index, zone))
  }
}

// For each zone, the surcharges that would be paid in place of this one. `amounts` has what each
// costs.
pub fn rivals_of(surcharges: [Surcharge], amounts: [ByZone<Cents>], index: Size) -> ByZone<u32> {
  proved require index < surcharges.size <= max_surcharges and amounts.size == surcharges.size
  proved require every i, surcharge in surcharges { zones.are_amounts(amounts[i], surcharge) }
  claim every zone: u8 { are_rivals(result.at(zone), surcharges, index, zone) }

  if surcharges[index].group is none { return ByZone([0]) }
  count = zones.count_for(surcharges)
  ByZone(List.filled_by(count, zone => rivals_in(surcharges, amounts, index, u8(zone))))
}

fn rivals_in(surcharges: [Surcharge], amounts: [ByZone<Cents>], index: Size, zone: u8) -> u32 {
  proved require index < surcharges.size <= max_surcharges and amounts.size == surcharges.size
  proved require every i, surcharge in surcharges { zones.are_amounts(amounts[i], surcharge) }
  proved require surcharges[index].group is not none
  claim are_rivals(result, surcharges, index, zone)

  ours = amounts[index].at(zone)
  var bits: u32 = 0
  for rival, surcharge in surcharges {
    theirs = amounts[rival].at(zone)
    is_ahead = if rival < index { theirs >= ours } else { theirs > ours }
    bits =
      with_bit_if(bits, u32(1) << rival, is_ahead and surcharge.group == surcharges[index].group)
  }

  bits
}
