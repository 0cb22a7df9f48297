// How a FeeTable stands for its card, and what its loops have worked out partway through.

part of fees

spec fn Fee.stands_for(self, surcharges: [Surcharge], index: Int) -> Bool {
  0 <= index < surcharges.size <= max_surcharges
    and @bit == 1 << index
    and zones.are_amounts(@cents, surcharges[index])
    and (every zone: u8 { groups.are_rivals(@rivals.at(zone), surcharges, index, zone) })
    and @triggers.size == surcharges[index].over.size
    and every i, trigger in @triggers { is_bound_for(trigger, surcharges[index].over[i]) }
}

spec fn is_bound_for(bound: Bound, limit: Limit) -> Bool {
  opaque

  every shape: Shape { bound.excess(shape) == shape.excess(limit) }
}

spec fn is_past(shape: Shape, limits: [Limit], count: Int) -> Bool {
  require 0 <= count <= limits.size

  any i in 0..count { shape.excess(limits[i]) > 0 }
}

spec fn Fee.marked(self, bits: u32, shape: Shape, limits: [Limit], count: Int) -> u32 {
  require 0 <= count <= limits.size
  claim result == if is_past(shape, limits, count) { bits | @bit } else { bits }

  if count == 0 { return bits }
  earlier = @marked(bits, shape, limits, count - 1)
  limit = limits[count - 1]
  prove (bits | @bit) | @bit == bits | @bit
  if shape.excess(limit) > 0 { earlier | @bit } else { earlier }
}

// A bit for each of the first `count` surcharges that the parcel is over a limit of.
spec fn bits_past(shape: Shape, surcharges: [Surcharge], count: Int) -> u32 {
  require 0 <= count <= surcharges.size
  claim every i in 0..max_surcharges {
    has_bit(result, i)
      == (i < count and is_past(shape, surcharges[i].over, surcharges[i].over.size))
  }

  if count == 0 { return 0 }
  earlier = bits_past(shape, surcharges, count - 1)
  if count > max_surcharges { return earlier }
  limits = surcharges[count - 1].over
  if is_past(shape, limits, limits.size) { earlier | (u32(1) << (count - 1)) } else { earlier }
}

// A bit for each of the first `count` surcharges that the parcel pays.
spec fn bits_paid(shape: Shape, surcharges: [Surcharge], address: Address, count: Int) -> u32 {
  require 0 <= count <= surcharges.size
  claim every i in 0..max_surcharges {
    has_bit(result, i) == (i < count and shape.pays(surcharges, i, address))
  }

  if count == 0 { return 0 }
  earlier = bits_paid(shape, surcharges, address, count - 1)
  if count > max_surcharges { return earlier }
  if shape.pays(surcharges, count - 1, address) {
    earlier | (u32(1) << (count - 1))
  } else {
    earlier
  }
}

spec fn are_home_bits(bits: u32, surcharges: [Surcharge], count: Int) -> Bool {
  require 0 <= count <= surcharges.size

  every i in 0..max_surcharges { has_bit(bits, i) == (i < count and surcharges[i].homes_only) }
}

// With no terms, a parcel pays every surcharge that it's over a limit of.
proof fn termless_pays_all(shape: Shape, surcharges: [Surcharge], address: Address, count: Int) {
  require 0 <= count <= surcharges.size
  require every surcharge in surcharges { not cards.has_terms(surcharge) }
  claim bits_past(shape, surcharges, count) == bits_paid(shape, surcharges, address, count)

  if count > 0 { termless_pays_all(shape, surcharges, address, count - 1) }
}

proof fn unrivaled_is_paid(
  triggered: u32,
  rivals: u32,
  surcharges: [Surcharge],
  index: Int,
  shape: Shape,
  address: Address,
) {
  require 0 <= index < surcharges.size <= max_surcharges
  require weights.are_triggers(triggered, surcharges, shape, address)
  require groups.are_rivals(rivals, surcharges, index, address.zone)

  spec bit = u32(1) << index
  claim ((triggered & (rivals | bit)) == bit) == shape.pays(surcharges, index, address)
}
