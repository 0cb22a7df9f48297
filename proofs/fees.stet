// How a FeeTable stands for its card, and what its loops have worked out partway through.

part of fees

spec fn Fee.stands_for(self, surcharge: Surcharge, index: Int, margin: Margin) -> Bool {
  0 <= index < max_surcharges
    and @bit == 1 << index
    and @cents == surcharge.cents
    and @triggers.size == surcharge.over.size
    and every i, trigger in @triggers { trigger.stands_for(surcharge.over[i], margin) }
}

spec fn Trigger.stands_for(self, limit: Limit, margin: Margin) -> Bool {
  opaque

  every shape: Shape {
    if fits_a_lane(shape) {
      @limit.excess(shape) == shape.excess(limit)
        and (@relaxed.excess(shape) > 0) == (shape.excess(limit) > rules.allowance(margin, limit))
    }
  }
}

spec fn group_of(surcharges: [Surcharge], number: Int) -> [Surcharge] {
  require 0 <= number * group_size <= surcharges.size

  surcharges[number * group_size..min((number + 1) * group_size, surcharges.size)]
}

spec fn Group.stands_for(self, surcharges: [Surcharge]) -> Bool {
  opaque

  every k in 0..group_size {
    if k < surcharges.size {
      @cents[k] == surcharges[k].cents and every shape: Shape {
        if fits_a_lane(shape) {
          @ceilings.admit(k, shape) == shape.is_within(surcharges[k].over)
        }
      }
    } else {
      @cents[k] == 0
    }
  }
}

spec fn no_margin() -> Margin { Margin { millimeters: 0, grams: 0 } }

spec fn is_past(shape: Shape, limits: [Limit], count: Int, margin: Margin) -> Bool {
  require 0 <= count <= limits.size

  any i in 0..count { shape.excess(limits[i]) > rules.allowance(margin, limits[i]) }
}

spec fn Fee.marked(
  self,
  bits: u32,
  shape: Shape,
  limits: [Limit],
  count: Int,
  margin: Margin,
) -> u32 {
  require 0 <= count <= limits.size
  claim result == if is_past(shape, limits, count, margin) { bits | @bit } else { bits }

  if count == 0 { return bits }
  earlier = @marked(bits, shape, limits, count - 1, margin)
  limit = limits[count - 1]
  prove (bits | @bit) | @bit == bits | @bit
  if shape.excess(limit) > rules.allowance(margin, limit) { earlier | @bit } else { earlier }
}

// A bit for each of the first `count` surcharges that the parcel is over by more than the margin.
spec fn bits_past(shape: Shape, surcharges: [Surcharge], count: Int, margin: Margin) -> u32 {
  require 0 <= count <= surcharges.size
  claim every i in 0..max_surcharges {
    has_bit(result, i)
      == (i < count and is_past(shape, surcharges[i].over, surcharges[i].over.size, margin))
  }

  if count == 0 { return 0 }
  earlier = bits_past(shape, surcharges, count - 1, margin)
  if count > max_surcharges { return earlier }
  limits = surcharges[count - 1].over
  if is_past(shape, limits, limits.size, margin) {
    earlier | (u32(1) << (count - 1))
  } else {
    earlier
  }
}
