// How a Bundle stands for its surcharges, and why their sum is what a parcel pays.

part of shortcuts

spec fn bundle_of(surcharges: [Surcharge], number: Int) -> [Surcharge] {
  require 0 <= number * bundle_size <= surcharges.size

  surcharges[number * bundle_size..min((number + 1) * bundle_size, surcharges.size)]
}

spec fn Bundle.stands_for(self, surcharges: [Surcharge]) -> Bool {
  opaque

  every k in 0..bundle_size {
    if k < surcharges.size {
      @cents[k] == surcharges[k].cents and every shape: Shape {
        if fits_a_lane(shape) {
          @ceilings.admit(k, shape) == shape.is_within(surcharges[k].over)
        }
      }
    } else {
      @cents[k] == 0
    }
  }
}

// What the parcel pays if the surcharges have no terms but their limits.
spec fn termless_cents(shape: Shape, surcharges: [Surcharge]) -> Int {
  surcharges.sum(surcharge => if shape.is_within(surcharge.over) {
    0
  } else {
    Int(surcharge.cents)
  })
}

proof fn termless_fees_add_up(shape: Shape, surcharges: [Surcharge], address: Address, count: Int) {
  require 0 <= count <= surcharges.size, every surcharge in surcharges { not has_terms(surcharge) }
  claim shape.first_cents(surcharges, address, count) == termless_cents(shape, surcharges[..count])

  if count > 0 { termless_fees_add_up(shape, surcharges, address, count - 1) }
}
