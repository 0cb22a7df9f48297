// How a BaseTable stands for its services' limits and prices.

part of bases

// The bits of the services that these rules turn the parcel away from.
spec fn refusers(list: [Rule], shape: Shape) -> u32 {
  last = list.last() else return 0
  earlier = refusers(list[..list.size - 1], shape)
  if last.limit.excess(shape) > 0 { earlier | last.bit } else { earlier }
}

spec fn are_rules_for(list: [Rule], services: [Service]) -> Bool {
  opaque

  every shape: Shape {
    every i in 0..services.size {
      has_bit(refusers(list, shape), i) == not shape.is_within(services[i].limits)
    }
  }
}

spec fn are_ceilings_for(ceilings: Ceilings<max_services>, services: [Service]) -> Bool {
  opaque

  every k in 0..max_services {
    every shape: Shape {
      if fits_a_lane(shape) and shape.grams > 0 {
        ceilings.admit(k, shape) == (k < services.size and shape.is_within(services[k].limits))
      }
    }
  }
}

// An offer is the grid's fare, unless the parcel is over a limit or due sooner.
proof fn BaseTable.offer_is_filtered(self, index: Int, shipment: Shipment, step: Step) {
  require 0 <= index < @services.size
  require step == @step_for(shipment)

  spec fare = @grid.at(shipment.zone, step, index)
  spec is_allowed =
    shipment.shape.is_within(@services[index].limits) and fare_days(fare) <= shipment.deadline
  claim @offer(index, shipment) == if is_allowed { fare } else { refused }
  claim fare == refused or fare_cents(fare) <= max_cents
}

spec fn is_rank(rank: u32, index: Int, fare: u32, offer: u32) -> Bool {
  (offer == refused or fare_cents(offer) <= max_cents)
    and ((offer == refused and rank == refused)
      or (offer == fare and rank == fare_cents(fare) * 256 + index))
}
