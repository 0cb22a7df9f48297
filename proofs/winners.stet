// Why the best offer from each tariff in turn leads to the best of all.

part of winners

spec fn Tariff.end(self) -> Int { @first_service + @bases.services.size }

// The number of services in the first `count` tariffs.
spec fn end_of(list: [Tariff], count: Int) -> Int {
  require 0 <= count <= list.size

  if count == 0 { 0 } else { list[count - 1].end() }
}

spec fn Tariff.stands_for(self, market: Market) -> Bool {
  opaque

  @end() <= market.entries.size
    and @fees.card == @bases.card
    and @ruler.step == @bases.card.side_step
    and @margin == market.margin
    and every i, service in @bases.services {
      market.entries[@first_service + i].card == @bases.card
        and market.entries[@first_service + i].service == service
    }
}

spec fn are_in_order(list: [Tariff], market: Market) -> Bool {
  every i, tariff in list {
    tariff.first_service == end_of(list, i)
      and tariff.end() <= 1 << 32
      and tariff.stands_for(market)
  }
}

spec fn Winner.best(self) -> Offer? {
  if @total == no_total { none } else { @offer() }
}

spec fn Winners.best(self, k: Size) -> Offer? {
  require k < n

  @lane(k).best()
}

spec fn Tariff.offer(self, shipment: Shipment, fare: u32, index: Int) -> Offer {
  (card, base) = (@fees.card, grids.fare_cents(fare))
  (shape, address) = (shipment.shape, shipment.address())
  (rounded, trimmed) = (@ruler.reading(shape), @ruler.reading(shape.trimmed(@margin)))
  Offer {
    service: @first_service + index,
    days: grids.fare_days(fare),
    step: rounded.billed_steps(card, address) - 1,
    raised_by: rounded.raised_by(card, address),
    base,
    charged: fees.charged_bits(card, rounded, address),
    narrow: fees.escaped_bits(card, rounded, trimmed, address),
    fuel: rules.fuel_on(base + rounded.extra_cents(card.surcharges, address), card.fuel),
    total: rounded.total(card, address, base),
  }
}

// This tariff's offer if that's cheaper than the best so far.
spec fn Tariff.better(self, best: Offer?, shipment: Shipment, fare: u32, index: Int) -> Offer? {
  offer = @offer(shipment, fare, index)
  is_cheaper = if best is some(other) { offer.total < other.total } else { true }
  if fare != refused and @ruler.can_measure(shipment.shape) and is_cheaper { offer } else { best }
}

// Whether these are the extras for the entered parcels, as this tariff measures them.
spec fn Tariff.has_found<n>(self, extras: Extras<n>, entered: Block<n>) -> Bool {
  every k in 0..n {
    shape = entered.shape(k)
    (rounded, trimmed) = (@ruler.reading(shape), @ruler.reading(shape.trimmed(@margin)))
    extras.is_right(k, @fees.card, rounded, trimmed, entered.address(k))
  }
}

spec fn Tariff.is_lowest(self, shipment: Shipment, fare: u32, index: Int) -> Bool {
  @bases.is_lowest(@bases.services.size, @measured(shipment), fare, index)
}

spec fn Tariff.measured(self, shipment: Shipment) -> Shipment {
  Shipment { ..shipment, shape: @ruler.reading(shipment.shape) }
}

// Whether the last two are the entered parcels as this tariff measures them, without and with the
// margin taken off.
spec fn Tariff.has_measured<n>(
  self,
  entered: Block<n>,
  block: Block<n>,
  trimmed: Block<n>,
) -> Bool {
  entered.is_measured() and block.is_measured() and trimmed.is_measured() and every k in 0..n {
    block.shipment(k) == @measured(entered.shipment(k))
      and trimmed.shape(k) == @ruler.reading(entered.shape(k).trimmed(@margin))
  }
}

// Whether this is the offer that any search of the tariff finds.
spec fn Tariff.leads_with(self, offer: Offer, shipment: Shipment) -> Bool {
  opaque

  @ruler.can_measure(shipment.shape) and every fare: u32 {
    every index: u32 {
      if @is_lowest(shipment, fare, index) {
        fare != refused and offer == @offer(shipment, fare, index)
      }
    }
  }
}

// A table's fare stands for the same service's offer in the market.
proof fn Tariff.offer_is_listed(self, market: Market, shipment: Shipment, index: Int) {
  require @stands_for(market), 0 <= index < @bases.services.size, shipment.shape.is_in_order()

  spec fare = @bases.offer(index, @measured(shipment))
  claim if fare == refused or not @ruler.can_measure(shipment.shape) {
    market.offer(@first_service + index, shipment) is none
  } else {
    market.offer(@first_service + index, shipment) == @offer(shipment, fare, index)
      and grids.fare_cents(fare) <= cards.max_cents
  }

  if @ruler.can_measure(shipment.shape) { @ruler.readings_are_exact(shipment.shape, @margin) }
}

proof fn Tariff.extends_best(
  self,
  market: Market,
  shipment: Shipment,
  best: Offer?,
  fare: u32,
  index: u32,
) {
  require @stands_for(market),
    market.is_best(best, @first_service, shipment),
    shipment.shape.is_in_order()
  require @is_lowest(shipment, fare, index)
  claim market.is_best(@better(best, shipment, fare, index), @end(), shipment)

  measured = @measured(shipment)
  total = measured.shape.total(@fees.card, shipment.address(), grids.fare_cents(fare))
  prove every number in Int(@first_service)..@end() {
    if market.offer(number, shipment) is some(other) {
      fare != refused
        and @ruler.can_measure(shipment.shape)
        and if number < @first_service + index { total < other.total } else { total <= other.total }
    }
  } by {
    // Each of this tariff's offers is one of the table's fares.
    @offer_is_listed(market, shipment, number - @first_service)

    // The table compared base prices, and that's the order of the totals too.
    rules.lower_base_wins(
      @fees.card,
      measured.shape,
      shipment.address(),
      grids.fare_cents(fare),
      grids.fare_cents(@bases.offer(number - @first_service, measured)),
    )
  }

  if fare != refused { @offer_is_listed(market, shipment, index) }
}

spec fn is_pick_for(pick: Pick, winner: Winner) -> Bool {
  if winner.total == no_total { return pick == picks.no_offer }
  pick == picks.unknown
    or (picks.is_whole(picks.cell_of(pick))
      and winner.charged <= picks.all_marks
      and is_packed(pick, Offer { ..winner.offer(), narrow: winner.narrow & picks.all_marks }))
}
