// Prices a block of parcels in full on every card, and keeps each parcel's cheapest offer.

part proofs/winners

import ./bases { BaseTable, Bases }
import ./blocks { Block, Step }
import ./cards { Margin, Parcel, RateCard, Service, are_usable, max_prices }
import ./fees { Extras, FeeTable }
import ./flats
import ./grids { max_services, refused }
import ./markets { Market, Offer }
import ./picks { Pick }
import ./rulers { Ruler }
import ./rules { Shape, Shipment }
import ./weights { Raiser, not_raised }

const lanes = 32

// Some services of one card, ready to price with. Services are numbered from 0 across all of the
// cards, and these are numbered from `first_service`.
type Tariff {
  first_service: u32,
  ruler: Ruler,
  bases: BaseTable,
  fees: FeeTable,
  margin: ProofOnly<Margin>,
}

// All of the services, in order.
pub type Tariffs { list: List<Tariff>, margin: Margin, pub readonly market: ProofOnly<Market> }
  claim are_in_order(@list, @market) and end_of(@list, @list.size) == @market.entries.size
  claim @margin == @market.margin

pub fn Tariffs.new(cards: [RateCard], margin: Margin) -> Tariffs {
  proved require are_usable(cards)
  claim result.market == Market { entries: markets.lineup(cards), margin }
  claim result.market.entries.size < 1 << 32

  spec market = Market { entries: markets.lineup(cards), margin }
  var list = List<Tariff>(), count: u32 = 0
  for card_index, card in cards {
    invariant are_in_order(list, market) and end_of(list, list.size) == count
    invariant count == markets.first_number(cards, card_index)

    for number in 0..card.services.size.ceil_div(max_services) {
      invariant are_in_order(list, market) and end_of(list, list.size) == count
      invariant count
        == markets.first_number(cards, card_index) + min(number * max_services, card.services.size)

      services = card.services.chunk_up_to(number, max_services)
      tariff = Tariff {
        first_service: count,
        ruler: Ruler(card.side_step),
        bases: BaseTable(card, services),
        fees: FeeTable(card),
        margin: proof_only(margin),
      }

      list.push(tariff)
      count = u32.of(Int(count) + services.size) else panic("2^32 services would take over 4 TB")
    }
  }

  Tariffs { list, margin, market: proof_only(market) }
}

// A parcel's best offer, in a form that holds any. `fare` is packed, as in a Grid.
pub data Winner {
  service: u32,
  fare: u32,
  step: u16,
  raised_by: u8,  // A Raiser.
  charged: u32,
  narrow: u32,
  fuel: u32,
  total: u32,
}

pub spec fn Winner.offer(self) -> Offer {
  Offer {
    service: @service,
    days: grids.fare_days(@fare),
    step: @step,
    raised_by: weights.raiser_position(@raised_by),
    base: grids.fare_cents(@fare),
    charged: @charged,
    narrow: @narrow,
    fuel: @fuel,
    total: @total,
  }
}

// Whether a whole pick has this offer.
pub spec fn is_packed(pick: Pick, offer: Offer) -> Bool {
  cell = picks.cell_of(pick)
  picks.service_in(cell) == offer.service
    and picks.days_in(cell) == offer.days
    and picks.total_in(cell) == offer.total
    and picks.step_of(pick) == offer.step
    and offer.raised_by is none
    and picks.charged_in(pick) == offer.charged
    and picks.narrow_in(pick) == offer.narrow
}

// Whether a whole pick has this offer, or has all but its surcharges, which are the charted fees.
pub spec fn holds(pick: Pick, offer: Offer, card: RateCard, shipment: Shipment) -> Bool {
  is_packed(pick, offer)
    or (is_packed(pick, Offer { ..offer, charged: 0 })
      and offer.charged == fees.charged_bits(card, flats.probe(card), shipment.address()))
}

// Whether the pick settles the parcel rightly, with no Winner.
pub spec fn settles(pick: Pick, market: Market, shipment: Shipment) -> Bool {
  opaque

  cell = picks.cell_of(pick)
  if not picks.is_whole(cell) {
    return picks.winner_position(pick) is none and market.is_answer(none, shipment)
  }

  market.offer(picks.service_in(cell), shipment) is some(offer)
    and holds(pick, offer, market.entries[offer.service].card, shipment)
    and market.is_answer(offer, shipment)
}

// Whether the pick, or the Winner that it points to, has the right answer for the parcel.
pub spec fn is_right(pick: Pick, overflow: [Winner], market: Market, shipment: Shipment) -> Bool {
  settles(pick, market, shipment)
    or (not picks.is_whole(picks.cell_of(pick))
      and picks.winner_position(pick) is some(position)
      and position < overflow.size
      and market.is_answer(overflow[position].offer(), shipment))
}

const no_total: u32 = 0xffff_ffff  // Dearer than any offer.

// The best offers so far for one block, with a row for each of a Winner's fields.
type Winners<n> {
  service: [u32; n] = [0; n],
  fare: [u32; n] = [refused; n],
  step: [Step; n] = [0; n],
  raised_by: [Raiser; n] = [not_raised; n],
  charged: [u32; n] = [0; n],
  narrow: [u32; n] = [0; n],
  fuel: [u32; n] = [0; n],
  total: [u32; n] = [no_total; n],
}

// Parcels that are waiting to be priced in full, and the places of their picks.
pub type Queue {
  block: Block<lanes> = Block {},
  places: [Size; lanes] = [0; lanes],
  pub readonly size: Int = 0,
  pub readonly parcels: ProofOnly<List<Parcel>>,
} where 0 <= size <= lanes
  claim every k in 0..@size {
    @places[k] < @parcels.size and @block.shipment(k) == rules.shipment_of(@parcels[@places[k]])
  }

pub fn Queue.new(parcels: ProofOnly<List<Parcel>>) -> Queue {
  claim result.size == 0 and result.parcels == parcels

  Queue { parcels }
}

pub spec fn Queue.has(self, place: Int) -> Bool {
  any k in 0..@size { @places[k] == place }
}

pub inline fn Queue.is_full(self) -> Bool { @size == lanes }

pub inline fn Queue.push(edit self, parcel: Parcel, place: Size) {
  require @size < lanes
  proved require place < @parcels.size and parcel == @parcels[place]
  claim @has(place) and every i in 0..@parcels.size {
    if (old self).has(i) { @has(i) }
  }

  claim @size == old @size + 1 and @parcels == old @parcels

  @block.load(@size, parcel)
  @places[@size] = place
  @size += 1
}

// Empties the queue, and sets each parcel's pick. An offer that doesn't fit goes in `overflow`.
pub simd fn Queue.price(
  edit self,
  tariffs: Tariffs,
  edit chosen: [Pick],
  edit overflow: List<Winner>,
) {
  spec market = tariffs.market
  proved require chosen.size == @parcels.size
  claim @size == 0 and @parcels == old @parcels and chosen.size == old chosen.size
  claim every i, parcel in @parcels {
    if (old self).has(i)
        or is_right(old chosen[i], old overflow, market, rules.shipment_of(parcel)) {
      is_right(chosen[i], overflow, market, rules.shipment_of(parcel))
    }
  }

  if @size == 0 { return }

  @block.measure()
  trimmed = @block.trimmed(tariffs.margin)
  var winners = Winners<lanes> {}
  for index, tariff in tariffs.list {
    invariant every k in 0..lanes {
      market.is_best(winners.best(k), end_of(tariffs.list, index), @block.shipment(k))
    }

    prove tariff.stands_for(market) and tariff.end() <= 1 << 32
    prove tariff.margin == tariffs.margin

    // Each branch gets its own copy of the code, so that a card that doesn't round isn't slowed.
    ruler = tariff.ruler
    if ruler.step == 1 {
      winners.search(tariff, @block, @block, trimmed, tariffs.market)
    } else {
      rounded = ruler.measure(@block)
      repacked = ruler.measure(trimmed)
      winners.search(tariff, @block, rounded, repacked, tariffs.market)
    }
  }

  packed = winners.packed()
  for k in 0..@size {
    invariant every j in 0..k {
      is_right(chosen[@places[j]], overflow, market, rules.shipment_of(@parcels[@places[j]]))
    }

    pick = winners.pick(k, packed[k], edit overflow, tariffs.market, proof_only(@block.shipment(k)))
    chosen[@places[k]] = pick
  }

  @size = 0
}

// Like `Queue.price`, for a single parcel that has been measured. It only itemizes the cheapest.
pub inline fn price_alone(parcel: Block<1>, tariffs: Tariffs, edit overflow: List<Winner>) -> Pick {
  spec market = tariffs.market
  spec shipment = parcel.shipment(0)
  proved require parcel.is_measured() and parcel.shape(0).grams > 0
  claim is_right(result, overflow, market, shipment) and (old overflow).is_prefix_of(overflow)

  var lowest: Int = no_total, best: Size = 0
  spec var leader: Offer? = none
  for index, tariff in tariffs.list {
    invariant market.is_best(leader, end_of(tariffs.list, index), shipment)
    invariant lowest == (leader?.total else no_total) and (leader is none or lowest < no_total)
    invariant if leader is some(offer) {
      best < index and tariffs.list[best].leads_with(offer, shipment)
    }

    (offers, total) = if tariff.ruler.step == 1 {
      tariff.search_alone(parcel, parcel)
    } else {
      tariff.search_alone(parcel, tariff.ruler.measure(parcel))
    }

    spec fare = offers.fare[0]
    wins = total < lowest
    lowest = if wins { total } else { lowest }
    best = if wins { index } else { best }
    proof tariff.extends_best(market, shipment, leader, fare, offers.service[0])
    spec leader = tariff.better(leader, shipment, fare, offers.service[0])
  }

  if lowest == no_total { return picks.no_offer }

  tariff = tariffs.list[best]
  prove tariff.margin == tariffs.margin
  block = if tariff.ruler.step == 1 { parcel } else { tariff.ruler.measure(parcel) }
  trimmed = parcel.trimmed(tariffs.margin)
  repacked = if tariff.ruler.step == 1 { trimmed } else { tariff.ruler.measure(trimmed) }
  extras = tariff.fees.extras(block, repacked)
  offers = tariff.bases.cheapest_alone(block, extras.step[0])
  var winners = Winners<1> {}
  winners.consider(tariff, offers, extras, parcel)
  prove tariff.is_lowest(shipment, offers.fare[0], offers.service[0])

  winners.pick(0, winners.packed()[0], edit overflow, tariffs.market, proof_only(shipment))
}

// The cheapest of the services for a single parcel, and its total, which is `no_total` if there's
// none.
inline fn Tariff.search_alone(self, entered: Block<1>, block: Block<1>) -> (Bases<1>, Int) {
  proved require entered.is_measured() and block.is_measured() and block.shape(0).grams > 0
  proved require block.shipment(0) == @measured(entered.shipment(0)) and @fees.card == @bases.card
  claim @is_lowest(entered.shipment(0), result.0.fare[0], result.0.service[0])
  claim if result.0.fare[0] != refused and @ruler.can_measure(entered.shape(0)) {
    result.1
      == block.shape(0).total(@fees.card, block.address(0), grids.fare_cents(result.0.fare[0]))
      < no_total
  } else {
    result.1 == no_total
  }

  (step, cents) = @fees.extras_alone(block)
  offers = @bases.cheapest_alone(block, step)
  total = fees.total_with_fuel(grids.fare_cents(offers.fare[0]) + cents, @fees.fuel)
  (offers, if (offers.fare[0] != refused) & @ruler.reaches(entered, 0) { total } else { no_total })
}

// Keeps the tariff's offer in each lane where it's the cheapest so far. `block` has the entered
// parcels as its card measures them, and `trimmed` has the same with the margin taken off first.
inline fn Winners.search(
  edit self,
  tariff: Tariff,
  entered: Block<n>,
  block: Block<n>,
  trimmed: Block<n>,
  market: ProofOnly<Market>,
) {
  proved require tariff.stands_for(market)
    and tariff.end() <= 1 << 32
    and tariff.has_measured(entered, block, trimmed)
  proved require every k in 0..n {
    market.is_best(@best(k), tariff.first_service, entered.shipment(k))
  }

  claim every k in 0..n { market.is_best(@best(k), tariff.end(), entered.shipment(k)) }

  extras = tariff.fees.extras(block, trimmed)
  offers = tariff.bases.cheapest(block, extras.step)
  spec before = self
  @consider(tariff, offers, extras, entered)
  prove every k in 0..n { market.is_best(@best(k), tariff.end(), entered.shipment(k)) } by {
    tariff.extends_best(
      market,
      entered.shipment(k),
      before.best(k),
      offers.fare[k],
      offers.service[k],
    )
  }
}

inline fn Winners.consider(
  edit self,
  tariff: Tariff,
  offers: Bases<n>,
  extras: Extras<n>,
  entered: Block<n>,
) {
  proved require entered.is_measured()
    and tariff.has_found(extras, entered)
    and tariff.end() <= 1 << 32
  proved require every k in 0..n {
    offers.fare[k] == refused
      or (offers.service[k] < tariff.bases.services.size and extras.step[k] < max_prices)
  }

  claim every k in 0..n {
    @best(k)
      == tariff.better((old self).best(k), entered.shipment(k), offers.fare[k], offers.service[k])
  }

  var fuel = [u32(0); n], total = [u32(0); n]
  for k in 0..n {
    invariant every j in 0..k {
      sum = grids.fare_cents(offers.fare[j]) + extras.cents[j]
      fuel[j] == rules.fuel_on(sum, tariff.fees.card.fuel) and total[j] == sum + fuel[j] < no_total
    }

    subtotal = grids.fare_cents(offers.fare[k]) +% extras.cents[k]
    fuel[k] = tariff.fees.fuel_on(subtotal)
    total[k] = subtotal +% fuel[k]
  }

  for k in 0..n {
    invariant every j in k..n { @lane(j) == (old self).lane(j) }
    invariant every j in 0..k {
      @best(j)
        == tariff.better((old self).best(j), entered.shipment(j), offers.fare[j], offers.service[j])
    }

    // A tie stays with the earlier tariff.
    is_offered = (offers.fare[k] != refused) & tariff.ruler.reaches(entered, k)
    wins = is_offered & (total[k] < @total[k])
    @service[k] = if wins { tariff.first_service + offers.service[k] } else { @service[k] }
    @fare[k] = if wins { offers.fare[k] } else { @fare[k] }
    @step[k] = if wins { extras.step[k] } else { @step[k] }
    @raised_by[k] = if wins { extras.raised_by[k] } else { @raised_by[k] }
    @charged[k] = if wins { extras.charged[k] } else { @charged[k] }
    @narrow[k] = if wins { extras.narrow[k] } else { @narrow[k] }
    @fuel[k] = if wins { fuel[k] } else { @fuel[k] }
    @total[k] = if wins { total[k] } else { @total[k] }
  }
}

// Each lane's pick, which is `unknown` if the offer doesn't fit in one.
inline fn Winners.packed(self) -> [Pick; n] {
  claim every k in 0..n { is_pick_for(result[k], @lane(k)) }

  var cell = [u32(0); n], packed = [Pick(0); n]
  for k in 0..n {
    // A pick has no room to say which surcharge raised the billed weight.
    offer = picks.cell_for(@total[k], @service[k], grids.fare_days(@fare[k]))
    cell[k] = if @raised_by[k] == not_raised { offer } else { picks.unknown }
  }

  for k in 0..n {
    pick = picks.priced(cell[k], @step[k], @charged[k], @narrow[k])
    packed[k] = if @total[k] == no_total { picks.no_offer } else { pick }
  }

  packed
}

// The lane's packed pick. If that's `unknown`, this adds the offer to `overflow`, and returns a
// pick that points to it.
inline fn Winners.pick(
  self,
  k: Size,
  packed: Pick,
  edit overflow: List<Winner>,
  market: ProofOnly<Market>,
  shipment: ProofOnly<Shipment>,
) -> Pick {
  proved require k < n and is_pick_for(packed, @lane(k)) and market.is_answer(@best(k), shipment)
  claim is_right(result, overflow, market, shipment) and (old overflow).is_prefix_of(overflow)

  if packed != picks.unknown { return packed }
  overflow.push(@lane(k))
  picks.pointing_to(overflow.size - 1)
}

inline fn Winners.lane(self, k: Size) -> Winner {
  proved require k < n

  Winner {
    service: @service[k],
    fare: @fare[k],
    step: u16(@step[k]),
    raised_by: u8(@raised_by[k]),
    charged: @charged[k],
    narrow: @narrow[k],
    fuel: @fuel[k],
    total: @total[k],
  }
}
