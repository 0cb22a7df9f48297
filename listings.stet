// What's kept of the rate cards to turn a parcel's pick into its quote.

part proofs/listings

import masks
import ./cards {
  Address, BasisPoints, Cents, Grams, Margin, RateCard, Surcharge, are_usable, max_cents,
  max_surcharges,
}
import ./fees
import ./flats { Flats }
import ./grids
import ./markets { Entry, Market, Offer }
import ./picks { FuelRemover, Marks, Pick, mark_count, mark_sets }
import ./rulers
import ./rules { Line, Shape, Shipment }
import ./weights { not_raised }
import ./winners { Winner }
import ./zones { ByZone }

// Each service has its own copy of its card's details. A second lookup would slow every quote, and
// a Frozen would stop a caller from keeping its Chooser in a constant.
pub data Listing {
  card_index: Int,
  service_index: Int,
  carrier: Text,
  service: Text,
  weight_step: Grams,
  fuel: BasisPoints,
  fuel_remover: FuelRemover,
  surcharges: List<Item>,
  flat_fees: Flats,
  surcharge_sums: [u32; mark_sets],  // The cents in zone 0 for each set of Marks.
}

pub data Item { name: Text, cents: ByZone<Cents> }

pub spec fn Listing.stands_for(self, entry: Entry) -> Bool {
  opaque

  @card_index == entry.card_index
    and @service_index == entry.service_index
    and @carrier == entry.card.carrier
    and @service == entry.service.name
    and @weight_step == entry.card.weight_step
    and @fuel == entry.card.fuel
    and @fuel_remover.fuel == entry.card.fuel
    and are_items_for(@surcharges, entry.card.surcharges)
    and @flat_fees.are_for(entry.card)
    and are_sums_for(@surcharge_sums, @surcharges)
}

pub spec fn are_listings_for(listings: [Listing], entries: [Entry]) -> Bool {
  listings.size == entries.size
    and every number, listing in listings { listing.stands_for(entries[number]) }
}

// The lines for those of the first `count` items whose bits are set in `charged`.
pub spec fn marked_lines(items: [Item], charged: u32, narrow: u32, zone: u8, count: Int) -> [Line] {
  require 0 <= count <= items.size
  claim result.size <= count and every line in result { 0 <= line.cents <= max_cents }

  if count == 0 { return [] }
  earlier = marked_lines(items, charged, narrow, zone, count - 1)
  item = items[count - 1]
  line = Line { name: item.name, cents: item.cents.at(zone), is_narrow: has_bit(narrow, count - 1) }
  if has_bit(charged, count - 1) { earlier + [line] } else { earlier }
}

pub spec fn name_at(items: [Item], position: Int?) -> [u8]? { (try items.get(try position)).name }

pub spec fn ignores_address(card: RateCard) -> Bool {
  every surcharge in card.surcharges {
    flats.probe(card).is_within(surcharge.over) and surcharge.zone_amounts.is_empty()
  }
}

// Whether a quote from this card can't be itemized without its parcel's address.
pub fn needs_address(card: RateCard) -> Bool {
  claim result or ignores_address(card)

  card.surcharges.any(
    surcharge => flats.is_charted_fee(card, surcharge) or not surcharge.zone_amounts.is_empty()
  )
}

// A Listing for each service, by its number.
pub fn listings_of(cards: [RateCard]) -> List<Listing> {
  proved require are_usable(cards)
  claim are_listings_for(result, markets.lineup(cards))

  spec entries = markets.lineup(cards)
  var listings = List<Listing>()
  for card_index, card in cards {
    invariant listings.size == markets.first_number(cards, card_index) <= entries.size

    surcharges =
      card.surcharges.map(each => Item { name: each.name, cents: zones.amounts_of(each) })
    flat_fees = Flats(card)
    for service_index, service in card.services {
      invariant listings.size
        == markets.first_number(cards, card_index) + service_index
        <= entries.size
      invariant every number, listing in listings { listing.stands_for(entries[number]) }

      listings.push(Listing {
        card_index,
        service_index,
        carrier: card.carrier,
        service: service.name,
        weight_step: card.weight_step,
        fuel: card.fuel,
        fuel_remover: FuelRemover(card.fuel),
        surcharges,
        flat_fees,
        surcharge_sums: sums_of(surcharges),
      })
    }
  }

  listings
}

fn sums_of(surcharges: [Item]) -> [u32; mark_sets] {
  claim are_sums_for(result, surcharges)

  var sums = [u32(0); mark_sets]
  for index, item in surcharges.first_items(mark_count) {
    invariant every bits in 0..1 << index {
      sums[bits] == marked_cents(surcharges, bits, 0, index) <= max_cents * index
    }

    bit = 1 << index
    for bits in 0..bit { sums[bit + bits] = sums[bits] + item.cents.at(0) }

    prove every bits in 0..2 * bit {
      sums[bits] == marked_cents(surcharges, bits, 0, index + 1)
    } by {
      top_bit_adds_its_item(surcharges, bits, index)
    }
  }

  sums
}

// A parcel's best offer, unpacked from its pick or from its Winner.
pub data Figures {
  listing: read Listing,
  service: Int,
  zone: u8,  // The one to look the surcharges' amounts up by. With no address, any will do.
  days: Int,
  step: Int,
  raised_by: u8,  // A Raiser.
  base: Int,
  charged: u32,
  narrow: u32,
  fuel: Int,
  total: Int,
}

pub spec fn Figures.offer(self) -> Offer {
  Offer {
    service: @service,
    days: @days,
    step: @step,
    raised_by: weights.raiser_position(@raised_by),
    base: @base,
    charged: @charged,
    narrow: @narrow,
    fuel: @fuel,
    total: @total,
  }
}

// For a Winner of this service's.
pub inline fn Listing.unpack_winner(self, winner: Winner, destination: Address?) -> Figures {
  from self

  Figures {
    listing: self,
    service: winner.service,
    zone: destination?.zone else 0,
    days: grids.fare_days(winner.fare),
    step: winner.step,
    raised_by: winner.raised_by,
    base: grids.fare_cents(winner.fare),
    charged: winner.charged,
    narrow: winner.narrow,
    fuel: winner.fuel,
    total: winner.total,
  }
}

// For a whole pick of this service's. It has only the total, so the fuel and the surcharges are
// taken off that to find the base price.
pub inline fn Listing.unpack_pick(self, pick: Pick, destination: Address?) -> Figures {
  from self

  proved require @has_items_for(picks.charged_in(pick))

  cell = picks.cell_of(pick)
  subtotal = @fuel_remover.subtotal_in(cell)
  paid = @paid_in(picks.charged_in(pick), destination)
  Figures {
    listing: self,
    service: picks.service_in(cell),
    zone: destination?.zone else 0,
    days: picks.days_in(cell),
    step: picks.step_of(pick),
    raised_by: u8(not_raised),
    base: subtotal - paid.cents,
    charged: paid.charged,
    narrow: picks.narrow_in(pick),
    fuel: Int(picks.total_in(cell)) - subtotal,
    total: picks.total_in(cell),
  }
}

// The surcharges that a parcel pays, as a bit for each, and what they come to.
data Paid { charged: u32, cents: Int }

// What's paid for a pick with these marks.
inline fn Listing.paid_in(self, marks: Marks, destination: Address?) -> Paid {
  proved require @has_items_for(marks)

  // A quick path: a batch keeps no addresses if no card needs them, and then one table has the sum.
  address = destination else return Paid { charged: marks, cents: @surcharge_sums[marks] }

  if marks != 0 {
    return Paid { charged: marks, cents: @cents_for(marks, address.zone) }
  }

  flat = @flat_fees.at(address)
  Paid { charged: flat.charged, cents: flat.cents }
}

// The cents in this zone for the surcharges whose bits are set.
inline fn Listing.cents_for(self, charged: Marks, zone: u8) -> Int {
  proved require @has_items_for(charged)
  claim result == marked_cents(@surcharges, charged, zone, @surcharges.size)

  var cents = 0, left = u64(charged)
  spec var done = 0
  while left != 0 {
    invariant 0 <= done <= min(@surcharges.size, mark_count)
      and cents == marked_cents(@surcharges, charged, zone, done) <= max_cents * done
    invariant every i in 0..64 { has_bit(left, i) == (i >= done and has_bit(charged, i)) }

    index = masks.first_set_bit(left)
    left = masks.clear_first_set_bit(left)
    cents += @surcharges[index].cents.at(zone)
    proof clear_bits_add_nothing(@surcharges, charged, zone, done, index)
    spec done = index + 1
  }

  proof clear_bits_add_nothing(@surcharges, charged, zone, done, @surcharges.size)
  cents
}

// Whether this is the parcel's address, or is none and the card doesn't need one.
pub spec fn will_do(destination: Address?, card: RateCard, shipment: Shipment) -> Bool {
  if destination is some(address) { address == shipment.address() } else { ignores_address(card) }
}

// A parcel's bits stand for just the surcharges that it pays.
pub proof fn Listing.itemizes(
  self,
  entry: Entry,
  margin: Margin,
  shipment: Shipment,
  destination: Address?,
) {
  require @stands_for(entry), entry.card.surcharges.size <= max_surcharges
  require shipment.shape.is_real(), will_do(destination, entry.card, shipment)

  spec address = shipment.address()
  spec charged =
    fees.charged_bits(entry.card, shipment.shape.rounded(entry.card.side_step), address)
  spec narrow = fees.narrow_bits(entry.card, margin, shipment.shape, address)
  spec zone = destination?.zone else 0
  claim marked_lines(@surcharges, charged, narrow, zone, @surcharges.size)
    == shipment.lines(entry.card, margin)

  lines_match(@surcharges, entry.card, margin, shipment, zone, @surcharges.size)
}

// `unpack_pick` gives back just the offer that a pick holds.
pub proof fn Listing.unpacks(
  self,
  market: Market,
  offer: Offer,
  shipment: Shipment,
  pick: Pick,
  destination: Address?,
) {
  require market.offer(offer.service, shipment) == offer

  spec entry = market.entries[offer.service]

  require @stands_for(entry), entry.card.surcharges.size <= max_surcharges
  require winners.holds(pick, offer, entry.card, shipment)
  require shipment.shape.is_real(), will_do(destination, entry.card, shipment)

  claim @has_items_for(picks.charged_in(pick))
  claim @unpack_pick(pick, destination).offer() == offer

  rounded = shipment.shape.rounded(entry.card.side_step)
  @finds_paid(entry, rounded, shipment, picks.charged_in(pick), destination)
}
