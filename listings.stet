// What's kept of the rate cards to turn a parcel's pick into its quote.

part proofs/listings

import masks
import ./cards {
  Address, BasisPoints, Cents, Grams, Margin, RateCard, Surcharge, are_usable, max_cents,
  max_surcharges,
}
import ./fees
import ./flats { Flats }
import ./markets { Entry }
import ./picks { FuelRemover, Marks, mark_count, mark_sets }
import ./rulers
import ./rules { Line, Shape, Shipment }
import ./zones { ByZone }

// Each service has its own copy of its card's details. A second lookup would slow every quote, and
// a Frozen would stop a caller from keeping its Chooser in a constant.
pub data Listing {
  card_index: Int,
  service_index: Int,
  carrier: Text,
  service: Text,
  weight_step: Grams,
  fuel: BasisPoints,
  fuel_remover: FuelRemover,
  surcharges: List<Item>,
  flat_fees: Flats,
  surcharge_sums: [u32; mark_sets],  // The cents in zone 0 for each set of Marks.
}

pub data Item { name: Text, cents: ByZone<Cents> }

pub spec fn Listing.stands_for(self, entry: Entry) -> Bool {
  opaque

  @card_index == entry.card_index
    and @service_index == entry.service_index
    and @carrier == entry.card.carrier
    and @service == entry.service.name
    and @weight_step == entry.card.weight_step
    and @fuel == entry.card.fuel
    and @fuel_remover.fuel == entry.card.fuel
    and are_items_for(@surcharges, entry.card.surcharges)
    and @flat_fees.are_for(entry.card)
    and are_sums_for(@surcharge_sums, @surcharges)
}

pub spec fn are_listings_for(listings: [Listing], entries: [Entry]) -> Bool {
  listings.size == entries.size
    and every number, listing in listings { listing.stands_for(entries[number]) }
}

// The lines for those of the first `count` items whose bits are set in `charged`.
pub spec fn marked_lines(items: [Item], charged: u32, narrow: u32, zone: u8, count: Int) -> [Line] {
  require 0 <= count <= items.size
  claim result.size <= count and every line in result { 0 <= line.cents <= max_cents }

  if count == 0 { return [] }
  earlier = marked_lines(items, charged, narrow, zone, count - 1)
  item = items[count - 1]
  line = Line { name: item.name, cents: item.cents.at(zone), is_narrow: has_bit(narrow, count - 1) }
  if has_bit(charged, count - 1) { earlier + [line] } else { earlier }
}

pub spec fn name_at(items: [Item], position: Int?) -> [u8]? { (try items.get(try position)).name }

pub spec fn ignores_address(card: RateCard) -> Bool {
  every surcharge in card.surcharges {
    flats.probe(card).is_within(surcharge.over) and surcharge.zone_amounts.is_empty()
  }
}

// Whether a quote from this card can't be itemized without its parcel's address.
pub fn needs_address(card: RateCard) -> Bool {
  claim result or ignores_address(card)

  card.surcharges.any(
    surcharge => flats.is_charted_fee(card, surcharge) or not surcharge.zone_amounts.is_empty()
  )
}

// A Listing for each service, by its number.
pub fn listings_of(cards: [RateCard]) -> List<Listing> {
  proved require are_usable(cards)
  claim are_listings_for(result, markets.lineup(cards))

  spec entries = markets.lineup(cards)
  var listings = List<Listing>()
  for card_index, card in cards {
    invariant listings.size == markets.first_number(cards, card_index) <= entries.size

    surcharges =
      card.surcharges.map(each => Item { name: each.name, cents: zones.amounts_of(each) })
    flat_fees = Flats(card)
    for service_index, service in card.services {
      invariant listings.size
        == markets.first_number(cards, card_index) + service_index
        <= entries.size
      invariant every number, listing in listings { listing.stands_for(entries[number]) }

      listings.push(Listing {
        card_index,
        service_index,
        carrier: card.carrier,
        service: service.name,
        weight_step: card.weight_step,
        fuel: card.fuel,
        fuel_remover: FuelRemover(card.fuel),
        surcharges,
        flat_fees,
        surcharge_sums: sums_of(surcharges),
      })
    }
  }

  listings
}

fn sums_of(surcharges: [Item]) -> [u32; mark_sets] {
  claim are_sums_for(result, surcharges)

  var sums = [u32(0); mark_sets]
  for index, item in surcharges.first_items(mark_count) {
    invariant every bits in 0..1 << index {
      sums[bits] == marked_cents(surcharges, bits, 0, index) <= max_cents * index
    }

    bit = 1 << index
    for bits in 0..bit { sums[bit + bits] = sums[bits] + item.cents.at(0) }

    prove every bits in 0..2 * bit {
      sums[bits] == marked_cents(surcharges, bits, 0, index + 1)
    } by {
      top_bit_adds_its_item(surcharges, bits, index)
    }
  }

  sums
}

// For a pick with these bits, the surcharges that are paid, their cents, and the zone whose amounts
// those are. With no address, the card doesn't need one, so any zone will do.
pub inline fn Listing.paid_in(self, bits: Marks, destination: Address?) -> (u32, Int, u8) {
  proved require every i in 0..mark_count { i < @surcharges.size or not has_bit(bits, i) }

  address = destination else return (bits, @surcharge_sums[bits], 0)
  if bits != 0 { return (bits, @cents_for(bits, address.zone), address.zone) }
  flat = @flat_fees.at(address)
  (flat.charged, flat.cents, address.zone)
}

// The cents in this zone for the surcharges whose bits are set.
inline fn Listing.cents_for(self, charged: Marks, zone: u8) -> Int {
  proved require every i in 0..mark_count { i < @surcharges.size or not has_bit(charged, i) }
  claim result == marked_cents(@surcharges, charged, zone, @surcharges.size)

  var cents = 0, left = u64(charged)
  spec var done = 0
  while left != 0 {
    invariant 0 <= done <= min(@surcharges.size, mark_count)
      and cents == marked_cents(@surcharges, charged, zone, done) <= max_cents * done
    invariant every i in 0..64 { has_bit(left, i) == (i >= done and has_bit(charged, i)) }

    index = masks.first_set_bit(left)
    left = masks.clear_first_set_bit(left)
    cents += @surcharges[index].cents.at(zone)
    proof clear_bits_add_nothing(@surcharges, charged, zone, done, index)
    spec done = index + 1
  }

  proof clear_bits_add_nothing(@surcharges, charged, zone, done, @surcharges.size)
  cents
}

// Whether this is the parcel's address, or is none and the card doesn't need one.
pub spec fn will_do(destination: Address?, card: RateCard, shipment: Shipment) -> Bool {
  if destination is some(address) { address == shipment.address() } else { ignores_address(card) }
}

// A parcel's bits stand for just the surcharges that it pays.
pub proof fn Listing.itemizes(
  self,
  entry: Entry,
  margin: Margin,
  shipment: Shipment,
  destination: Address?,
) {
  require @stands_for(entry), entry.card.surcharges.size <= max_surcharges
  require shipment.shape.is_real(), will_do(destination, entry.card, shipment)

  spec address = shipment.address()
  spec charged =
    fees.charged_bits(entry.card, shipment.shape.rounded(entry.card.side_step), address)
  spec narrow = fees.narrow_bits(entry.card, margin, shipment.shape, address)
  spec zone = destination?.zone else 0
  claim marked_lines(@surcharges, charged, narrow, zone, @surcharges.size)
    == shipment.lines(entry.card, margin)

  lines_match(@surcharges, entry.card, margin, shipment, zone, @surcharges.size)
}

// `paid_in` finds those bits and their cents, from a pick that has them or leaves the charted fees
// out.
pub proof fn Listing.finds_paid(
  self,
  entry: Entry,
  shape: Shape,
  shipment: Shipment,
  bits: Marks,
  destination: Address?,
) {
  spec card = entry.card
  spec address = shipment.address()
  spec charged = fees.charged_bits(card, shape, address)
  spec zone = destination?.zone else 0

  require @stands_for(entry), card.surcharges.size <= max_surcharges
  require flats.probe(card).fits_in(shape), will_do(destination, card, shipment)
  require bits == charged
    or (bits == 0 and charged == fees.charged_bits(card, flats.probe(card), address))

  claim every i in 0..mark_count { i < @surcharges.size or not has_bit(bits, i) }
  claim @paid_in(bits, destination).0 == charged and @paid_in(bits, destination).2 == zone
  claim @paid_in(bits, destination).1 == shape.extra_cents(card.surcharges, address)

  size = @surcharges.size
  cents_match(@surcharges, card, shape, address, zone, size)
  cents_match(@surcharges, card, flats.probe(card), address, zone, size)
  if charged == 0 or destination is none { flats.none_is_charged(card, shape, address) }

  if destination is none {
    prove charged < 1 << min(size, mark_count)
    clear_bits_add_nothing(@surcharges, charged, 0, min(size, mark_count), size)
  } else {
    prove @flat_fees.at(address).is_for(card, address)
  }
}
