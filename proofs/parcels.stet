// Why a right pick and its Listing make the right quote.

part of parcels

spec fn market_of(rate_cards: [RateCard], margin: Margin) -> Market {
  Market { entries: markets.lineup(rate_cards), margin }
}

// Whether each charged bit is one of the card's surcharges, and each narrow one is charged or
// raised the weight.
spec fn are_marks(charged: u32, narrow: u32, raised_by: Int?, count: Int) -> Bool {
  every i in 0..32 {
    (i < count or not has_bit(charged, i))
      and (has_bit(charged, i) or raised_by == i or not has_bit(narrow, i))
  }
}

spec fn are_addresses_for(addresses: [Address], parcels: [Parcel], rate_cards: [RateCard]) -> Bool {
  opaque

  (addresses.size == parcels.size
      and every i, parcel in parcels { addresses[i] == parcel.address() })
    or (addresses.is_empty() and every card in rate_cards { listings.ignores_address(card) })
}

proof fn Quotes.pick_is_best(self, index: Int) {
  require 0 <= index < @size

  spec market = market_of(@cards, @margin)
  spec shipment = rules.shipment_of(@parcels[index])
  spec pick = @answers.picks[index]
  spec cell = picks.cell_of(pick)
  claim every entry in market.entries {
    listings.will_do(@addresses.get(index), entry.card, shipment)
  }

  claim if picks.is_whole(cell) {
    market.offer(picks.service_in(cell), shipment) is some(offer)
      and winners.holds(pick, offer, market.entries[offer.service].card, shipment)
      and market.is_answer(offer, shipment)
  } else if picks.winner_position(pick) is some(at) {
    at < @answers.overflow_for(index).size
      and market.is_answer(@answers.overflow_for(index)[at].offer(), shipment)
      and @answers.overflow_for(index)[at].service < market.entries.size
  } else {
    rules.nobody_delivers(@cards, shipment)
  }

  if market.is_answer(none, shipment) { markets.answer_keeps_rules(@cards, market, none, shipment) }
}

proof fn offer_is_quoted(
  rate_cards: [RateCard],
  margin: Margin,
  listing: Listing,
  offer: Offer,
  shipment: Shipment,
  destination: Address?,
) {
  spec market = market_of(rate_cards, margin)

  require cards.are_usable(rate_cards), market.is_answer(offer, shipment)
  require 0 <= offer.service < market.entries.size,
    listing.stands_for(market.entries[offer.service])
  require shipment.shape.is_real(),
    listings.will_do(destination, market.entries[offer.service].card, shipment)

  spec card = market.entries[offer.service].card
  spec items = listing.surcharges
  claim rules.is_best(rate_cards, listing.card_index, listing.service_index, shipment)
  claim not rules.nobody_delivers(rate_cards, shipment)
  claim rules.price_at(rate_cards, listing.card_index, listing.service_index, shipment) == Price {
    days: offer.days,
    billed_grams: (offer.step + 1) * listing.weight_step,
    minimum_from: listings.name_at(items, offer.raised_by),
    base: offer.base,
    fuel: offer.fuel,
    total: offer.total,
  }

  claim 0 <= offer.base <= cards.max_cents and listing.fuel == card.fuel
  claim if offer.raised_by is some(at) { 0 <= at < items.size }
  claim card == rate_cards[listing.card_index] and listing.carrier == card.carrier
  claim listing.service == card.services[listing.service_index].name
  claim are_marks(offer.charged, offer.narrow, offer.raised_by, items.size)
  claim (offer.raised_by is some(at) and has_bit(offer.narrow, at))
    == shipment.is_minimum_narrow(card, margin)
  claim marked_lines(items, offer.charged, offer.narrow, destination?.zone else 0, items.size)
    == shipment.lines(card, margin)
  claim offer.total >= offer.fuel >= 0
    and offer.fuel == rules.fuel_on(offer.total - offer.fuel, listing.fuel_remover.fuel)

  entry = market.entries[offer.service]
  markets.place_entry(rate_cards, offer.service)
  markets.answer_keeps_rules(rate_cards, market, offer, shipment)
  listing.itemizes(entry, margin, shipment, destination)
  unfold market.offer(offer.service, shipment)
}

proof fn narrow_bits_are_listed(
  items: [listings.Item],
  charged: u32,
  narrow: u32,
  zone: u8,
  count: Int,
) {
  require 0 <= count <= items.size
  claim marked_lines(items, charged, narrow, zone, count).any(line => line.is_narrow)
    == any i in 0..count { has_bit(charged, i) and has_bit(narrow, i) }
}
