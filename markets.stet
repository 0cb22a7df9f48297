// The rules again, with the services numbered from 0 across all of the cards, as the tables and the
// picks have them. Only claims use this file.

import ./cards { Margin, RateCard, Service }
import ./fees
import ./rules { Shipment }

pub spec data Entry { card_index: Int, service_index: Int, card: RateCard, service: Service }

// The number of a card's first service.
pub spec fn first_number(cards: [RateCard], card: Int) -> Int {
  require 0 <= card <= cards.size
  claim result >= 0
  claim every earlier in 0..card {
    first_number(cards, earlier) + cards[earlier].services.size <= result
  }

  if card == 0 {
    0
  } else {
    first_number(cards, card - 1) + cards[card - 1].services.size
  }
}

spec fn entry_at(cards: [RateCard], card: Int, service: Int) -> Entry {
  require 0 <= card < cards.size, 0 <= service < cards[card].services.size

  Entry {
    card_index: card,
    service_index: service,
    card: cards[card],
    service: cards[card].services[service],
  }
}

// The services of the first `count` cards.
spec fn entries_of(cards: [RateCard], count: Int) -> [Entry] {
  require 0 <= count <= cards.size
  claim result.size == first_number(cards, count)
  claim every number, entry in result {
    0 <= entry.card_index < count
      and 0 <= entry.service_index < cards[entry.card_index].services.size
      and number == first_number(cards, entry.card_index) + entry.service_index
      and entry == entry_at(cards, entry.card_index, entry.service_index)
  }

  claim every c in 0..count {
    every s in 0..cards[c].services.size {
      result[first_number(cards, c) + s] == entry_at(cards, c, s)
    }
  }

  if count == 0 { return [] }
  entries_of(cards, count - 1)
    + range_list(0, cards[count - 1].services.size).map(s => entry_at(cards, count - 1, s))
}

// Every service, by its number.
pub spec fn lineup(cards: [RateCard]) -> [Entry] {
  opaque

  claim result.size == first_number(cards, cards.size)

  entries_of(cards, cards.size)
}

pub proof fn place_entry(cards: [RateCard], number: Int) {
  require 0 <= number < lineup(cards).size

  spec entry = lineup(cards)[number]
  claim 0 <= entry.card_index < cards.size and entry.card == cards[entry.card_index]
  claim 0 <= entry.service_index < entry.card.services.size
    and entry.service == entry.card.services[entry.service_index]
  claim number == first_number(cards, entry.card_index) + entry.service_index
}

// What a Chooser was made from: every service by its number, and the margin.
pub spec data Market { entries: List<Entry>, margin: Margin }

// A service's offer. `step` is one less than the number of weight steps.
pub spec data Offer {
  service: Int,
  days: Int,
  step: Int,
  raised_by: Int?,
  base: Int,
  charged: u32,
  narrow: u32,
  fuel: Int,
  total: Int,
}

pub spec fn Market.offer(self, service: Int, shipment: Shipment) -> Offer? {
  opaque

  claim if result is some(offer) { offer.service == service and 0 <= service < @entries.size }

  entry = try @entries.get(service)
  measured = try shipment.measured_by(entry.card)
  fare = try rules.fare(entry.card, entry.service, measured)
  (card, shape, address) = (entry.card, measured.shape, shipment.address())
  Offer {
    service,
    days: fare.days,
    step: shape.billed_steps(card, address) - 1,
    raised_by: shape.raised_by(card, address),
    base: fare.cents,
    charged: fees.charged_bits(card, shape, address),
    narrow: fees.narrow_bits(card, @margin, shipment.shape, address),
    fuel: rules.fuel_on(fare.cents + shape.extra_cents(card.surcharges, address), card.fuel),
    total: shape.total(card, address, fare.cents),
  }
}

// Whether this is the first of the cheapest offers from the first `count` services, or is none
// because they make none.
pub spec fn Market.is_best(self, best: Offer?, count: Int, shipment: Shipment) -> Bool {
  opaque

  chosen = best else return every number in 0..count { @offer(number, shipment) is none }
  chosen.service < count
    and @offer(chosen.service, shipment) == chosen
    and every number in 0..count {
      if @offer(number, shipment) is some(other) {
        if number < chosen.service {
          chosen.total < other.total
        } else {
          chosen.total <= other.total
        }
      }
    }
}

pub spec fn Market.is_answer(self, best: Offer?, shipment: Shipment) -> Bool {
  @is_best(best, @entries.size, shipment)
}

// The best by number is the best by card and service.
pub proof fn answer_keeps_rules(
  cards: [RateCard],
  market: Market,
  best: Offer?,
  shipment: Shipment,
) {
  require market.entries == lineup(cards), market.is_answer(best, shipment)
  claim if best is some(offer) {
    0 <= offer.service < market.entries.size
      and rules.is_best(
        cards,
        market.entries[offer.service].card_index,
        market.entries[offer.service].service_index,
        shipment,
      )
  } else {
    rules.nobody_delivers(cards, shipment)
  }

  prove every c in 0..cards.size {
    every s in 0..cards[c].services.size {
      first_number(cards, c) + s < market.entries.size
        and rules.price_at(cards, c, s, shipment)?.total
          == market.offer(first_number(cards, c) + s, shipment)?.total
    }
  }
}
