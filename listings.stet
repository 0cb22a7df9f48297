// What's kept of the rate cards to turn a parcel's pick into its quote.

import ./cards { Cents, Grams, RateCard }
import ./picks { FuelRemover }

// Each service has its own copy of its card's details. A second lookup would slow every quote, and
// a Frozen would stop a caller from keeping its Chooser in a constant.
pub data Listing {
  card_index: Int,
  service_index: Int,
  carrier: Text,
  service: Text,
  weight_step: Grams,
  fuel_remover: FuelRemover,
  surcharges: List<Item>,
  surcharge_sums: [u32; 256],  // The cents for each set of the first eight, by its bits.
}

pub data Item { name: Text, cents: Cents }

// A Listing for each service, by its number.
pub fn listings_of(cards: [RateCard]) -> List<Listing> {
  var listings = List<Listing>()
  for card_index, card in cards {
    surcharges = card.surcharges.map(each => Item { name: each.name, cents: each.cents })
    for service_index, service in card.services {
      listings.push(Listing {
        card_index,
        service_index,
        carrier: card.carrier,
        service: service.name,
        weight_step: card.weight_step,
        fuel_remover: FuelRemover(card.fuel),
        surcharges,
        surcharge_sums: sums_of(surcharges),
      })
    }
  }

  listings
}

fn sums_of(surcharges: [Item]) -> [u32; 256] {
  var sums = [u32(0); 256]
  for index, item in surcharges.first_items(8) {
    bit = 1 << index
    for bits in 0..bit { sums[bit + bits] = sums[bits] + item.cents }
  }

  sums
}
