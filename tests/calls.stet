// Whole uses of the package, from the cards to one parcel's quote, for the laws to be about, and
// the ways that they read one.

import ../parcels { Chooser, Margin, Parcel, RateCard }
import ../rules { Price, Shipment }
import ./plain { Choice }
import ./trials { as_plain, items_with_fuel }

// All that the package says about one parcel of a batch.
pub fn quoted(cards: [RateCard], margin: Margin, batch: [Parcel], index: Size) -> Choice? {
  require index < batch.size
  claim if succeeds {
    is_right(result, cards, margin, rules.shipment_of(batch[index]))
  }

  chooser = Chooser(cards, margin)
  quotes = chooser.choose(batch)
  as_plain(try quotes.for_parcel(index))
}

// The answer, and its base price and surcharges with fuel included.
pub fn quoted_with_fuel(
  cards: [RateCard],
  margin: Margin,
  batch: [Parcel],
  index: Size,
) -> (Choice, List<Int>)? {
  require index < batch.size
  claim if succeeds {
    is_right(result?.0, cards, margin, rules.shipment_of(batch[index]))
  }

  claim if succeeds and result is some((choice, items)) {
    items == rules.with_fuel(choice.offer.amounts(), cards[choice.card].fuel)
      and every amount in choice.offer.amounts() { amount >= 0 }
  }

  chooser = Chooser(cards, margin)
  quotes = chooser.choose(batch)
  quote = try quotes.for_parcel(index)
  choice = as_plain(quote)
  prove choice.offer.amounts() == quote.amounts()
  (choice, items_with_fuel(quote))
}

pub spec fn is_right(
  answer: Choice?,
  cards: [RateCard],
  margin: Margin,
  shipment: Shipment,
) -> Bool {
  choice = answer else return rules.nobody_delivers(cards, shipment)
  rules.is_best(cards, choice.card, choice.service, shipment)
    and plain.is_offered(cards, margin, shipment, choice)
}

// All of an answer but its list of surcharges and its narrow marks.
pub spec fn deal(answer: Choice?) -> (Int, Int, Price)? {
  choice = try answer
  (choice.card, choice.service, choice.offer.price())
}

pub spec fn is_listed(name: Str, choice: Choice) -> Bool {
  any charge in choice.offer.surcharges { charge.name == name }
}

// A quote only has names, so they have to differ for it to tell the surcharges apart.
pub spec fn has_distinct_names(card: RateCard) -> Bool {
  every i, surcharge in card.surcharges {
    every j in 0..i { card.surcharges[j].name != surcharge.name }
  }
}
