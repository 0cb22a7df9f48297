// What's promised of whole uses of the package, from the cards to the quote. Each function is a
// law: its claims say what's promised, and its body only makes the calls. Nothing runs them.
//
// They measure by tape.stet, in case rules.stet has a slip. Their lemmas are in proofs/laws.stet,
// beside this file.

part proofs/laws

import ../parcels { BasisPoints, Chooser, Limit, Margin, Parcel, RateCard, Service, Side }
import ../rulers
import ../rules { Price, Shipment }
import ./calls { deal, has_distinct_names, is_listed, is_right, quoted, quoted_with_fuel }
import ./plain { Choice }
import ./tape {
  cost, covers, explains_weight, has_greatest_minimum, is_invoiced, is_turned, passes, repacked,
  repacking_lifts_minimum, sets_off, taped, taped_lines,
}
import ./trials { as_plain }

// The service, each item of its price and each narrow mark are the plain version's.
pub fn matches_plain(cards: [RateCard], margin: Margin, batch: [Parcel], index: Size) -> Bool {
  require index < batch.size
  claim if succeeds { result }

  ours = quoted(cards, margin, batch, index)
  theirs = plain.choose(cards, margin, batch[index])

  // Each of the two is proved to keep the rules.
  proof only_one_is_right(ours, theirs, cards, margin, rules.shipment_of(batch[index]))
  ours == theirs
}

// The items with fuel included are the plain version's too.
pub fn fuel_matches_plain(cards: [RateCard], margin: Margin, batch: [Parcel], index: Size) -> Bool {
  require index < batch.size
  claim if succeeds { result }

  (choice, items) = quoted_with_fuel(cards, margin, batch, index) else return true
  proof amounts_make_total(cards, margin, rules.shipment_of(batch[index]), choice)
  items == plain.with_fuel(cards[choice.card], choice.offer)
}

// A parcel gets the same answer with its sides in any order, and at any place in any batch.
pub fn ignores_order_and_batch(
  cards: [RateCard],
  margin: Margin,
  batch: [Parcel],
  index: Size,
  other_batch: [Parcel],
  other_index: Size,
) -> Bool {
  require index < batch.size, other_index < other_batch.size
  claim if succeeds and is_turned(batch[index], other_batch[other_index]) { result }

  first = quoted(cards, margin, batch, index)
  second = quoted(cards, margin, other_batch, other_index)
  proof if is_turned(batch[index], other_batch[other_index]) {
    prove rules.shipment_of(batch[index]) == rules.shipment_of(other_batch[other_index])
  }

  first == second
}

// The margin changes no price or choice.
pub fn ignores_margin(
  cards: [RateCard],
  margin: Margin,
  other: Margin,
  batch: [Parcel],
  index: Size,
) -> (Choice?, Choice?) {
  require index < batch.size
  claim if succeeds { deal(result.0) == deal(result.1) }

  (quoted(cards, margin, batch, index), quoted(cards, other, batch, index))
}

// The harms that a quote must never do, in the shipper's terms.
pub fn does_no_harm(cards: [RateCard], margin: Margin, batch: [Parcel], index: Size) -> Choice? {
  require index < batch.size
  spec parcel = batch[index]

  // The carrier won't turn the parcel away, deliver it late, or find that it's heavier than billed.
  claim if succeeds and result is some(choice) {
    service = cards[choice.card].services[choice.service]
    (every limit in service.limits { passes(parcel, cards[choice.card].side_step, limit) })
      and choice.offer.days <= parcel.deadline
      and choice.offer.billed_grams >= parcel.grams
      and any rate in service.rates {
        rate.zone == parcel.zone
          and rate.days == choice.offer.days
          and rate.prices.any(cents => cents == choice.offer.base)
      }
  }

  // Nor will its own tape show a side that's too long, or more bulk than was billed.
  claim if succeeds and result is some(choice) {
    card = cards[choice.card]
    (a, b, c) = taped(parcel, card.side_step)
    max(a, max(b, c)) <= 65_535
      and if card.divisor is some(bulk) {
        choice.offer.billed_grams * bulk >= a * b * c
      } else {
        true
      }
  }

  // The items add up, and the fuel is within half a cent of its percentage.
  claim if succeeds and result is some(choice) {
    subtotal = choice.offer.base + choice.offer.surcharges.sum(charge => charge.cents)
    choice.offer.total == subtotal + choice.offer.fuel
      and (choice.offer.fuel * 10_000 - subtotal * cards[choice.card].fuel).abs() <= 5_000
  }

  found = quoted(cards, margin, batch, index)
  proof if found is some(choice) {
    items_add_up(cards, margin, rules.shipment_of(batch[index]), choice)
    bulk_is_billed(cards, margin, parcel, choice)
    tape_shows_rounded_shape(parcel, cards[choice.card].side_step)
    tape_agrees(parcel, cards[choice.card].side_step)
  }

  found
}

// A quote lists just the surcharges that the parcel pays, and marks just those that repacking
// would escape.
pub fn lists_what_is_invoiced(
  cards: [RateCard],
  margin: Margin,
  batch: [Parcel],
  index: Size,
) -> Choice? {
  require index < batch.size
  claim if succeeds and result is some(choice) {
    card = cards[choice.card]
    plain.lines_of(choice.offer.surcharges)
      == taped_lines(batch[index], card, margin, card.surcharges.size)
  }

  found = quoted(cards, margin, batch, index)
  proof if found is some(choice) {
    card = cards[choice.card]
    lines_are_taped(batch[index], card, margin, card.surcharges.size)
  }

  found
}

// Nobody pays a home fee for another address, or two surcharges of one group.
pub fn never_overcharges(
  cards: [RateCard],
  margin: Margin,
  batch: [Parcel],
  index: Size,
) -> Choice? {
  require index < batch.size
  claim if succeeds and result is some(choice) and not batch[index].to_home {
    every charge in choice.offer.surcharges {
      any surcharge in cards[choice.card].surcharges {
        surcharge.name == charge.name and not surcharge.homes_only
      }
    }
  }

  claim if succeeds and result is some(choice) and has_distinct_names(cards[choice.card]) {
    surcharges = cards[choice.card].surcharges
    every j, second in surcharges {
      every i in 0..j {
        if is_listed(surcharges[i].name, choice) and is_listed(second.name, choice) {
          second.group is none or second.group != surcharges[i].group
        }
      }
    }
  }

  found = lists_what_is_invoiced(cards, margin, batch, index)
  proof if found is some(choice) {
    card = cards[choice.card]
    listed_are_invoiced(batch[index], card, margin, choice)
  }

  found
}

// The carrier won't raise the billed weight to a minimum that was missed, and the shipper can
// always say why it's no lower.
pub fn bills_every_minimum(
  cards: [RateCard],
  margin: Margin,
  batch: [Parcel],
  index: Size,
) -> Choice? {
  require index < batch.size
  claim if succeeds and result is some(choice) {
    card = cards[choice.card]
    explains_weight(batch[index], card, choice.offer.price())
      and every surcharge in card.surcharges {
        if sets_off(batch[index], card.side_step, surcharge) {
          choice.offer.billed_grams >= surcharge.minimum_grams
        }
      }
  }

  found = quoted(cards, margin, batch, index)
  proof if found is some(choice) {
    card = cards[choice.card]
    minimums_are_billed(batch[index], card, card.services[choice.service], choice.offer.price())
  }

  found
}

// The shipper is told of every near miss that's in the price, whether as a fee or as its weight.
// This returns the answer, and whether its quote says that anything is narrow.
pub fn hides_no_near_miss(
  cards: [RateCard],
  margin: Margin,
  batch: [Parcel],
  index: Size,
) -> (Choice, Bool)? {
  require index < batch.size
  claim if succeeds and result is some((choice, has_narrow)) {
    by_weight =
      repacking_lifts_minimum(batch[index], cards[choice.card], margin, choice.offer.price())
    choice.offer.is_minimum_narrow == by_weight
      and has_narrow == (choice.offer.surcharges.any(charge => charge.is_narrow) or by_weight)
  }

  chooser = Chooser(cards, margin)
  quotes = chooser.choose(batch)
  quote = try quotes.for_parcel(index)
  choice = as_plain(quote)
  spec card = cards[choice.card]
  proof minimum_marks_agree(
    batch[index],
    card,
    card.services[choice.service],
    margin,
    choice.offer.price(),
  )
  (choice, quote.has_narrow_surcharge())
}

// A bill with no line for fuel passes on just what the shipper pays, and no line is a cent out.
pub fn passes_on_the_cost(
  cards: [RateCard],
  margin: Margin,
  batch: [Parcel],
  index: Size,
) -> (Choice, List<Int>)? {
  require index < batch.size
  claim if succeeds and result is some((choice, items)) { items.sum() == choice.offer.total }
  claim if succeeds and result is some((choice, items)) {
    (amounts, fuel) = (choice.offer.amounts(), cards[choice.card].fuel)
    items.size == amounts.size and every i, amount in amounts {
      (10_000 * (items[i] - amount) - amount * fuel).abs() < 10_000
        and if amount == 0 or fuel == 0 { items[i] == amount } else { true }
    }
  }

  // Nor is any line moved from its nearest cent if it needn't be.
  claim if succeeds and result is some((choice, items)) {
    fuel = cards[choice.card].fuel
    nearest = choice.offer.amounts().map(amount => amount + rules.fuel_on(amount, fuel))
    if nearest.sum() == choice.offer.total { items == nearest }
  }

  found = quoted_with_fuel(cards, margin, batch, index)
  proof if found is some((choice, _)) {
    amounts_make_total(cards, margin, rules.shipment_of(batch[index]), choice)
    shares_are_fair(choice.offer.amounts(), cards[choice.card].fuel)
  }

  found
}
