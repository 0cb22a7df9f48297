// What's proved of whole uses of the package, from the cards to the quote. Nothing calls these.

import ../parcels { Chooser, Grams, Limit, Margin, Parcel, Quote, RateCard, Side, Surcharge }
import ../rulers
import ../rules { Line, Price, Shipment }
import ./plain { Choice }
import ./trials { as_plain }

// All that the package says about one parcel of a batch.
pub fn answer(cards: [RateCard], margin: Margin, batch: [Parcel], index: Size) -> Choice? {
  require index < batch.size
  claim if succeeds {
    is_right(result, cards, margin, rules.shipment_of(batch[index]))
  }

  chooser = Chooser(cards, margin)
  quotes = chooser.choose(batch)
  as_plain(try quotes.for_parcel(index))
}

spec fn is_right(answer: Choice?, cards: [RateCard], margin: Margin, shipment: Shipment) -> Bool {
  choice = answer else return rules.nobody_delivers(cards, shipment)
  rules.is_best(cards, choice.card, choice.service, shipment)
    and plain.is_offered(cards, margin, shipment, choice)
}

// The rules leave no choice, so any two answers that keep them are the same.
proof fn only_one_is_right(
  a: Choice?,
  b: Choice?,
  cards: [RateCard],
  margin: Margin,
  shipment: Shipment,
) {
  require is_right(a, cards, margin, shipment), is_right(b, cards, margin, shipment)
  claim a == b
}

// The service, each item of its price and each narrow mark are the plain version's.
pub fn matches_plain(cards: [RateCard], margin: Margin, batch: [Parcel], index: Size) -> Bool {
  require index < batch.size
  claim if succeeds { result }

  ours = answer(cards, margin, batch, index)
  theirs = plain.choose(cards, margin, batch[index])

  // Each of the two is proved to keep the rules.
  proof only_one_is_right(ours, theirs, cards, margin, rules.shipment_of(batch[index]))
  ours == theirs
}

spec fn is_turned(parcel: Parcel, other: Parcel) -> Bool {
  (a, b, c) = (parcel.sides[0], parcel.sides[1], parcel.sides[2])
  orders = [[a, b, c], [a, c, b], [b, a, c], [b, c, a], [c, a, b], [c, b, a]]
  any sides in orders { other == Parcel { ..parcel, sides } }
}

// A parcel gets the same answer with its sides in any order, and at any place in any batch.
pub fn ignores_order_and_batch(
  cards: [RateCard],
  margin: Margin,
  batch: [Parcel],
  index: Size,
  other_batch: [Parcel],
  other_index: Size,
) -> Bool {
  require index < batch.size, other_index < other_batch.size
  claim if succeeds and is_turned(batch[index], other_batch[other_index]) { result }

  first = answer(cards, margin, batch, index)
  second = answer(cards, margin, other_batch, other_index)
  proof if is_turned(batch[index], other_batch[other_index]) {
    prove rules.shipment_of(batch[index]) == rules.shipment_of(other_batch[other_index])
  }

  first == second
}

// All of an answer but its list of surcharges, which has the narrow marks.
spec fn deal(answer: Choice?) -> (Int, Int, Price)? {
  choice = try answer
  (choice.card, choice.service, choice.offer.price())
}

// The margin changes no price or choice.
pub fn ignores_margin(
  cards: [RateCard],
  margin: Margin,
  other: Margin,
  batch: [Parcel],
  index: Size,
) -> (Choice?, Choice?) {
  require index < batch.size
  claim if succeeds { deal(result.0) == deal(result.1) }

  (answer(cards, margin, batch, index), answer(cards, other, batch, index))
}

// The sides, as a tape shows them that's only marked at each step.
spec fn taped(parcel: Parcel, step: Side) -> (Int, Int, Int) {
  opaque

  (a, b, c) = (Int(parcel.sides[0]), Int(parcel.sides[1]), Int(parcel.sides[2]))
  (a.round_up(step), b.round_up(step), c.round_up(step))
}

// What a carrier would find with a tape and a scale. This doesn't use rules.stet, or sort the
// sides, so that a slip there can't hide here.
spec fn passes(parcel: Parcel, step: Side, limit: Limit) -> Bool {
  (a, b, c) = taped(parcel, step)
  match limit {
    :longest_side(most) => a <= most and b <= most and c <= most
    :middle_side(most) => Int(a <= most) + Int(b <= most) + Int(c <= most) >= 2
    :shortest_side(most) => a <= most or b <= most or c <= most
    :girth(most) => 2 * min(a + b, min(a + c, b + c)) <= most
    :length_plus_girth(most) => 2 * (a + b + c) - max(a, max(b, c)) <= most
    :weight(most) => parcel.grams <= most
  }
}

proof fn tape_shows_rounded_shape(parcel: Parcel, step: Side) {
  spec sides = taped(parcel, step)
  claim rules.shipment_of(parcel).shape.rounded(step)
    == rules.shape_of(sides.0, sides.1, sides.2, parcel.grams)

  (a, b, c) = sides
  (x, y, z) = (parcel.sides[0], parcel.sides[1], parcel.sides[2])
  prove a == rules.round_up(x, step)
    and b == rules.round_up(y, step)
    and c == rules.round_up(z, step)
  rulers.rounding_keeps_order(x, y, step)
  rulers.rounding_keeps_order(x, z, step)
  rulers.rounding_keeps_order(y, z, step)
}

proof fn tape_agrees(parcel: Parcel, step: Side) {
  spec shape = rules.shipment_of(parcel).shape.rounded(step)
  claim every limit: Limit { passes(parcel, step, limit) == (shape.excess(limit) <= 0) }

  tape_shows_rounded_shape(parcel, step)
}

proof fn items_add_up(cards: [RateCard], margin: Margin, shipment: Shipment, choice: Choice) {
  require plain.is_offered(cards, margin, shipment, choice)

  spec subtotal = choice.offer.base + choice.offer.surcharges.sum(charge => charge.cents)
  claim choice.offer.total == subtotal + choice.offer.fuel
  claim (choice.offer.fuel * 10_000 - subtotal * cards[choice.card].fuel).abs() <= 5_000
}

// The harms that a quote must never do, in the shipper's terms.
pub fn does_no_harm(cards: [RateCard], margin: Margin, batch: [Parcel], index: Size) -> Choice? {
  require index < batch.size
  spec parcel = batch[index]

  // The carrier won't turn the parcel away, deliver it late, or find that it's heavier than billed.
  claim if succeeds and result is some(choice) {
    service = cards[choice.card].services[choice.service]
    (every limit in service.limits { passes(parcel, cards[choice.card].side_step, limit) })
      and choice.offer.days <= parcel.deadline
      and choice.offer.billed_grams >= parcel.grams
      and any rate in service.rates {
        rate.zone == parcel.zone
          and rate.days == choice.offer.days
          and rate.prices.any(cents => cents == choice.offer.base)
      }
  }

  // Nor will its own tape show a side that's too long, or more bulk than was billed.
  claim if succeeds and result is some(choice) {
    card = cards[choice.card]
    (a, b, c) = taped(parcel, card.side_step)
    max(a, max(b, c)) <= 65_535
      and if card.divisor is some(bulk) {
        choice.offer.billed_grams * bulk >= a * b * c
      } else {
        true
      }
  }

  // The items add up, and the fuel is within half a cent of its percentage.
  claim if succeeds and result is some(choice) {
    subtotal = choice.offer.base + choice.offer.surcharges.sum(charge => charge.cents)
    choice.offer.total == subtotal + choice.offer.fuel
      and (choice.offer.fuel * 10_000 - subtotal * cards[choice.card].fuel).abs() <= 5_000
  }

  // A parcel that passes all of a card's limits pays none of its surcharges.
  claim if succeeds and result is some(choice) {
    if every surcharge in cards[choice.card].surcharges {
      every limit in surcharge.over { passes(parcel, cards[choice.card].side_step, limit) }
    } {
      choice.offer.surcharges.is_empty()
    }
  }

  found = answer(cards, margin, batch, index)
  proof if found is some(choice) {
    items_add_up(cards, margin, rules.shipment_of(batch[index]), choice)
    tape_shows_rounded_shape(parcel, cards[choice.card].side_step)
    tape_agrees(parcel, cards[choice.card].side_step)
  }

  found
}

// The parcel with the margin taken off each side and off its weight, as far as a real one can go.
spec fn repacked(parcel: Parcel, margin: Margin) -> Parcel {
  (a, b, c) = (parcel.sides[0], parcel.sides[1], parcel.sides[2])
  sides = [trimmed(a, margin), trimmed(b, margin), trimmed(c, margin)]
  Parcel { ..parcel, sides, grams: Grams(max(Int(parcel.grams) - margin.grams, 1)) }
}

spec fn trimmed(side: Side, margin: Margin) -> Side { Side(max(Int(side) - margin.millimeters, 1)) }

// Whether the carrier would find that the parcel triggers this surcharge.
spec fn sets_off(parcel: Parcel, step: Side, surcharge: Surcharge) -> Bool {
  (parcel.to_home or not surcharge.homes_only)
    and any limit in surcharge.over { not passes(parcel, step, limit) }
}

// Whether the parcel triggers this surcharge, and wouldn't if it were repacked.
spec fn repacking_saves(parcel: Parcel, step: Side, margin: Margin, surcharge: Surcharge) -> Bool {
  sets_off(parcel, step, surcharge) and not sets_off(repacked(parcel, margin), step, surcharge)
}

proof fn narrow_lines_can_be_saved(
  parcel: Parcel,
  step: Side,
  margin: Margin,
  surcharges: [Surcharge],
) {
  spec shape = rules.shipment_of(parcel).shape
  claim every line in shape.lines(surcharges, parcel.address(), step, margin) {
    if line.is_narrow {
      any surcharge in surcharges {
        surcharge.name == line.name and repacking_saves(parcel, step, margin, surcharge)
      }
    }
  }

  last = surcharges.last() else return
  narrow_lines_can_be_saved(parcel, step, margin, surcharges[..surcharges.size - 1])
  narrow_can_be_saved(parcel, step, margin, last)
}

proof fn narrow_can_be_saved(parcel: Parcel, step: Side, margin: Margin, surcharge: Surcharge) {
  claim rules.shipment_of(parcel).shape.narrowly_pays(surcharge, parcel.address(), step, margin)
    == repacking_saves(parcel, step, margin, surcharge)

  tape_agrees(parcel, step)
  tape_agrees(repacked(parcel, margin), step)
}

// Nobody is sent to repack a parcel for a surcharge that they'd still have to pay.
pub fn gives_no_false_hope(
  cards: [RateCard],
  margin: Margin,
  batch: [Parcel],
  index: Size,
) -> Choice? {
  require index < batch.size
  claim if succeeds and result is some(choice) {
    every charge in choice.offer.surcharges {
      if charge.is_narrow {
        any surcharge in cards[choice.card].surcharges {
          surcharge.name == charge.name
            and repacking_saves(batch[index], cards[choice.card].side_step, margin, surcharge)
        }
      }
    }
  }

  found = answer(cards, margin, batch, index)
  proof if found is some(choice) {
    narrow_lines_can_be_saved(
      batch[index],
      cards[choice.card].side_step,
      margin,
      cards[choice.card].surcharges,
    )
  }

  found
}

// The surcharges that the carrier's tape would find, each marked if repacking would save it.
spec fn taped_lines(parcel: Parcel, step: Side, margin: Margin, surcharges: [Surcharge]) -> [Line] {
  last = surcharges.last() else return []
  earlier = taped_lines(parcel, step, margin, surcharges[..surcharges.size - 1])
  if not sets_off(parcel, step, last) { return earlier }
  is_narrow = repacking_saves(parcel, step, margin, last)
  earlier + [Line { name: last.name, cents: last.cents, is_narrow }]
}

proof fn lines_are_taped(parcel: Parcel, step: Side, margin: Margin, surcharges: [Surcharge]) {
  claim rules.shipment_of(parcel).shape.lines(surcharges, parcel.address(), step, margin)
    == taped_lines(parcel, step, margin, surcharges)

  last = surcharges.last() else return
  lines_are_taped(parcel, step, margin, surcharges[..surcharges.size - 1])
  tape_agrees(parcel, step)
  narrow_can_be_saved(parcel, step, margin, last)
}

// A quote lists just the surcharges that the parcel pays, and marks just those that repacking
// saves.
pub fn misses_no_saving(
  cards: [RateCard],
  margin: Margin,
  batch: [Parcel],
  index: Size,
) -> Choice? {
  require index < batch.size
  claim if succeeds and result is some(choice) {
    card = cards[choice.card]
    plain.lines_of(choice.offer.surcharges)
      == taped_lines(batch[index], card.side_step, margin, card.surcharges)
  }

  found = answer(cards, margin, batch, index)
  proof if found is some(choice) {
    card = cards[choice.card]
    lines_are_taped(batch[index], card.side_step, margin, card.surcharges)
  }

  found
}
