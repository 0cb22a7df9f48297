// What's proved of whole uses of the package, from the cards to the quote. Nothing calls these.

import ../parcels {
  Chooser, Grams, Limit, Margin, Parcel, Quote, RateCard, Service, Side, Surcharge,
}
import ../rulers
import ../rules { Line, Price, Shipment }
import ./plain { Choice }
import ./trials { as_plain, items_with_fuel }

// All that the package says about one parcel of a batch.
pub fn answer(cards: [RateCard], margin: Margin, batch: [Parcel], index: Size) -> Choice? {
  require index < batch.size
  claim if succeeds {
    is_right(result, cards, margin, rules.shipment_of(batch[index]))
  }

  chooser = Chooser(cards, margin)
  quotes = chooser.choose(batch)
  as_plain(try quotes.for_parcel(index))
}

spec fn is_right(answer: Choice?, cards: [RateCard], margin: Margin, shipment: Shipment) -> Bool {
  choice = answer else return rules.nobody_delivers(cards, shipment)
  rules.is_best(cards, choice.card, choice.service, shipment)
    and plain.is_offered(cards, margin, shipment, choice)
}

// The rules leave no choice, so any two answers that keep them are the same.
proof fn only_one_is_right(
  a: Choice?,
  b: Choice?,
  cards: [RateCard],
  margin: Margin,
  shipment: Shipment,
) {
  require is_right(a, cards, margin, shipment), is_right(b, cards, margin, shipment)
  claim a == b
}

// The service, each item of its price and each narrow mark are the plain version's.
pub fn matches_plain(cards: [RateCard], margin: Margin, batch: [Parcel], index: Size) -> Bool {
  require index < batch.size
  claim if succeeds { result }

  ours = answer(cards, margin, batch, index)
  theirs = plain.choose(cards, margin, batch[index])

  // Each of the two is proved to keep the rules.
  proof only_one_is_right(ours, theirs, cards, margin, rules.shipment_of(batch[index]))
  ours == theirs
}

spec fn is_turned(parcel: Parcel, other: Parcel) -> Bool {
  (a, b, c) = (parcel.sides[0], parcel.sides[1], parcel.sides[2])
  orders = [[a, b, c], [a, c, b], [b, a, c], [b, c, a], [c, a, b], [c, b, a]]
  any sides in orders { other == Parcel { ..parcel, sides } }
}

// A parcel gets the same answer with its sides in any order, and at any place in any batch.
pub fn ignores_order_and_batch(
  cards: [RateCard],
  margin: Margin,
  batch: [Parcel],
  index: Size,
  other_batch: [Parcel],
  other_index: Size,
) -> Bool {
  require index < batch.size, other_index < other_batch.size
  claim if succeeds and is_turned(batch[index], other_batch[other_index]) { result }

  first = answer(cards, margin, batch, index)
  second = answer(cards, margin, other_batch, other_index)
  proof if is_turned(batch[index], other_batch[other_index]) {
    prove rules.shipment_of(batch[index]) == rules.shipment_of(other_batch[other_index])
  }

  first == second
}

// All of an answer but its list of surcharges and its narrow marks.
spec fn deal(answer: Choice?) -> (Int, Int, Price)? {
  choice = try answer
  (choice.card, choice.service, choice.offer.price())
}

// The margin changes no price or choice.
pub fn ignores_margin(
  cards: [RateCard],
  margin: Margin,
  other: Margin,
  batch: [Parcel],
  index: Size,
) -> (Choice?, Choice?) {
  require index < batch.size
  claim if succeeds { deal(result.0) == deal(result.1) }

  (answer(cards, margin, batch, index), answer(cards, other, batch, index))
}

// The sides, as a tape shows them that's only marked at each step.
spec fn taped(parcel: Parcel, step: Side) -> (Int, Int, Int) {
  opaque

  (a, b, c) = (Int(parcel.sides[0]), Int(parcel.sides[1]), Int(parcel.sides[2]))
  (a.round_up(step), b.round_up(step), c.round_up(step))
}

// What a carrier would find with a tape and a scale. This doesn't use rules.stet, or sort the
// sides, so that a slip there can't hide here.
spec fn passes(parcel: Parcel, step: Side, limit: Limit) -> Bool {
  (a, b, c) = taped(parcel, step)
  match limit {
    :longest_side(most) => a <= most and b <= most and c <= most
    :middle_side(most) => Int(a <= most) + Int(b <= most) + Int(c <= most) >= 2
    :shortest_side(most) => a <= most or b <= most or c <= most
    :girth(most) => 2 * min(a + b, min(a + c, b + c)) <= most
    :length_plus_girth(most) => 2 * (a + b + c) - max(a, max(b, c)) <= most
    :weight(most) => parcel.grams <= most
  }
}

proof fn tape_shows_rounded_shape(parcel: Parcel, step: Side) {
  spec sides = taped(parcel, step)
  claim rules.shipment_of(parcel).shape.rounded(step)
    == rules.shape_of(sides.0, sides.1, sides.2, parcel.grams)

  (a, b, c) = sides
  (x, y, z) = (parcel.sides[0], parcel.sides[1], parcel.sides[2])
  prove a == rules.round_up(x, step)
    and b == rules.round_up(y, step)
    and c == rules.round_up(z, step)
  rulers.rounding_keeps_order(x, y, step)
  rulers.rounding_keeps_order(x, z, step)
  rulers.rounding_keeps_order(y, z, step)
}

proof fn tape_agrees(parcel: Parcel, step: Side) {
  spec shape = rules.shipment_of(parcel).shape.rounded(step)
  claim every limit: Limit { passes(parcel, step, limit) == (shape.excess(limit) <= 0) }

  tape_shows_rounded_shape(parcel, step)
}

proof fn items_add_up(cards: [RateCard], margin: Margin, shipment: Shipment, choice: Choice) {
  require plain.is_offered(cards, margin, shipment, choice)

  spec subtotal = choice.offer.base + choice.offer.surcharges.sum(charge => charge.cents)
  claim choice.offer.total == subtotal + choice.offer.fuel
  claim (choice.offer.fuel * 10_000 - subtotal * cards[choice.card].fuel).abs() <= 5_000
}

proof fn bulk_is_billed(cards: [RateCard], margin: Margin, parcel: Parcel, choice: Choice) {
  require plain.is_offered(cards, margin, rules.shipment_of(parcel), choice)

  spec card = cards[choice.card]
  spec sides = taped(parcel, card.side_step)
  claim if card.divisor is some(bulk) {
    choice.offer.billed_grams * bulk >= sides.0 * sides.1 * sides.2
  }

  shape = rules.shipment_of(parcel).shape.rounded(card.side_step)
  tape_shows_rounded_shape(parcel, card.side_step)
  prove choice.offer.billed_grams == shape.billed_steps(card, parcel.address()) * card.weight_step
}

// The harms that a quote must never do, in the shipper's terms.
pub fn does_no_harm(cards: [RateCard], margin: Margin, batch: [Parcel], index: Size) -> Choice? {
  require index < batch.size
  spec parcel = batch[index]

  // The carrier won't turn the parcel away, deliver it late, or find that it's heavier than billed.
  claim if succeeds and result is some(choice) {
    service = cards[choice.card].services[choice.service]
    (every limit in service.limits { passes(parcel, cards[choice.card].side_step, limit) })
      and choice.offer.days <= parcel.deadline
      and choice.offer.billed_grams >= parcel.grams
      and any rate in service.rates {
        rate.zone == parcel.zone
          and rate.days == choice.offer.days
          and rate.prices.any(cents => cents == choice.offer.base)
      }
  }

  // Nor will its own tape show a side that's too long, or more bulk than was billed.
  claim if succeeds and result is some(choice) {
    card = cards[choice.card]
    (a, b, c) = taped(parcel, card.side_step)
    max(a, max(b, c)) <= 65_535
      and if card.divisor is some(bulk) {
        choice.offer.billed_grams * bulk >= a * b * c
      } else {
        true
      }
  }

  // The items add up, and the fuel is within half a cent of its percentage.
  claim if succeeds and result is some(choice) {
    subtotal = choice.offer.base + choice.offer.surcharges.sum(charge => charge.cents)
    choice.offer.total == subtotal + choice.offer.fuel
      and (choice.offer.fuel * 10_000 - subtotal * cards[choice.card].fuel).abs() <= 5_000
  }

  found = answer(cards, margin, batch, index)
  proof if found is some(choice) {
    items_add_up(cards, margin, rules.shipment_of(batch[index]), choice)
    bulk_is_billed(cards, margin, parcel, choice)
    tape_shows_rounded_shape(parcel, cards[choice.card].side_step)
    tape_agrees(parcel, cards[choice.card].side_step)
  }

  found
}

// The parcel with the margin taken off each side and off its weight, as far as a real one can go.
spec fn repacked(parcel: Parcel, margin: Margin) -> Parcel {
  (a, b, c) = (parcel.sides[0], parcel.sides[1], parcel.sides[2])
  sides = [trimmed(a, margin), trimmed(b, margin), trimmed(c, margin)]
  Parcel { ..parcel, sides, grams: Grams(max(Int(parcel.grams) - margin.grams, 1)) }
}

spec fn trimmed(side: Side, margin: Margin) -> Side { Side(max(Int(side) - margin.millimeters, 1)) }

// Whether the carrier would find that the parcel triggers this surcharge.
spec fn sets_off(parcel: Parcel, step: Side, surcharge: Surcharge) -> Bool {
  (parcel.to_home or not surcharge.homes_only)
    and any limit in surcharge.over { not passes(parcel, step, limit) }
}

// What the carrier would charge for a surcharge in the parcel's zone.
spec fn cost(parcel: Parcel, surcharge: Surcharge) -> Int {
  listed = surcharge.zone_amounts.first_where(amount => amount.zone == parcel.zone)
  listed?.cents else surcharge.cents
}

// Whether the carrier would put the card's surcharge at this position on its invoice.
spec fn is_invoiced(parcel: Parcel, card: RateCard, index: Int) -> Bool {
  opaque

  ours = card.surcharges.get(index) else return false
  sets_off(parcel, card.side_step, ours) and every at, other in card.surcharges {
    if ours.group is not none
        and other.group == ours.group
        and sets_off(parcel, card.side_step, other) {
      if at < index {
        cost(parcel, other) < cost(parcel, ours)
      } else {
        cost(parcel, other) <= cost(parcel, ours)
      }
    }
  }
}

// Whether the parcel pays this surcharge, and wouldn't if it were repacked.
spec fn repacking_escapes(parcel: Parcel, card: RateCard, margin: Margin, index: Int) -> Bool {
  is_invoiced(parcel, card, index) and not is_invoiced(repacked(parcel, margin), card, index)
}

proof fn invoice_agrees(parcel: Parcel, card: RateCard, index: Int) {
  require 0 <= index < card.surcharges.size

  spec shape = rules.shipment_of(parcel).shape.rounded(card.side_step)
  claim is_invoiced(parcel, card, index) == shape.pays(card.surcharges, index, parcel.address())
  claim cost(parcel, card.surcharges[index]) == rules.amount_in(card.surcharges[index], parcel.zone)

  tape_agrees(parcel, card.side_step)
}

// Those of the first `count` surcharges that the carrier would invoice, each marked if repacking
// would escape it.
spec fn taped_lines(parcel: Parcel, card: RateCard, margin: Margin, count: Int) -> [Line] {
  require 0 <= count <= card.surcharges.size
  claim every line in result {
    any index in 0..count {
      is_invoiced(parcel, card, index)
        and card.surcharges[index].name == line.name
        and line.is_narrow == repacking_escapes(parcel, card, margin, index)
    }
  }

  if count == 0 { return [] }
  (earlier, last) = (taped_lines(parcel, card, margin, count - 1), card.surcharges[count - 1])
  if not is_invoiced(parcel, card, count - 1) { return earlier }
  is_narrow = repacking_escapes(parcel, card, margin, count - 1)
  earlier + [Line { name: last.name, cents: cost(parcel, last), is_narrow }]
}

proof fn lines_are_taped(parcel: Parcel, card: RateCard, margin: Margin, count: Int) {
  require 0 <= count <= card.surcharges.size
  claim rules.shipment_of(parcel).first_lines(card, margin, count)
    == taped_lines(parcel, card, margin, count)

  if count == 0 { return }
  lines_are_taped(parcel, card, margin, count - 1)
  invoice_agrees(parcel, card, count - 1)
  invoice_agrees(repacked(parcel, margin), card, count - 1)
}

// A quote lists just the surcharges that the parcel pays, and marks just those that repacking
// would escape.
pub fn lists_what_is_invoiced(
  cards: [RateCard],
  margin: Margin,
  batch: [Parcel],
  index: Size,
) -> Choice? {
  require index < batch.size
  claim if succeeds and result is some(choice) {
    card = cards[choice.card]
    plain.lines_of(choice.offer.surcharges)
      == taped_lines(batch[index], card, margin, card.surcharges.size)
  }

  found = answer(cards, margin, batch, index)
  proof if found is some(choice) {
    card = cards[choice.card]
    lines_are_taped(batch[index], card, margin, card.surcharges.size)
  }

  found
}

spec fn is_listed(name: Str, choice: Choice) -> Bool {
  any charge in choice.offer.surcharges { charge.name == name }
}

// A quote only has names, so they have to differ for it to tell the surcharges apart.
spec fn has_distinct_names(card: RateCard) -> Bool {
  every i, surcharge in card.surcharges {
    every j in 0..i { card.surcharges[j].name != surcharge.name }
  }
}

// Nobody pays a home fee for another address, or two surcharges of one group.
pub fn never_overcharges(
  cards: [RateCard],
  margin: Margin,
  batch: [Parcel],
  index: Size,
) -> Choice? {
  require index < batch.size
  claim if succeeds and result is some(choice) and not batch[index].to_home {
    every charge in choice.offer.surcharges {
      any surcharge in cards[choice.card].surcharges {
        surcharge.name == charge.name and not surcharge.homes_only
      }
    }
  }

  claim if succeeds and result is some(choice) and has_distinct_names(cards[choice.card]) {
    surcharges = cards[choice.card].surcharges
    every j, second in surcharges {
      every i in 0..j {
        if is_listed(surcharges[i].name, choice) and is_listed(second.name, choice) {
          second.group is none or second.group != surcharges[i].group
        }
      }
    }
  }

  found = lists_what_is_invoiced(cards, margin, batch, index)
  proof if found is some(choice) {
    card = cards[choice.card]
    prove every charge in choice.offer.surcharges {
      any at, surcharge in card.surcharges {
        surcharge.name == charge.name and is_invoiced(batch[index], card, at)
      }
    }
  }

  found
}

// Whether this many grams would cover the parcel's real weight, and its bulk by the card's tape.
spec fn covers(grams: Int, parcel: Parcel, card: RateCard) -> Bool {
  (a, b, c) = taped(parcel, card.side_step)
  grams >= parcel.grams
    and if card.divisor is some(bulk) { grams * bulk >= a * b * c } else { true }
}

// Whether the parcel triggers this surcharge, and none with a greater minimum, or an equal one
// that's listed before it.
spec fn has_greatest_minimum(parcel: Parcel, card: RateCard, index: Int) -> Bool {
  ours = card.surcharges.get(index) else return false
  sets_off(parcel, card.side_step, ours) and every at, other in card.surcharges {
    if sets_off(parcel, card.side_step, other) {
      if at < index {
        other.minimum_grams < ours.minimum_grams
      } else {
        other.minimum_grams <= ours.minimum_grams
      }
    }
  }
}

// Whether the quote accounts for its last weight step. Either the parcel needs it and no surcharge
// is named, or it doesn't, and the named surcharge's minimum does.
spec fn explains_weight(parcel: Parcel, card: RateCard, price: Price) -> Bool {
  lighter = price.billed_grams - card.weight_step
  name = price.minimum_from else return not covers(lighter, parcel, card)
  covers(lighter, parcel, card) and any at, surcharge in card.surcharges {
    surcharge.name.bytes == name
      and surcharge.minimum_grams > lighter
      and has_greatest_minimum(parcel, card, at)
  }
}

proof fn minimums_are_billed(parcel: Parcel, card: RateCard, service: Service, price: Price) {
  require rules.price(card, service, rules.shipment_of(parcel)) == price
  claim every surcharge in card.surcharges {
    if sets_off(parcel, card.side_step, surcharge) { price.billed_grams >= surcharge.minimum_grams }
  }

  claim explains_weight(parcel, card, price)

  (shape, address) = (rules.shipment_of(parcel).shape.rounded(card.side_step), parcel.address())
  strictest = shape.strictest(card.surcharges, address, card.surcharges.size)
  (own, billed) = (shape.steps(card.weight_step, card.divisor), shape.billed_steps(card, address))
  minimum = rules.minimum_at(card.surcharges, strictest)
  lighter = (billed - 1) * card.weight_step
  prove every surcharge in card.surcharges {
    sets_off(parcel, card.side_step, surcharge) == shape.triggers(surcharge, address)
  } by {
    tape_agrees(parcel, card.side_step)
  }

  prove covers(lighter, parcel, card) == shape.is_covered_by(lighter, card.divisor) by {
    tape_shows_rounded_shape(parcel, card.side_step)
  }

  prove price.billed_grams == billed * card.weight_step
    and price.minimum_from == rules.name_at(card.surcharges, shape.raised_by(card, address))
  prove billed == max(own, minimum.ceil_div(card.weight_step))
  prove price.billed_grams >= minimum
  if billed != own {
    prove minimum > lighter and shape.is_covered_by(lighter, card.divisor)
  }
}

// The carrier won't raise the billed weight to a minimum that was missed, and the shipper can
// always say why it's no lower.
pub fn bills_every_minimum(
  cards: [RateCard],
  margin: Margin,
  batch: [Parcel],
  index: Size,
) -> Choice? {
  require index < batch.size
  claim if succeeds and result is some(choice) {
    card = cards[choice.card]
    explains_weight(batch[index], card, choice.offer.price())
      and every surcharge in card.surcharges {
        if sets_off(batch[index], card.side_step, surcharge) {
          choice.offer.billed_grams >= surcharge.minimum_grams
        }
      }
  }

  found = answer(cards, margin, batch, index)
  proof if found is some(choice) {
    card = cards[choice.card]
    minimums_are_billed(batch[index], card, card.services[choice.service], choice.offer.price())
  }

  found
}

// Whether a surcharge is named for the billed weight, and repacking would stop triggering it.
spec fn repacking_lifts_minimum(
  parcel: Parcel,
  card: RateCard,
  margin: Margin,
  price: Price,
) -> Bool {
  price.minimum_from is not none and any at, surcharge in card.surcharges {
    has_greatest_minimum(parcel, card, at)
      and not sets_off(repacked(parcel, margin), card.side_step, surcharge)
  }
}

proof fn minimum_marks_agree(
  parcel: Parcel,
  card: RateCard,
  service: Service,
  margin: Margin,
  price: Price,
) {
  require rules.price(card, service, rules.shipment_of(parcel)) == price
  claim rules.shipment_of(parcel).is_minimum_narrow(card, margin)
    == repacking_lifts_minimum(parcel, card, margin, price)

  (shape, address) = (rules.shipment_of(parcel).shape, parcel.address())
  (box, smaller) = (shape.rounded(card.side_step), shape.trimmed(margin).rounded(card.side_step))
  prove every surcharge in card.surcharges {
    sets_off(parcel, card.side_step, surcharge) == box.triggers(surcharge, address)
  } by {
    tape_agrees(parcel, card.side_step)
  }

  prove every surcharge in card.surcharges {
    sets_off(repacked(parcel, margin), card.side_step, surcharge)
      == smaller.triggers(surcharge, address)
  } by {
    prove rules.shipment_of(repacked(parcel, margin)).shape == shape.trimmed(margin)
    tape_agrees(repacked(parcel, margin), card.side_step)
  }

  if box.raised_by(card, address) is some(named) {
    prove box.strictest(card.surcharges, address, card.surcharges.size) == named
    prove has_greatest_minimum(parcel, card, named)

    // A tie goes to the first, so the law can't mean any other surcharge.
    prove every at in 0..card.surcharges.size {
      at == named or not has_greatest_minimum(parcel, card, at)
    }
  }
}

// The shipper is told of every near miss that's in the price, whether as a fee or as its weight.
// This returns the answer, and whether its quote says that anything is narrow.
pub fn hides_no_near_miss(
  cards: [RateCard],
  margin: Margin,
  batch: [Parcel],
  index: Size,
) -> (Choice, Bool)? {
  require index < batch.size
  claim if succeeds and result is some((choice, has_narrow)) {
    by_weight =
      repacking_lifts_minimum(batch[index], cards[choice.card], margin, choice.offer.price())
    choice.offer.is_minimum_narrow == by_weight
      and has_narrow == (choice.offer.surcharges.any(charge => charge.is_narrow) or by_weight)
  }

  chooser = Chooser(cards, margin)
  quotes = chooser.choose(batch)
  quote = try quotes.for_parcel(index)
  choice = as_plain(quote)
  spec card = cards[choice.card]
  proof minimum_marks_agree(
    batch[index],
    card,
    card.services[choice.service],
    margin,
    choice.offer.price(),
  )
  (choice, quote.has_narrow_surcharge())
}

// The answer, and its base price and surcharges with fuel included.
pub fn answer_with_fuel(
  cards: [RateCard],
  margin: Margin,
  batch: [Parcel],
  index: Size,
) -> (Choice, List<Int>)? {
  require index < batch.size
  claim if succeeds {
    is_right(result?.0, cards, margin, rules.shipment_of(batch[index]))
  }

  claim if succeeds and result is some((choice, items)) {
    items == rules.with_fuel(choice.offer.amounts(), cards[choice.card].fuel)
      and every amount in choice.offer.amounts() { amount >= 0 }
  }

  chooser = Chooser(cards, margin)
  quotes = chooser.choose(batch)
  quote = try quotes.for_parcel(index)
  choice = as_plain(quote)
  prove choice.offer.amounts() == quote.amounts()
  (choice, items_with_fuel(quote))
}

proof fn amounts_make_total(cards: [RateCard], margin: Margin, shipment: Shipment, choice: Choice) {
  require plain.is_offered(cards, margin, shipment, choice)

  spec subtotal = choice.offer.amounts().sum()
  claim choice.offer.total == subtotal + rules.fuel_on(subtotal, cards[choice.card].fuel)

  prove subtotal == choice.offer.base + choice.offer.surcharges.sum(charge => charge.cents)
}

// A bill with no line for fuel passes on just what the shipper pays, and no line is a cent out.
pub fn passes_on_the_cost(
  cards: [RateCard],
  margin: Margin,
  batch: [Parcel],
  index: Size,
) -> (Choice, List<Int>)? {
  require index < batch.size
  claim if succeeds and result is some((choice, items)) { items.sum() == choice.offer.total }
  claim if succeeds and result is some((choice, items)) {
    (amounts, fuel) = (choice.offer.amounts(), cards[choice.card].fuel)
    items.size == amounts.size and every i, amount in amounts {
      (10_000 * (items[i] - amount) - amount * fuel).abs() < 10_000
        and if amount == 0 or fuel == 0 { items[i] == amount } else { true }
    }
  }

  // Nor is any line moved from its nearest cent if it needn't be.
  claim if succeeds and result is some((choice, items)) {
    fuel = cards[choice.card].fuel
    nearest = choice.offer.amounts().map(amount => amount + rules.fuel_on(amount, fuel))
    if nearest.sum() == choice.offer.total { items == nearest }
  }

  found = answer_with_fuel(cards, margin, batch, index)
  proof if found is some((choice, items)) {
    (amounts, fuel) = (choice.offer.amounts(), cards[choice.card].fuel)
    amounts_make_total(cards, margin, rules.shipment_of(batch[index]), choice)
    rules.shares_make_total(amounts, fuel)
    nearest = amounts.map(amount => amount + rules.fuel_on(amount, fuel))
    if nearest.sum() == choice.offer.total { rules.nearest_is_kept(amounts, fuel, nearest) }
    prove every i, amount in amounts {
      (10_000 * (items[i] - amount) - amount * fuel).abs() < 10_000
    } by {
      rules.share_is_close(rules.exact_figures(amounts, fuel), i)
    }
  }

  found
}

// The items with fuel included are the plain version's too.
pub fn fuel_matches_plain(cards: [RateCard], margin: Margin, batch: [Parcel], index: Size) -> Bool {
  require index < batch.size
  claim if succeeds { result }

  (choice, items) = answer_with_fuel(cards, margin, batch, index) else return true
  proof amounts_make_total(cards, margin, rules.shipment_of(batch[index]), choice)
  items == plain.with_fuel(cards[choice.card], choice.offer)
}
