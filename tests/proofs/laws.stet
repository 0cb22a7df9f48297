// Why the rules keep the laws. Most of these show that the tape and rules.stet agree.

part of laws

// The rules leave no choice, so any two answers that keep them are the same.
proof fn only_one_is_right(
  a: Choice?,
  b: Choice?,
  cards: [RateCard],
  margin: Margin,
  shipment: Shipment,
) {
  require is_right(a, cards, margin, shipment), is_right(b, cards, margin, shipment)
  claim a == b
}

proof fn tape_shows_rounded_shape(parcel: Parcel, step: Side) {
  spec sides = taped(parcel, step)
  claim rules.shipment_of(parcel).shape.rounded(step)
    == rules.shape_of(sides.0, sides.1, sides.2, parcel.grams)

  (a, b, c) = sides
  (x, y, z) = (parcel.sides[0], parcel.sides[1], parcel.sides[2])
  prove a == rules.round_up(x, step)
    and b == rules.round_up(y, step)
    and c == rules.round_up(z, step)
  rulers.rounding_keeps_order(x, y, step)
  rulers.rounding_keeps_order(x, z, step)
  rulers.rounding_keeps_order(y, z, step)
}

proof fn tape_agrees(parcel: Parcel, step: Side) {
  spec shape = rules.shipment_of(parcel).shape.rounded(step)
  claim every limit: Limit { passes(parcel, step, limit) == (shape.excess(limit) <= 0) }

  tape_shows_rounded_shape(parcel, step)
}

proof fn items_add_up(cards: [RateCard], margin: Margin, shipment: Shipment, choice: Choice) {
  require plain.is_offered(cards, margin, shipment, choice)

  spec subtotal = choice.offer.base + choice.offer.surcharges.sum(charge => charge.cents)
  claim choice.offer.total == subtotal + choice.offer.fuel
  claim (choice.offer.fuel * 10_000 - subtotal * cards[choice.card].fuel).abs() <= 5_000
}

proof fn bulk_is_billed(cards: [RateCard], margin: Margin, parcel: Parcel, choice: Choice) {
  require plain.is_offered(cards, margin, rules.shipment_of(parcel), choice)

  spec card = cards[choice.card]
  spec sides = taped(parcel, card.side_step)
  claim if card.divisor is some(bulk) {
    choice.offer.billed_grams * bulk >= sides.0 * sides.1 * sides.2
  }

  shape = rules.shipment_of(parcel).shape.rounded(card.side_step)
  tape_shows_rounded_shape(parcel, card.side_step)
  prove choice.offer.billed_grams == shape.billed_steps(card, parcel.address()) * card.weight_step
}

proof fn invoice_agrees(parcel: Parcel, card: RateCard, index: Int) {
  require 0 <= index < card.surcharges.size

  spec shape = rules.shipment_of(parcel).shape.rounded(card.side_step)
  claim is_invoiced(parcel, card, index) == shape.pays(card.surcharges, index, parcel.address())
  claim cost(parcel, card.surcharges[index]) == rules.amount_in(card.surcharges[index], parcel.zone)

  tape_agrees(parcel, card.side_step)
}

proof fn lines_are_taped(parcel: Parcel, card: RateCard, margin: Margin, count: Int) {
  require 0 <= count <= card.surcharges.size
  claim rules.shipment_of(parcel).first_lines(card, margin, count)
    == taped_lines(parcel, card, margin, count)

  if count == 0 { return }
  lines_are_taped(parcel, card, margin, count - 1)
  invoice_agrees(parcel, card, count - 1)
  invoice_agrees(repacked(parcel, margin), card, count - 1)
}

proof fn listed_are_invoiced(parcel: Parcel, card: RateCard, margin: Margin, choice: Choice) {
  require plain.lines_of(choice.offer.surcharges)
    == taped_lines(parcel, card, margin, card.surcharges.size)
  claim every charge in choice.offer.surcharges {
    any at, surcharge in card.surcharges {
      surcharge.name == charge.name and is_invoiced(parcel, card, at)
    }
  }
}

proof fn minimums_are_billed(parcel: Parcel, card: RateCard, service: Service, price: Price) {
  require rules.price(card, service, rules.shipment_of(parcel)) == price
  claim every surcharge in card.surcharges {
    if sets_off(parcel, card.side_step, surcharge) { price.billed_grams >= surcharge.minimum_grams }
  }

  claim explains_weight(parcel, card, price)

  (shape, address) = (rules.shipment_of(parcel).shape.rounded(card.side_step), parcel.address())
  strictest = shape.strictest(card.surcharges, address, card.surcharges.size)
  (own, billed) = (shape.steps(card.weight_step, card.divisor), shape.billed_steps(card, address))
  minimum = rules.minimum_at(card.surcharges, strictest)
  lighter = (billed - 1) * card.weight_step
  prove every surcharge in card.surcharges {
    sets_off(parcel, card.side_step, surcharge) == shape.triggers(surcharge, address)
  } by {
    tape_agrees(parcel, card.side_step)
  }

  prove covers(lighter, parcel, card) == shape.is_covered_by(lighter, card.divisor) by {
    tape_shows_rounded_shape(parcel, card.side_step)
  }

  prove price.billed_grams == billed * card.weight_step
    and price.minimum_from == rules.name_at(card.surcharges, shape.raised_by(card, address))
  prove billed == max(own, minimum.ceil_div(card.weight_step))
  prove price.billed_grams >= minimum
  if billed != own {
    prove minimum > lighter and shape.is_covered_by(lighter, card.divisor)
  }
}

proof fn minimum_marks_agree(
  parcel: Parcel,
  card: RateCard,
  service: Service,
  margin: Margin,
  price: Price,
) {
  require rules.price(card, service, rules.shipment_of(parcel)) == price
  claim rules.shipment_of(parcel).is_minimum_narrow(card, margin)
    == repacking_lifts_minimum(parcel, card, margin, price)

  (shape, address) = (rules.shipment_of(parcel).shape, parcel.address())
  (box, smaller) = (shape.rounded(card.side_step), shape.trimmed(margin).rounded(card.side_step))
  prove every surcharge in card.surcharges {
    sets_off(parcel, card.side_step, surcharge) == box.triggers(surcharge, address)
  } by {
    tape_agrees(parcel, card.side_step)
  }

  prove every surcharge in card.surcharges {
    sets_off(repacked(parcel, margin), card.side_step, surcharge)
      == smaller.triggers(surcharge, address)
  } by {
    prove rules.shipment_of(repacked(parcel, margin)).shape == shape.trimmed(margin)
    tape_agrees(repacked(parcel, margin), card.side_step)
  }

  if box.raised_by(card, address) is some(named) {
    prove box.strictest(card.surcharges, address, card.surcharges.size) == named
    prove has_greatest_minimum(parcel, card, named)

    // A tie goes to the first, so the law can't mean any other surcharge.
    prove every at in 0..card.surcharges.size {
      at == named or not has_greatest_minimum(parcel, card, at)
    }
  }
}

proof fn amounts_make_total(cards: [RateCard], margin: Margin, shipment: Shipment, choice: Choice) {
  require plain.is_offered(cards, margin, shipment, choice)

  spec subtotal = choice.offer.amounts().sum()
  claim choice.offer.total == subtotal + rules.fuel_on(subtotal, cards[choice.card].fuel)

  prove subtotal == choice.offer.base + choice.offer.surcharges.sum(charge => charge.cents)
}

proof fn shares_are_fair(amounts: [Int], fuel: BasisPoints) {
  require every amount in amounts { amount >= 0 }

  spec items = rules.with_fuel(amounts, fuel)
  spec total = amounts.sum() + rules.fuel_on(amounts.sum(), fuel)
  spec nearest = amounts.map(amount => amount + rules.fuel_on(amount, fuel))
  claim items.sum() == total
  claim if nearest.sum() == total { items == nearest }
  claim every i, amount in amounts {
    (10_000 * (items[i] - amount) - amount * fuel).abs() < 10_000
  } by {
    rules.share_is_close(rules.exact_figures(amounts, fuel), i)
  }

  rules.shares_make_total(amounts, fuel)
  if nearest.sum() == total { rules.nearest_is_kept(amounts, fuel, nearest) }
}
