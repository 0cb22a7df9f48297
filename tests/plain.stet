// The plain version: one parcel and one service at a time, in whole numbers. Its code shares only
// the input types with the package, and has to stay that way to be a check on it.

import ../cards { Address, Grams, Limit, Margin, Parcel, RateCard, Service, Side, Surcharge }
import ../rules { Line, Price, Shape, Shipment }

pub data Charge { name: Text, cents: Int, is_narrow: Bool }

pub data Offer {
  days: Int,
  billed_grams: Int,
  minimum_from: Text? = none,
  is_minimum_narrow: Bool = false,
  base: Int,
  surcharges: List<Charge>,
  fuel: Int,
  total: Int,
}

pub spec fn Offer.price(self) -> Price {
  Price {
    days: @days,
    billed_grams: @billed_grams,
    minimum_from: @minimum_from.map(name => name.bytes),
    base: @base,
    fuel: @fuel,
    total: @total,
  }
}

pub spec fn Offer.amounts(self) -> [Int] { [@base] + @surcharges.map(charge => charge.cents) }

pub spec fn lines_of(charges: [Charge]) -> [Line] {
  charges.map(charge => Line {
    name: charge.name,
    cents: charge.cents,
    is_narrow: charge.is_narrow,
  })
}

pub data Choice { card: Size, service: Size, offer: Offer }

// Rounding up adds less than a step, which is no longer than the longest side.
type Length = Int where 1 <= it <= 2 * 65_535

// A parcel with its sides in order.
pub data Measured {
  longest: Length,
  middle: Length,
  shortest: Length,
  grams: Grams,
  zone: u8,
  deadline: u8,
  to_home: Bool,
}

spec fn Measured.shape(self) -> Shape {
  Shape { longest: @longest, middle: @middle, shortest: @shortest, grams: @grams }
}

spec fn Measured.shipment(self) -> Shipment {
  Shipment { shape: @shape(), zone: @zone, deadline: @deadline, to_home: @to_home }
}

spec fn Measured.address(self) -> Address { @shipment().address() }

pub fn measure(parcel: Parcel) -> Measured {
  claim result.longest >= result.middle >= result.shortest
  claim result.shipment() == rules.shipment_of(parcel)

  (a, b, c) = (Int(parcel.sides[0]), Int(parcel.sides[1]), Int(parcel.sides[2]))
  longest = max(a, max(b, c))
  shortest = min(a, min(b, c))
  Measured {
    longest,
    middle: a + b + c - longest - shortest,
    shortest,
    grams: parcel.grams,
    zone: parcel.zone,
    deadline: parcel.deadline,
    to_home: parcel.to_home,
  }
}

// How far the parcel is over the limit. It's within the limit if this is 0 or less.
pub fn excess(parcel: Measured, limit: Limit) -> Int {
  claim result == parcel.shape().excess(limit)

  girth = 2 * parcel.middle + 2 * parcel.shortest
  match limit {
    :longest_side(most) => parcel.longest - most
    :middle_side(most) => parcel.middle - most
    :shortest_side(most) => parcel.shortest - most
    :girth(most) => girth - most
    :length_plus_girth(most) => parcel.longest + girth - most
    :weight(most) => parcel.grams - most
  }
}

// The parcel as a card with this side step measures it.
pub fn rounded(parcel: Measured, side_step: Side) -> Measured {
  claim result.shape() == parcel.shape().rounded(side_step) and result.address() == parcel.address()

  Measured {
    ..parcel,
    longest: parcel.longest.round_up(side_step),
    middle: parcel.middle.round_up(side_step),
    shortest: parcel.shortest.round_up(side_step),
  }
}

// Taking the same amount off each side leaves them in order.
fn trimmed(parcel: Measured, margin: Margin) -> Measured {
  claim result.shape() == parcel.shape().trimmed(margin) and result.address() == parcel.address()

  Measured {
    ..parcel,
    longest: max(parcel.longest - margin.millimeters, 1),
    middle: max(parcel.middle - margin.millimeters, 1),
    shortest: max(parcel.shortest - margin.millimeters, 1),
    grams: Grams(max(Int(parcel.grams) - margin.grams, 1)),
  }
}

fn triggers(box: Measured, surcharge: Surcharge) -> Bool {
  claim result == box.shape().triggers(surcharge, box.address())

  if surcharge.homes_only and not box.to_home { return false }
  surcharge.over.any(limit => excess(box, limit) > 0)
}

fn amount(surcharge: Surcharge, zone: u8) -> Int {
  claim result == rules.amount_in(surcharge, zone)

  listed = surcharge.zone_amounts.first_where(each => each.zone == zone) else return surcharge.cents
  listed.cents
}

fn pays(box: Measured, surcharges: [Surcharge], index: Size) -> Bool {
  require index < surcharges.size
  claim result == box.shape().pays(surcharges, index, box.address())

  ours = surcharges[index]
  if not triggers(box, ours) { return false }
  if ours.group is none { return true }
  for at, other in surcharges {
    if other.group != ours.group or not triggers(box, other) { continue }
    if amount(other, box.zone) > amount(ours, box.zone) { return false }
    if amount(other, box.zone) == amount(ours, box.zone) and at < index { return false }
  }

  true
}

fn charges(card: RateCard, margin: Margin, parcel: Measured) -> List<Charge> {
  claim lines_of(result) == parcel.shipment().lines(card, margin)

  box = rounded(parcel, card.side_step)
  repacked = rounded(trimmed(parcel, margin), card.side_step)
  var paid = List<Charge>()
  for index, surcharge in card.surcharges {
    invariant lines_of(paid) == parcel.shipment().first_lines(card, margin, index)

    if not pays(box, card.surcharges, index) { continue }
    is_narrow = not pays(repacked, card.surcharges, index)
    paid.push(Charge { name: surcharge.name, cents: amount(surcharge, parcel.zone), is_narrow })
  }

  paid
}

spec fn covers(card: RateCard, steps: Int, parcel: Measured) -> Bool {
  grams = steps * card.weight_step
  volume = parcel.longest * parcel.middle * parcel.shortest
  grams >= parcel.grams
    and if card.divisor is some(divisor) { grams * divisor >= volume } else { true }
}

fn covering_steps(card: RateCard, parcel: Measured) -> Int {
  // The steps cover the parcel's weight and its bulk, and nobody pays for a step too many.
  claim covers(card, result, parcel) and not covers(card, result - 1, parcel)
  claim result == parcel.shape().steps(card.weight_step, card.divisor)

  volume = parcel.longest * parcel.middle * parcel.shortest
  size_grams = if card.divisor is some(divisor) { volume.ceil_div(divisor) } else { 0 }
  max(parcel.grams, size_grams).ceil_div(card.weight_step)
}

// The position of the triggered surcharge with the greatest minimum, and the first of equals.
fn strictest(card: RateCard, box: Measured) -> Size? {
  claim result == box.shape().strictest(card.surcharges, box.address(), card.surcharges.size)

  var found: Size? = none, greatest = 0
  for index, surcharge in card.surcharges {
    invariant found == box.shape().strictest(card.surcharges, box.address(), index)
    invariant greatest == rules.minimum_at(card.surcharges, found)

    if triggers(box, surcharge) and surcharge.minimum_grams > greatest {
      (found, greatest) = (index, surcharge.minimum_grams)
    }
  }

  found
}

// The number of steps that are billed, and the name of the surcharge that raised it, if one did.
fn billed_steps(card: RateCard, box: Measured) -> (Int, Text?) {
  claim result.0 == box.shape().billed_steps(card, box.address())
  claim result.1.map(name => name.bytes)
    == rules.name_at(card.surcharges, box.shape().raised_by(card, box.address()))

  steps = covering_steps(card, box)
  index = strictest(card, box) else return (steps, none)
  least = Int(card.surcharges[index].minimum_grams).ceil_div(card.weight_step)
  if least > steps { (least, card.surcharges[index].name) } else { (steps, none) }
}

// Whether the parcel has a strictest surcharge, and wouldn't trigger it with the margin taken off.
fn escapes_strictest(card: RateCard, margin: Margin, parcel: Measured) -> Bool {
  index = strictest(card, rounded(parcel, card.side_step)) else return false
  not triggers(rounded(trimmed(parcel, margin), card.side_step), card.surcharges[index])
}

// What the service would charge, or none if it would refuse the parcel or deliver it late.
pub fn offer(card: RateCard, service: Service, margin: Margin, parcel: Measured) -> Offer? {
  // A service never offers to take a parcel that it would refuse or deliver late.
  claim if result is some(found) {
    found.days <= parcel.deadline
      and service.rates.any(rate => rate.zone == parcel.zone and rate.days == found.days)
      and service.limits.all(limit => excess(rounded(parcel, card.side_step), limit) <= 0)
  }

  // Otherwise it does make an offer, at the price in the rules.
  claim (result is none) == (rules.price(card, service, parcel.shipment()) is none)
  claim if result is some(found) {
    rules.price(card, service, parcel.shipment()) == found.price()
      and lines_of(found.surcharges) == parcel.shipment().lines(card, margin)
      and found.is_minimum_narrow == parcel.shipment().is_minimum_narrow(card, margin)
  }

  box = rounded(parcel, card.side_step)
  if box.longest > 65_535 { return none }
  if service.limits.any(limit => excess(box, limit) > 0) { return none }
  rate = try service.rates.first_where(rate => rate.zone == parcel.zone)
  if rate.days > parcel.deadline { return none }

  (steps, minimum_from) = billed_steps(card, box)
  base = Int(try rate.prices.get(steps - 1))
  surcharges = charges(card, margin, parcel)
  subtotal = base + surcharges.sum(charge => charge.cents)
  fuel = (subtotal * card.fuel + 5_000) / 10_000
  billed_grams = steps * card.weight_step
  Offer {
    days: rate.days,
    billed_grams,
    minimum_from,
    is_minimum_narrow: minimum_from is not none and escapes_strictest(card, margin, parcel),
    base,
    surcharges,
    fuel,
    total: subtotal + fuel,
  }
}

// The offer's base price and then its surcharges, with fuel included. They start rounded down, and
// until they reach the total, a cent goes to the first that's furthest below its exact figure.
pub fn with_fuel(card: RateCard, found: Offer) -> List<Int> {
  spec subtotal = found.amounts().sum()
  spec is_priced = found.total == subtotal + rules.fuel_on(subtotal, card.fuel)
    and every cents in found.amounts() { cents >= 0 }
  claim if is_priced { result == rules.with_fuel(found.amounts(), card.fuel) }

  amounts = [found.base] + found.surcharges.map(charge => charge.cents)
  exact = amounts.map(cents => cents * (10_000 + Int(card.fuel)))
  var items = exact.map(figure => figure / 10_000)
  proof if is_priced {
    rules.figures_make_total(amounts, card.fuel)
    prove exact == rules.exact_figures(found.amounts(), card.fuel)
    prove items == exact.map(figure => rules.whole_cents(figure))
    prove found.total - items.sum() == rules.spare_cents(exact)
  }

  for given in 0..found.total - items.sum() {
    invariant items.size == exact.size
    invariant if is_priced {
      every i, figure in exact {
        items[i] == rules.whole_cents(figure) + Int(rules.ahead_of(exact, i, exact.size) < given)
      }
    }

    var furthest = 0
    for at in 1..items.size {
      invariant 0 <= furthest < at and every i in 0..at {
        exact[i] - 10_000 * items[i] + Int(i < furthest)
          <= exact[furthest] - 10_000 * items[furthest]
      }

      if exact[at] - 10_000 * items[at] > exact[furthest] - 10_000 * items[furthest] {
        furthest = at
      }
    }

    proof if is_priced { rules.one_is_next(exact, given) }
    items[furthest] += 1
  }

  items
}

pub fn choose(cards: [RateCard], margin: Margin, parcel: Parcel) -> Choice? {
  spec shipment = rules.shipment_of(parcel)

  claim (result is none) == rules.nobody_delivers(cards, shipment)
  claim if result is some(choice) {
    rules.is_best(cards, choice.card, choice.service, shipment)
      and is_offered(cards, margin, shipment, choice)
  }

  cheapest(cards, margin, measure(parcel))
}

fn cheapest(cards: [RateCard], margin: Margin, parcel: Measured) -> Choice? {
  // The choice is a listed service's own offer.
  claim if result is some(choice) { is_offered(cards, margin, parcel.shipment(), choice) }

  // If any service can deliver, there's a choice, which is cheaper or as cheap and no later.
  claim every card in 0..cards.size {
    every service in 0..cards[card].services.size {
      beats(result, card, service, rules.price_at(cards, card, service, parcel.shipment()))
    }
  }

  var best: Choice? = none
  for card in 0..cards.size {
    invariant every c in 0..card {
      every s in 0..cards[c].services.size {
        beats(best, c, s, rules.price_at(cards, c, s, parcel.shipment()))
      }
    }

    for service in 0..cards[card].services.size {
      invariant if best is some(choice) {
        choice.card < card or (choice.card == card and choice.service < service)
      }

      found = offer(cards[card], cards[card].services[service], margin, parcel) else continue
      if best is some(choice) and choice.offer.total <= found.total { continue }
      best = Choice { card, service, offer: found }
    }
  }

  best
}

pub spec fn is_offered(
  cards: [RateCard],
  margin: Margin,
  shipment: Shipment,
  choice: Choice,
) -> Bool {
  rules.price_at(cards, choice.card, choice.service, shipment) == choice.offer.price()
    and lines_of(choice.offer.surcharges) == shipment.lines(cards[choice.card], margin)
    and choice.offer.is_minimum_narrow == shipment.is_minimum_narrow(cards[choice.card], margin)
}

spec fn beats(best: Choice?, card: Int, service: Int, other: Price?) -> Bool {
  total = other?.total else return true
  choice = best else return false
  is_no_later = choice.card < card or (choice.card == card and choice.service <= service)
  choice.offer.total < total or (choice.offer.total == total and is_no_later)
}
