// What a right quote is, in exact numbers. Only claims use this file, and it's never compiled.

part proofs/rules, proofs/sharing

import ./cards {
  Address, Cents, Divisor, Grams, Limit, Margin, Parcel, RateCard, Service, Side, Surcharge,
  ZoneRate, max_cents, max_side,
}

// A parcel's weight, and its sides in order.
pub spec data Shape { longest: Int, middle: Int, shortest: Int, grams: Int }

pub spec fn shape_of(a: Int, b: Int, c: Int, grams: Int) -> Shape {
  claim result.longest >= result.middle >= result.shortest
  claim result.volume() == a * b * c

  (longest, shortest) = (max(a, max(b, c)), min(a, min(b, c)))
  Shape { longest, middle: a + b + c - longest - shortest, shortest, grams }
}

pub spec fn Shape.is_in_order(self) -> Bool { @longest >= @middle >= @shortest >= 0 }

// Whether a parcel could have this shape. An empty lane's is all zeros.
pub spec fn Shape.is_real(self) -> Bool { @is_in_order() and @shortest >= 1 and @grams >= 1 }

pub spec fn Shape.girth(self) -> Int { 2 * (@middle + @shortest) }

pub spec fn Shape.volume(self) -> Int { @longest * @middle * @shortest }

// The least multiple of the step that's at least this long.
pub spec fn round_up(side: Int, step: Side) -> Int {
  opaque

  claim side <= result < side + step

  side.ceil_div(step) * step
}

// The parcel as a card with this side step measures it. Rounding leaves the sides in order.
pub spec fn Shape.rounded(self, side_step: Side) -> Shape {
  Shape {
    longest: round_up(@longest, side_step),
    middle: round_up(@middle, side_step),
    shortest: round_up(@shortest, side_step),
    grams: @grams,
  }
}

// All that a quote may depend on. The order in which the sides were entered isn't part of it.
pub spec data Shipment { shape: Shape, zone: u8, deadline: u8, to_home: Bool = false }

pub spec fn Shipment.address(self) -> Address { Address { zone: @zone, is_home: @to_home } }

pub spec fn shipment_of(parcel: Parcel) -> Shipment {
  shape = shape_of(parcel.sides[0], parcel.sides[1], parcel.sides[2], parcel.grams)
  Shipment { shape, zone: parcel.zone, deadline: parcel.deadline, to_home: parcel.to_home }
}

// The parcel with its sides rounded up, or none if the card refuses it for one that's then too
// long.
pub spec fn Shipment.measured_by(self, card: RateCard) -> Shipment? {
  shape = @shape.rounded(card.side_step)
  if shape.longest <= max_side { Shipment { ..self, shape } } else { none }
}

// How far the parcel is over the limit. It's within the limit if this is 0 or less.
pub spec fn Shape.excess(self, limit: Limit) -> Int {
  opaque

  match limit {
    :longest_side(most) => @longest - most
    :middle_side(most) => @middle - most
    :shortest_side(most) => @shortest - most
    :girth(most) => @girth() - most
    :length_plus_girth(most) => @longest + @girth() - most
    :weight(most) => @grams - most
  }
}

pub spec fn Shape.is_within(self, limits: [Limit]) -> Bool {
  every limit in limits { @excess(limit) <= 0 }
}

pub spec fn Shape.triggers(self, surcharge: Surcharge, address: Address) -> Bool {
  not @is_within(surcharge.over) and (address.is_home or not surcharge.homes_only)
}

pub spec fn amount_in(surcharge: Surcharge, zone: u8) -> Cents {
  opaque

  claim if surcharge.zone_amounts.is_empty() { result == surcharge.cents }

  surcharge.zone_amounts.first_where(amount => amount.zone == zone)?.cents else surcharge.cents
}

// Whether the rival is in the same group, and is dearer in this zone, or as dear and listed first.
pub spec fn outranks(surcharges: [Surcharge], rival: Int, index: Int, zone: u8) -> Bool {
  require 0 <= rival < surcharges.size, 0 <= index < surcharges.size

  (theirs, ours) = (amount_in(surcharges[rival], zone), amount_in(surcharges[index], zone))
  surcharges[index].group is not none
    and surcharges[rival].group == surcharges[index].group
    and (theirs > ours or (theirs == ours and rival < index))
}

// Whether the parcel pays the surcharge at this position in its card's list.
pub spec fn Shape.pays(self, surcharges: [Surcharge], index: Int, address: Address) -> Bool {
  opaque

  require 0 <= index < surcharges.size
  claim if result { @triggers(surcharges[index], address) }

  @triggers(surcharges[index], address) and every rival, surcharge in surcharges {
    not (@triggers(surcharge, address) and outranks(surcharges, rival, index, address.zone))
  }
}

// The parcel with the margin taken off each side and off its weight, as far as a real one can go.
pub spec fn Shape.trimmed(self, margin: Margin) -> Shape {
  Shape {
    longest: max(@longest - margin.millimeters, 1),
    middle: max(@middle - margin.millimeters, 1),
    shortest: max(@shortest - margin.millimeters, 1),
    grams: max(@grams - margin.grams, 1),
  }
}

// This is for the shape as it was entered, since the margin comes off before the card rounds it.
pub spec fn Shape.narrowly_pays(
  self,
  surcharges: [Surcharge],
  index: Int,
  address: Address,
  side_step: Side,
  margin: Margin,
) -> Bool {
  require 0 <= index < surcharges.size

  @rounded(side_step).pays(surcharges, index, address)
    and not @trimmed(margin).rounded(side_step).pays(surcharges, index, address)
}

// The cents that the parcel pays for the first `count` of a card's surcharges.
pub spec fn Shape.first_cents(self, surcharges: [Surcharge], address: Address, count: Int) -> Int {
  require 0 <= count <= surcharges.size
  claim 0 <= result <= count * max_cents

  if count == 0 { return 0 }
  earlier = @first_cents(surcharges, address, count - 1)
  amount = amount_in(surcharges[count - 1], address.zone)
  if @pays(surcharges, count - 1, address) { earlier + amount } else { earlier }
}

pub spec fn Shape.extra_cents(self, surcharges: [Surcharge], address: Address) -> Int {
  @first_cents(surcharges, address, surcharges.size)
}

// Whether this billed weight covers both the real weight and the size-based one.
pub spec fn Shape.is_covered_by(self, grams: Int, divisor: Divisor?) -> Bool {
  grams >= @grams and if divisor is some(bulk) { grams * bulk >= @volume() } else { true }
}

// The fewest weight steps that cover the parcel.
pub spec fn Shape.steps(self, weight_step: Grams, divisor: Divisor?) -> Int {
  opaque

  claim result >= 1 and @is_covered_by(result * weight_step, divisor)
  claim result == 1 or not @is_covered_by((result - 1) * weight_step, divisor)

  size_grams = if divisor is some(bulk) { @volume().ceil_div(bulk) } else { 0 }
  max(max(@grams, size_grams).ceil_div(weight_step), 1)
}

// Of the first `count` surcharges, the position of the triggered one with the greatest minimum
// weight, and the first of equals. It's none if no triggered one has a minimum.
pub spec fn Shape.strictest(self, surcharges: [Surcharge], address: Address, count: Int) -> Int? {
  require 0 <= count <= surcharges.size
  claim if result is some(at) {
    0 <= at < count and @triggers(surcharges[at], address) and surcharges[at].minimum_grams > 0
  }

  claim every i in 0..count {
    if @triggers(surcharges[i], address) {
      greatest = minimum_at(surcharges, result)
      if i < (result else 0) {
        surcharges[i].minimum_grams < greatest
      } else {
        surcharges[i].minimum_grams <= greatest
      }
    }
  }

  if count == 0 { return none }
  (earlier, last) = (@strictest(surcharges, address, count - 1), surcharges[count - 1])
  is_stricter = @triggers(last, address) and last.minimum_grams > minimum_at(surcharges, earlier)
  if is_stricter { count - 1 } else { earlier }
}

pub spec fn minimum_at(surcharges: [Surcharge], position: Int?) -> Int {
  at = position else return 0
  surcharges.get(at)?.minimum_grams else 0
}

// The number of weight steps that the parcel is billed at.
pub spec fn Shape.billed_steps(self, card: RateCard, address: Address) -> Int {
  opaque

  claim result >= @steps(card.weight_step, card.divisor)
  claim @is_covered_by(result * card.weight_step, card.divisor)

  minimum = minimum_at(card.surcharges, @strictest(card.surcharges, address, card.surcharges.size))
  max(@steps(card.weight_step, card.divisor), minimum.ceil_div(card.weight_step))
}

// The position of the surcharge whose minimum made the billed weight greater, if one did.
pub spec fn Shape.raised_by(self, card: RateCard, address: Address) -> Int? {
  opaque

  claim if result is some(at) {
    0 <= at < card.surcharges.size and @triggers(card.surcharges[at], address)
  }

  if @billed_steps(card, address) == @steps(card.weight_step, card.divisor) { return none }
  @strictest(card.surcharges, address, card.surcharges.size)
}

// To the nearest cent, and a half rounds up.
pub spec fn fuel_on(subtotal: Int, basis_points: Int) -> Int {
  (subtotal * basis_points + 5_000) / 10_000
}

// What the parcel costs on this card, at this base price.
pub spec fn Shape.total(self, card: RateCard, address: Address, base: Int) -> Int {
  subtotal = base + @extra_cents(card.surcharges, address)
  subtotal + fuel_on(subtotal, card.fuel)
}

// A base price, and the days that the service takes.
pub spec data Fare { cents: Cents, days: u8 }

pub spec fn rate_for(service: Service, zone: u8) -> ZoneRate? {
  service.rates.first_where(rate => rate.zone == zone)
}

// What the service lists for this zone and number of weight steps.
pub spec fn listed_fare(service: Service, zone: u8, steps: Int) -> Fare? {
  rate = try rate_for(service, zone)
  Fare { cents: try rate.prices.get(steps - 1), days: rate.days }
}

// The service's fare for a parcel that its card has measured, or none if it would refuse the parcel
// or deliver it late.
pub spec fn fare(card: RateCard, service: Service, shipment: Shipment) -> Fare? {
  steps = shipment.shape.billed_steps(card, shipment.address())
  found = try listed_fare(service, shipment.zone, steps)
  is_allowed = found.days <= shipment.deadline and shipment.shape.is_within(service.limits)
  if is_allowed { found } else { none }
}

// A service's price for a parcel, with the surcharges added up.
pub spec data Price {
  days: Int,
  billed_grams: Int,
  minimum_from: [u8]? = none,  // The name of the surcharge that raised the billed weight.
  base: Int,
  fuel: Int,
  total: Int,
}

pub spec fn name_at(surcharges: [Surcharge], position: Int?) -> [u8]? {
  (try surcharges.get(try position)).name
}

pub spec fn price(card: RateCard, service: Service, shipment: Shipment) -> Price? {
  opaque

  measured = try shipment.measured_by(card)
  found = try fare(card, service, measured)
  (shape, address) = (measured.shape, shipment.address())
  Price {
    days: found.days,
    billed_grams: shape.billed_steps(card, address) * card.weight_step,
    minimum_from: name_at(card.surcharges, shape.raised_by(card, address)),
    base: found.cents,
    fuel: fuel_on(found.cents + shape.extra_cents(card.surcharges, address), card.fuel),
    total: shape.total(card, address, found.cents),
  }
}

// The price of the service at this position, or none if there's no such service.
pub spec fn price_at(cards: [RateCard], card: Int, service: Int, shipment: Shipment) -> Price? {
  if not (0 <= card < cards.size and 0 <= service < cards[card].services.size) { return none }
  price(cards[card], cards[card].services[service], shipment)
}

// Whether this service can deliver the parcel in time, none that can is cheaper, and none that's
// listed before it is as cheap.
pub spec fn is_best(cards: [RateCard], card: Int, service: Int, shipment: Shipment) -> Bool {
  chosen = price_at(cards, card, service, shipment) else return false
  every c in 0..cards.size {
    every s in 0..cards[c].services.size {
      if price_at(cards, c, s, shipment) is some(other) {
        is_earlier = c < card or (c == card and s < service)
        if is_earlier { chosen.total < other.total } else { chosen.total <= other.total }
      }
    }
  }
}

pub spec fn nobody_delivers(cards: [RateCard], shipment: Shipment) -> Bool {
  every c in 0..cards.size {
    every s in 0..cards[c].services.size { price_at(cards, c, s, shipment) is none }
  }
}

// One of the surcharges in a price.
pub spec data Line { name: [u8], cents: Int, is_narrow: Bool }

// Those of the first `count` surcharges that the parcel pays once its sides are rounded up.
pub spec fn Shipment.first_lines(self, card: RateCard, margin: Margin, count: Int) -> [Line] {
  require 0 <= count <= card.surcharges.size
  claim result.sum(line => line.cents)
    == @shape.rounded(card.side_step).first_cents(card.surcharges, @address(), count)
  claim result.is_empty() == every i in 0..count {
    not @shape.rounded(card.side_step).pays(card.surcharges, i, @address())
  }

  if count == 0 { return [] }
  (earlier, index) = (@first_lines(card, margin, count - 1), count - 1)
  line = Line {
    name: card.surcharges[index].name,
    cents: amount_in(card.surcharges[index], @zone),
    is_narrow: @shape.narrowly_pays(card.surcharges, index, @address(), card.side_step, margin),
  }

  is_paid = @shape.rounded(card.side_step).pays(card.surcharges, index, @address())
  if is_paid { earlier + [line] } else { earlier }
}

// The surcharges that the parcel pays, in the card's order.
pub spec fn Shipment.lines(self, card: RateCard, margin: Margin) -> [Line] {
  @first_lines(card, margin, card.surcharges.size)
}

// Whether a surcharge's minimum raised the billed weight, and the parcel wouldn't trigger that one
// with the margin taken off. It needn't be one that the parcel pays.
pub spec fn Shipment.is_minimum_narrow(self, card: RateCard, margin: Margin) -> Bool {
  at = @shape.rounded(card.side_step).raised_by(card, @address()) else return false
  not @shape.trimmed(margin).rounded(card.side_step).triggers(card.surcharges[at], @address())
}

// An amount with its fuel included, in ten-thousandths of a cent.
pub spec fn exact_figure(amount: Int, basis_points: Int) -> Int { amount * (10_000 + basis_points) }

pub spec fn whole_cents(figure: Int) -> Int { figure.floor_div(10_000) }

pub spec fn fraction(figure: Int) -> Int { figure.floor_mod(10_000) }

// How many of the first `count` figures have a greater fraction of a cent than this one, or an
// equal one and are listed before it.
pub spec fn ahead_of(figures: [Int], index: Int, count: Int) -> Int {
  require 0 <= index < figures.size, 0 <= count <= figures.size
  claim 0 <= result <= count

  if count == 0 { return 0 }
  (theirs, ours) = (fraction(figures[count - 1]), fraction(figures[index]))
  is_ahead = theirs > ours or (theirs == ours and count - 1 < index)
  ahead_of(figures, index, count - 1) + Int(is_ahead)
}

// How far the figures' whole cents fall short of their sum, once that's rounded as a total is.
pub spec fn spare_cents(figures: [Int]) -> Int {
  whole_cents(figures.sum() + 5_000) - figures.sum(figure => whole_cents(figure))
}

// Each figure is rounded down, and a spare cent goes to each of those that are furthest ahead.
pub spec fn share(figures: [Int], index: Int) -> Int {
  require 0 <= index < figures.size

  whole_cents(figures[index]) + Int(ahead_of(figures, index, figures.size) < spare_cents(figures))
}

pub spec fn exact_figures(amounts: [Int], basis_points: Int) -> [Int] {
  amounts.map(amount => exact_figure(amount, basis_points))
}

// A price's items with their fuel included, given its base price and then its surcharges.
pub spec fn with_fuel(amounts: [Int], basis_points: Int) -> [Int] {
  range_list(0, amounts.size).map(index => share(exact_figures(amounts, basis_points), index))
}

// A card's services share its surcharges and fuel, so their base prices decide which is cheapest.
pub proof fn lower_base_wins(
  card: RateCard,
  shape: Shape,
  address: Address,
  base: u32,
  other: u32,
) {
  claim if base < other {
    shape.total(card, address, base) < shape.total(card, address, other)
  }
}
