// Makes up cards and parcels, and compares the package's answers with the plain version's.

import random { Rng }
import ../parcels {
  BasisPoints, Cents, Chooser, Divisor, Grams, Limit, Margin, Parcel, Quote, RateCard, Service,
  Side, Surcharge, ZoneAmount, ZoneRate,
}
import ../rules
import ./plain

pub data Trial { cards: List<RateCard>, margin: Margin, batch: List<Parcel> }

// The position of the first parcel whose quote isn't the plain version's in every detail, either in
// the batch or by itself.
pub fn Trial.first_difference(self) -> Int? { @first_difference_with(Chooser(@cards, @margin)) }

pub fn Trial.first_difference_with(self, chooser: Chooser) -> Int? {
  quotes = chooser.choose(@batch)
  for index, parcel in @batch {
    expected = plain.choose(@cards, @margin, parcel)
    alone = chooser.choose([parcel])
    if quotes.for_parcel(index).map(quote => as_plain(quote)) != expected { return index }
    if alone.for_parcel(0).map(quote => as_plain(quote)) != expected { return index }

    items = expected.map(choice => plain.with_fuel(@cards[choice.card], choice.offer))
    if quotes.for_parcel(index).map(quote => items_with_fuel(quote)) != items { return index }
    if alone.for_parcel(0).map(quote => items_with_fuel(quote)) != items { return index }
  }

  none
}

pub fn items_with_fuel(quote: Quote) -> List<Int> {
  claim result == rules.with_fuel(quote.amounts(), quote.fuel_rate())

  items = quote.with_fuel()
  [items.base] + items.surcharges.map(charge => charge.cents)
}

pub fn as_plain(quote: Quote) -> plain.Choice {
  claim result.card == quote.card_index and result.service == quote.service_index
  claim result.offer.price() == quote.price()
    and plain.lines_of(result.offer.surcharges) == quote.lines()
    and result.offer.is_minimum_narrow == quote.is_minimum_narrow()

  surcharges = quote.surcharges().map(charge => {
    plain.Charge { name: charge.name, cents: charge.cents, is_narrow: charge.is_narrow }
  })

  offer = plain.Offer {
    days: quote.days,
    billed_grams: quote.billed_grams,
    minimum_from: quote.minimum_from().map(name => copy name),
    is_minimum_narrow: quote.is_minimum_narrow(),
    base: quote.base,
    surcharges,
    fuel: quote.fuel,
    total: quote.total,
  }

  plain.Choice { card: quote.card_index, service: quote.service_index, offer }
}

// Independent random numbers would seldom tie or land on a limit. So a trial draws from few values,
// and its limits are set just around what its own parcels measure.
pub fn Trial.new(seed: u64) -> Trial {
  var rng = random.new(seed)
  scale = one_of(edit rng, scales)
  batch = List.filled_by(1 + rng.below(100), _ => any_parcel(edit rng, scale))
  cards = List.filled_by(1 + rng.below(4), _ => any_card(edit rng, scale, batch))

  // A margin of a millimeter or two is seldom left once a card has rounded the sides.
  millimeters = one_of(edit rng, [0, 1, 2, 10, between(edit rng, 1, scale.side)])
  margin = Margin { millimeters: u32(millimeters), grams: u32(rng.below(3)) }
  Trial { cards, margin, batch }
}

// The most that a trial's numbers can be.
data Scale { side: Int, grams: Int, cents: Int, zone: Int, days: Int }

const scales = [
  Scale { side: 4, grams: 8, cents: 3, zone: 1, days: 2 },
  Scale { side: 900, grams: 30_000, cents: 5_000, zone: 3, days: 6 },
  // Around the most cents and days that the chart holds.
  Scale { side: 900, grams: 30_000, cents: 600_000, zone: 200, days: 64 },
  Scale { side: 65_535, grams: 0xffff_ffff, cents: 16_777_214, zone: 255, days: 255 },
]

fn one_of<T: Copy>(edit rng: Rng, choices: [T]) -> T { choices[rng.below(choices.size)] }

fn between(edit rng: Rng, low: Int, high: Int) -> Int {
  match rng.below(8) {
    0 => low
    1 => high
    else => low + rng.below(high - low + 1)
  }
}

fn any_parcel(edit rng: Rng, scale: Scale) -> Parcel {
  var sides = [Side(1); 3]
  for edit side in sides { side = Side(between(edit rng, 1, scale.side)) }
  Parcel {
    sides,
    grams: Grams(between(edit rng, 1, scale.grams)),
    zone: u8(one_of(edit rng, [0, 1, scale.zone - 1, scale.zone])),
    deadline: u8(between(edit rng, 0, scale.days)),
    to_home: rng.below(2) == 0,
  }
}

fn any_card(edit rng: Rng, scale: Scale, batch: [Parcel]) -> RateCard {
  side_step = Side(one_of(edit rng, [1, 1, 1, 2, 10, between(edit rng, 1, scale.side)]))
  has_terms = rng.below(2) == 0
  surcharges = List.filled_by(one_of(edit rng, [0, 1, 2, 3, 8, 9, 32]), index => {
    over = List.filled_by(1 + rng.below(3), _ => any_limit(edit rng, batch, side_step))
    cents = Cents(between(edit rng, 0, scale.cents))
    surcharge = Surcharge { name: "fee {index}", cents, over }
    if has_terms { with_any_terms(edit rng, scale, surcharge) } else { surcharge }
  })

  // Services are priced eight at a time, so some cards have about that many, or twice as many.
  service_count = rng.below(5) + one_of(edit rng, [0, 0, 0, 0, 6, 14])

  // Around this divisor, size and weight each decide the billed weight of some of the parcels.
  even = min(scale.side.pow(3) / scale.grams, 65_535)
  RateCard {
    carrier: "carrier {rng.below(1_000)}",
    divisor: if rng.below(5) == 0 { none } else { Divisor(between(edit rng, 1 + even / 8, even)) },
    weight_step: Grams(between(edit rng, max(scale.grams / 30, 1), scale.grams / 3)),
    side_step,
    surcharges,
    fuel: BasisPoints(between(edit rng, 0, 10_000)),
    services: List.filled_by(service_count, _ => any_service(edit rng, scale, batch, side_step)),
  }
}

fn with_any_terms(edit rng: Rng, scale: Scale, take surcharge: Surcharge) -> Surcharge {
  if rng.below(4) == 0 { surcharge.over.push(:weight(0)) }
  if rng.below(3) > 0 { surcharge.group = "group {rng.below(2)}" }
  if rng.below(3) == 0 {
    surcharge.minimum_grams = near(edit rng, scale.grams / (1 + rng.below(4)))
  }

  surcharge.homes_only = rng.below(3) == 0
  if rng.below(2) == 0 {
    for zone in Set.of([0, 1, 2, scale.zone - 1, scale.zone]) {
      cents = Cents(between(edit rng, 0, scale.cents))
      if rng.below(2) == 0 {
        surcharge.zone_amounts.push(ZoneAmount { zone: u8(zone), cents })
      }
    }

    rng.shuffle(edit surcharge.zone_amounts)
  }

  surcharge
}

fn any_service(edit rng: Rng, scale: Scale, batch: [Parcel], side_step: Side) -> Service {
  var rates = List<ZoneRate>()
  for zone in Set.of([0, 1, scale.zone - 1, scale.zone]) {
    if rng.below(5) == 0 { continue }
    prices = List.filled_by(rng.below(25), _ => Cents(between(edit rng, 0, scale.cents)))
    rates.push(ZoneRate { zone: u8(zone), days: u8(between(edit rng, 0, scale.days)), prices })
  }

  rng.shuffle(edit rates)
  limits = List.filled_by(rng.below(3), _ => any_limit(edit rng, batch, side_step))
  Service { name: "service {rng.below(1_000)}", limits, rates }
}

fn any_limit(edit rng: Rng, batch: [Parcel], side_step: Side) -> Limit {
  box = plain.rounded(plain.measure(one_of(edit rng, batch)), side_step)
  girth = 2 * (box.middle + box.shortest)
  match rng.below(6) {
    0 => :longest_side(near(edit rng, box.longest))
    1 => :middle_side(near(edit rng, box.middle))
    2 => :shortest_side(near(edit rng, box.shortest))
    3 => :girth(near(edit rng, girth))
    4 => :length_plus_girth(near(edit rng, box.longest + girth))
    else => :weight(near(edit rng, box.grams))
  }
}

fn near(edit rng: Rng, value: Int) -> u32 { u32((value + 1 - rng.below(5)).clamp(0, 0xffff_ffff)) }
