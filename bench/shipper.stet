// Makes up a large shipper's rate cards, and a day of its parcels.

import random { Rng }
import parcels {
  BasisPoints, Cents, Divisor, Grams, Limit, Parcel, RateCard, Service, Side, Surcharge, ZoneAmount,
  ZoneRate,
}

// The parcels arrive in order, in batches of these sizes.
pub data Day { cards: List<RateCard>, parcels: List<Parcel>, batch_sizes: List<Size> }

// The first `rounding` of the five cards round sides up to whole centimeters.
pub fn Day.new(seed: u64, count: Size = 1_000_000, rounding: Int = 0) -> Day {
  var rng = random.new(seed)
  Day {
    cards: List.filled_by(5, number => any_card(edit rng, number, number < rounding)),
    parcels: List.filled_by(count, _ => any_parcel(edit rng)),
    batch_sizes: batch_sizes(edit rng, count),
  }
}

// The same day on the carriers' own terms, with seven parcels in ten going to homes.
pub fn Day.with_terms(take self) -> Day {
  var rng = random.new(7)
  for edit card in @cards { add_terms(edit rng, edit card.surcharges) }
  for edit parcel in @parcels { parcel.to_home = rng.below(10) < 7 }
  self
}

// Each card gets a home fee and a group of handling fees, all of which rise with the distance. A
// long or a large parcel has a minimum weight.
fn add_terms(edit rng: Rng, edit surcharges: List<Surcharge>) {
  for edit surcharge in surcharges {
    if surcharge.name == "Long" { surcharge.minimum_grams = 18_000 }
    if surcharge.name == "Large" { surcharge.minimum_grams = 40_000 }
    if surcharge.name is "Long" | "Heavy" | "Large" {
      surcharge.group = "Handling"
      surcharge.zone_amounts = rising_from(surcharge.cents)
    }
  }

  cents = Cents(between(edit rng, 200, 600))
  zone_amounts = rising_from(cents)
  surcharges.push(Surcharge {
    name: "Home",
    cents,
    over: [:weight(0)],
    homes_only: true,
    zone_amounts,
  })
}

// Zones 3 to 8 pay 10% to 60% more.
fn rising_from(cents: Cents) -> List<ZoneAmount> {
  List.filled_by(6, n => ZoneAmount { zone: u8(n + 3), cents: Cents(Int(cents) * (11 + n) / 10) })
}

fn between(edit rng: Rng, low: Int, high: Int) -> Int { low + rng.below(high - low + 1) }

// An urgency of 0 is the slowest and cheapest service, and 100 is the fastest and dearest.
fn any_service(edit rng: Rng, urgency: Int) -> Service {
  steps = between(edit rng, 60, 140)
  rates = List.filled_by(8, distance => {
    first = 500 + 14 * urgency + 60 * distance + rng.below(200)
    per_step = 20 + urgency / 2 + 5 * distance + rng.below(15)
    prices = List.filled_by(steps, step => Cents(first + per_step * step + rng.below(10)))
    days = 1 + (100 - urgency) * (5 + distance) / 200 + Int(distance > 5) * rng.below(2)
    ZoneRate { zone: u8(distance + 1), days: u8(days), prices }
  })

  var limits: List<Limit> = [
    :longest_side(u32(10 * between(edit rng, 100, 270))),
    :weight(u32(1_000 * between(edit rng, 20, 70))),
  ]

  if rng.below(2) == 0 {
    limits.push(:length_plus_girth(u32(10 * between(edit rng, 270, 420))))
  }

  Service { name: "Service {urgency}", limits, rates }
}

fn any_surcharges(edit rng: Rng) -> List<Surcharge> {
  kinds: List<(Str, List<Limit>)> = [
    ("Long", [:longest_side(u32(between(edit rng, 1_000, 1_220))), :middle_side(760)]),
    ("Heavy", [:weight(u32(between(edit rng, 20_000, 25_000)))]),
    ("Large", [:length_plus_girth(u32(between(edit rng, 2_600, 3_300))), :longest_side(2_400)]),
    ("Very heavy", [:weight(u32(between(edit rng, 30_000, 40_000)))]),
    ("Very long", [:longest_side(u32(between(edit rng, 1_500, 1_800)))]),
    ("Bulky", [:girth(u32(between(edit rng, 2_000, 2_400)))]),
  ]

  kinds[..between(edit rng, 3, 6)].map(((name, over)) => {
    Surcharge { name, cents: Cents(between(edit rng, 400, 4_000)), over }
  })
}

const divisors: [Divisor?; 5] = [5_000, 6_000, 4_000, 5_020, none]

fn any_card(edit rng: Rng, number: Int, rounds: Bool) -> RateCard {
  count = between(edit rng, 3, 6)
  RateCard {
    carrier: "Carrier {number}",
    divisor: divisors[number],
    weight_step: 500,
    side_step: if rounds { 10 } else { 1 },
    surcharges: any_surcharges(edit rng),
    fuel: BasisPoints(between(edit rng, 800, 1_800)),
    services: List.filled_by(count, index => any_service(edit rng, 100 * index / (count - 1))),
  }
}

// One parcel in twenty is long, and one in twenty is heavy.
fn any_parcel(edit rng: Rng) -> Parcel {
  kind = rng.below(20)
  length = if kind == 0 { between(edit rng, 1_000, 2_000) } else { between(edit rng, 150, 800) }
  grams = if kind == 1 { between(edit rng, 20_000, 45_000) } else { between(edit rng, 100, 9_999) }
  var sides = [Side(length), Side(between(edit rng, 150, 550)), Side(between(edit rng, 150, 400))]
  rng.shuffle(edit sides)
  zone = u8(between(edit rng, 1, 8))
  Parcel { sides, grams: Grams(grams), zone, deadline: u8(between(edit rng, 1, 7)) }
}

// After each batch come enough single orders to keep them at one parcel in twenty.
fn batch_sizes(edit rng: Rng, count: Size) -> List<Size> {
  var sizes = List<Size>(), total = 0, in_orders = 0
  while total < count {
    is_order = 20 * in_orders < total
    wanted = if is_order { between(edit rng, 1, 4) } else { between(edit rng, 200, 20_000) }
    size = min(wanted, count - total)
    sizes.push(size)
    total += size
    if is_order { in_orders += size }
  }

  sizes
}
