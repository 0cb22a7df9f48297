// The answers here were worked out by hand.

import ../cards { Cents, Grams, Side, Surcharge, ZoneRate }

// Costs `first` for a kilogram and a dollar for each further one, up to 30 kg, in zone 1.
fn service(days: u8, first: u16, take limits: List<Limit> = []) -> Service {
  prices = List.filled_by(30, step => Cents(first + 100 * step))
  Service { name: "Ground", limits, rates: [ZoneRate { zone: 1, days, prices }] }
}

fn card(take services: List<Service>) -> RateCard {
  over: List<Limit> = [:longest_side(1_200), :weight(25_000)]
  RateCard {
    carrier: "Heron",
    divisor: 5_000,
    weight_step: 1_000,
    surcharges: [Surcharge { name: "Handling", cents: 1_000, over }],
    fuel: 1_250,
    services,
  }
}

fn parcel(sides: [Side; 3], grams: Grams) -> Parcel {
  Parcel { sides, grams, zone: 1, deadline: 3 }
}

fn ground_offer(sides: [Side; 3], grams: Grams) -> Offer? {
  choose([card([service(3, 500)])], Margin {}, parcel(sides, grams))?.offer
}

test "the billed weight is the greater of the real and the size-based one, rounded up" {
  expect ground_offer([400, 250, 200], 900)?.billed_grams == 4_000
  expect ground_offer([401, 250, 200], 900)?.billed_grams == 5_000
  expect ground_offer([400, 250, 200], 6_001)?.billed_grams == 7_000
  expect ground_offer([400, 250, 200], 30_001) is none
}

test "a price is the base, the surcharges and the fuel on both" {
  // 1,210 x 100 x 100 mm counts as 2.42 kg. The fuel is 12.5% of $17.00, which is 212.5 cents.
  surcharges: List<Charge> = [Charge { name: "Handling", cents: 1_000, is_narrow: true }]
  expected = Offer { days: 3, billed_grams: 3_000, base: 700, surcharges, fuel: 213, total: 1_913 }
  expect ground_offer([100, 1_210, 100], 900) == expected
}

test "a surcharge is charged once, and is narrow only if every limit was nearly met" {
  for (length, grams, expected) in narrow_cases {
    found = ground_offer([length, 100, 100], grams) else panic("the parcel was refused")
    expect found.surcharges.map(charge => charge.is_narrow) == expected
  }
}

const narrow_cases: List<(Side, Grams, List<Bool>)> = [
  (1_200, 25_000, []),
  (1_201, 25_000, [true]),
  (1_220, 25_500, [true]),
  (1_221, 25_000, [false]),
  (1_201, 25_501, [false]),
]

test "girth goes around the two shorter sides" {
  box = measure(parcel([200, 500, 100], 900))
  expect excess(box, :girth(600)) == 0
  expect excess(box, :length_plus_girth(1_099)) == 1
}

test "a parcel that's exactly at a limit is within it, and one that's a unit over is refused" {
  (exact, tighter) = each(
    (Limit.longest_side(500), Limit.longest_side(499)),
    (Limit.middle_side(200), Limit.middle_side(199)),
    (Limit.shortest_side(100), Limit.shortest_side(99)),
    (Limit.girth(600), Limit.girth(599)),
    (Limit.length_plus_girth(1_100), Limit.length_plus_girth(1_099)),
    (Limit.weight(900), Limit.weight(899)),
  )

  services: List<Service> = [service(3, 100, [tighter]), service(3, 500, [exact])]
  expect choose([card(services)], Margin {}, parcel([200, 500, 100], 900))?.service == 1
}

test "with no divisor, only the real weight is billed" {
  by_weight = RateCard { ..card([service(3, 500)]), divisor: none }
  choice = choose([by_weight], Margin {}, parcel([1_000, 1_000, 1_000], 900))
  expect choice?.offer.billed_grams == 1_000
}

test "the first of the cheapest wins, once late and refusing services are left out" {
  first = card([service(4, 100), service(1, 200, [:middle_side(99)]), service(1, 600)])
  second = card([service(3, 500), service(1, 500)])
  choice = choose([first, second, second], Margin {}, parcel([100, 100, 100], 900))
  expect choice?.card == 1 and choice?.service == 0
}
