// Items with their fuel included. The answers were worked out by hand.

import ../parcels {
  BasisPoints, Cents, Charge, Chooser, Grams, Parcel, Quote, RateCard, Service, Side, Surcharge,
  ZoneAmount, ZoneRate,
}

// Its one service costs `first` for a kilogram and a dollar for each further one, up to 60 kg.
fn card(take surcharges: List<Surcharge>, fuel: BasisPoints = 1_000, first: Int = 600) -> RateCard {
  prices = List.filled_by(60, step => Cents(min(first + 100 * step, most)))
  rates = List.filled_by(2, n => ZoneRate { zone: u8(n + 1), days: 1, prices })
  services: List<Service> = [Service { name: "Ground", rates }]
  RateCard { carrier: "Heron", divisor: 5_000, weight_step: 1_000, surcharges, fuel, services }
}

fn flat(cents: Cents) -> Surcharge { Surcharge { name: "Flat", cents, over: [:weight(0)] } }

const most = 16_777_214
const cube = Parcel { sides: [100, 100, 100], grams: 1_000, zone: 1, deadline: 1 }
const pole = Parcel { ..cube, sides: [1_210, 100, 100] }
const long = Surcharge { name: "Long", cents: 900, over: [:longest_side(1_200)] }

// As in "880, Long 990".
fn bill_for(quote: Quote) -> Text {
  items = quote.with_fuel()
  expect items.base + items.surcharges.sum(charge => charge.cents) == quote.total
  var text = "{items.base}"
  for charge in items.surcharges { text.add(", {charge.name} {charge.cents}") }
  text
}

// The parcel's bill, which has to be the same alone and in a large mixed batch.
fn bill(take cards: List<RateCard>, parcel: Parcel) -> Text? {
  batch = List.filled_by(1_100, n => {
    sides = [Side(1_100 + n % 201), 100, 100]
    other = Parcel { ..cube, sides, grams: Grams(1 + 23 * n), zone: u8(n % 4), to_home: n % 7 < 4 }
    if n % 3 == 0 { parcel } else { other }
  })

  chooser = Chooser(cards)
  (alone, mixed) = (chooser.choose([parcel]), chooser.choose(batch))
  found = alone.for_parcel(0).map(quote => bill_for(quote))
  for n in 0..batch.size by 3 {
    expect mixed.for_parcel(n).map(quote => bill_for(quote)) == found
  }

  found
}

test "the base price and each surcharge that's paid have their fuel included" {
  expect bill([card([long])], cube) == "660"
  expect bill([card([long])], pole) == "880, Long 990"
}

test "the quote still has its amounts without fuel, its narrow marks and its fuel" {
  chooser = Chooser([card([long])])
  quotes = chooser.choose([pole])
  quote = quotes.for_parcel(0) else panic("the parcel was refused")
  expect quote.with_fuel().surcharges == [Charge { name: "Long", cents: 990, is_narrow: true }]
  expect quote.surcharges() == [Charge { name: "Long", cents: 900, is_narrow: true }]
  expect (quote.base, quote.fuel, quote.total) == (800, 170, 1_870)
}

test "on a card with no fuel, an item is just its amount" {
  expect bill([card([long], fuel: 0)], pole) == "800, Long 900"
}

test "an item is rounded to a whole cent, and one of 0 cents stays 0" {
  expect bill([card([flat(903)], 1_250, 602)], cube) == "677, Flat 1016"
  expect bill([card([flat(0)], 1_250, 602)], cube) == "677, Flat 0"
  expect bill([card([flat(0), flat(4), flat(4)], first: 0)], cube) == "0, Flat 0, Flat 5, Flat 4"
}

test "the amounts are those that the quote lists, on the carrier's own terms" {
  home = Surcharge { ..flat(300), name: "Home", homes_only: true }
  zone_amounts: List<ZoneAmount> = [ZoneAmount { zone: 2, cents: 1_400 }]
  zoned = Surcharge { ..long, zone_amounts, minimum_grams: 18_000, group: "Handling" }
  wide = Surcharge { name: "Wide", cents: 1_200, over: [:middle_side(90)], group: "Handling" }
  cards: List<RateCard> = [card([home, zoned, wide])]
  expect bill(cards, Parcel { ..pole, zone: 2, to_home: true }) == "2530, Home 330, Long 1540"
  expect bill(cards, pole) == "2530, Wide 1320"
}

test "the fuel is the chosen card's" {
  expect bill([card([], 2_500), card([], 500, 700)], cube) == "735"
}

test "the largest amounts have their figures at 100% fuel" {
  dearest = card(List.filled(32, flat(most)), 10_000, most)
  expect bill([dearest], cube) == "33554428" + ", Flat 33554428".repeat(32)
}

test "the items add up to the total even where their nearest cents wouldn't" {
  expect bill([card([flat(605)], first: 605)], cube) == "666, Flat 665"
  expect bill([card([flat(904)], first: 603)], cube) == "663, Flat 995"

  // Each of the 33 is exactly 5.5 cents, and the total is 182.
  halves = card(List.filled(32, flat(5)), first: 5)
  expect bill([halves], cube) == "6" + ", Flat 6".repeat(16) + ", Flat 5".repeat(16)
}
