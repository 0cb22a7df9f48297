// Items with their fuel included. The answers were worked out by hand.

import ../parcels { Charge, Chooser, Parcel, RateCard }
import ./helpers {
  answer, at_least, by_zone, card, cube, flat, ground, grouped, home, long, most_cents, pole, wide,
}

// The items with fuel included, as in "880, Long 990".
fn bill(take cards: List<RateCard>, parcel: Parcel) -> Text? {
  found = try answer(cards, parcel)
  var text = "{found.base_with_fuel}"
  for charge in found.surcharges_with_fuel { text.add(", {charge.name} {charge.cents}") }
  text
}

test "the base price and each surcharge that's paid have their fuel included" {
  expect bill([card([long], fuel: 1_000)], cube()) == "660"
  expect bill([card([long], fuel: 1_000)], pole()) == "880, Long 990"
}

test "the quote still has its amounts without fuel, its narrow marks and its fuel" {
  chooser = Chooser([card([long], fuel: 1_000)])
  quotes = chooser.choose([pole()])
  quote = quotes.for_parcel(0) else panic("the parcel was refused")
  expect quote.with_fuel().surcharges == [Charge { name: "Long", cents: 990, is_narrow: true }]
  expect quote.surcharges() == [Charge { name: "Long", cents: 900, is_narrow: true }]
  expect (quote.base, quote.fuel, quote.total) == (800, 170, 1_870)
}

test "on a card with no fuel, an item is just its amount" {
  expect bill([card([long])], pole()) == "800, Long 900"
}

test "an item is rounded to a whole cent, and one of 0 cents stays 0" {
  expect bill([card([flat(903)], ground(602), 1_250)], cube()) == "677, Flat 1016"
  expect bill([card([flat(0)], ground(602), 1_250)], cube()) == "677, Flat 0"

  tiny = card([flat(0), flat(4), flat(4)], ground(0), 1_000)
  expect bill([tiny], cube()) == "0, Flat 0, Flat 5, Flat 4"
}

test "the amounts are those that the quote lists, on the carrier's own terms" {
  zoned = grouped(at_least(by_zone(long, [(2, 1_400)]), 18_000))
  cards: List<RateCard> = [card([home, zoned, grouped(wide)], fuel: 1_000)]
  expect bill(cards, pole(zone: 2, to_home: true)) == "2530, Home 330, Long 1540"
  expect bill(cards, pole()) == "2530, Wide 1320"
}

test "a near miss that's only named for the billed weight has no item" {
  either = card([grouped(at_least(long, 18_000)), grouped(wide)], fuel: 1_250)
  found = answer([either], pole()) else panic("the parcel was refused")
  expect found.offer.total == 3_938
  expect found.offer.minimum_from == "Long" and found.offer.is_minimum_narrow
  expect bill([either], pole()) == "2588, Wide 1350"
  expect not found.surcharges_with_fuel[0].is_narrow
}

test "the fuel is the chosen card's" {
  expect bill([card(fuel: 2_500), card([], ground(700), 500)], cube()) == "735"
}

test "the largest amounts have their figures at 100% fuel" {
  dearest = card(List.filled(32, flat(most_cents)), ground(most_cents, further: 0), 10_000)
  expect bill([dearest], cube()) == "33554428" + ", Flat 33554428".repeat(32)
}

test "the items add up to the total even where their nearest cents wouldn't" {
  expect bill([card([flat(605)], ground(605), 1_000)], cube()) == "666, Flat 665"
  expect bill([card([flat(904)], ground(603), 1_000)], cube()) == "663, Flat 995"

  // Each of the 33 is exactly 5.5 cents, and the total is 182.
  halves = card(List.filled(32, flat(5)), ground(5), 1_000)
  expect bill([halves], cube()) == "6" + ", Flat 6".repeat(16) + ", Flat 5".repeat(16)
}
