// Surcharges on a carrier's own terms. The answers were worked out by hand.

import ../parcels { Parcel, RateCard, Surcharge }
import ./helpers {
  at_least, box, by_zone, card, cube, flat, ground, grouped, heavy, home, invoice, long, pole,
  weight, winner,
}

test "a home fee is paid only for a home, and can change the choice" {
  cards: List<RateCard> = [card([home]), card([], ground(800))]
  expect winner(cards, cube()) == (0, 600)
  expect winner(cards, cube(to_home: true)) == (1, 800)
  with_fuel = RateCard { ..card([home]), fuel: 1_000 }
  expect invoice(with_fuel, cube(to_home: true)) == "990: Home 300"
}

test "a parcel doesn't go to a home unless it says so" {
  unmarked = Parcel { sides: [100; 3], grams: 1_000, zone: 1, deadline: 1 }
  expect invoice(card([home]), unmarked) == "600: "
}

test "a surcharge for homes still needs the parcel to be over a limit" {
  for_homes = card([Surcharge { ..long, homes_only: true }])
  expect invoice(for_homes, pole(to_home: true)) == "1700: Long 900 narrow"
  expect invoice(for_homes, box(1_200, to_home: true)) == "800: "
  expect invoice(for_homes, pole()) == "800: "
}

test "a home fee is listed wherever it is on its card" {
  last = card(List.filled(each(7, 8, 31), heavy) + [home])
  expect invoice(last, cube(to_home: true)) == "900: Home 300"
}

test "a zone pays its own amount if it has one, and is told of it even if that's 0" {
  zoned = card([by_zone(long, [(2, 1_400), (3, 0), (255, 7)])])
  expect invoice(zoned, pole()) == "1700: Long 900 narrow"
  expect invoice(zoned, pole(zone: 2)) == "2200: Long 1400 narrow"
  expect invoice(zoned, pole(zone: 3)) == "800: Long 0 narrow"
}

test "only the dearest of a group is paid, and it's narrow even if another would take its place" {
  parcel = pole(20_400)
  both = "5000: Long 900 narrow, Heavy 1500 narrow"
  expect invoice(card([grouped(long), grouped(heavy)]), parcel) == "4100: Heavy 1500 narrow"
  expect invoice(card([grouped(long), grouped(heavy, "handling")]), parcel) == both
  expect invoice(card([grouped(long), heavy]), parcel) == both
  expect invoice(card([long, heavy]), parcel) == both
}

test "two fees are in one group only if its name is spelled exactly the same" {
  parcel = pole(to_home: true)
  level = card([], ground(1_800, further: 0))
  expect winner([card([long, home])], parcel) == (0, 2_000)
  expect winner([card([long, home]), level], parcel) == (1, 1_800)

  extra = "Extra handling"
  expect winner([card([grouped(long, extra), grouped(home, extra)])], parcel) == (0, 1_700)
  expect winner([card([grouped(long), grouped(home, "handling")])], parcel) == (0, 2_000)
}

test "the dearest of a group depends on the zone, and a tie goes to the first" {
  zoned = card([grouped(by_zone(long, [(2, 1_500), (3, 1_600)])), grouped(heavy)])
  expect invoice(zoned, box(1_300, 20_400)) == "4100: Heavy 1500 narrow"
  expect invoice(zoned, box(1_300, 20_400, zone: 2)) == "4100: Long 1500"
  expect invoice(zoned, box(1_300, 20_400, zone: 3)) == "4200: Long 1600"
}

test "a surcharge that isn't triggered doesn't stand in for its group" {
  for_homes = card([grouped(long), grouped(Surcharge { ..heavy, homes_only: true })])
  expect invoice(for_homes, pole(20_400)) == "3500: Long 900 narrow"
  expect invoice(for_homes, pole(to_home: true)) == "1700: Long 900 narrow"
}

test "a group reaches no further than its card" {
  expect winner([card([grouped(heavy)]), card([grouped(long)])], pole(20_400)) == (1, 3_500)
}

test "a minimum raises the billed weight, but limits and surcharges go by the real one" {
  var limited = card([at_least(long, 24_500), heavy])
  limited.services[0].limits = [:weight(24_400)]
  expect invoice(limited, pole()) == "3900: Long 900 narrow"
  expect weight(limited, pole()) == "25000 by Long"
  expect invoice(limited, pole(24_100)) == "5400: Long 900 narrow, Heavy 1500"
  expect weight(limited, pole(24_100)) == "25000"
  expect invoice(limited, cube()) == "600: "
}

test "a minimum counts even if another of its group is paid" {
  parcel = pole(20_400)
  heavy_minimum: u32 = each(0, 30_000)
  both = card([grouped(at_least(long, 30_000)), grouped(at_least(heavy, heavy_minimum))])
  expect invoice(both, parcel) == "5000: Heavy 1500 narrow"
  expect weight(both, parcel) == "30000 by Long"
}

test "the greatest minimum is named, even if a lesser one rounds to the same step" {
  both = card([at_least(long, 29_001), at_least(heavy, 29_002)])
  expect weight(both, pole(20_400)) == "30000 by Heavy"
}

test "a service with no price for the minimum refuses the parcel" {
  past_the_list = card([grouped(at_least(long, each(60_001, 0xffff_ffff))), grouped(heavy)])
  expect invoice(past_the_list, pole(20_400)) == "no quote"
  expect winner([past_the_list, card([], ground(5_000))], pole()) == (1, 5_200)
  expect weight(card([at_least(long, 60_000)]), pole()) == "60000 by Long"
}

test "a minimum's price counts even if it's lower" {
  var cut = card([at_least(Surcharge { ..long, cents: 0 }, 18_000)])
  for edit rate in cut.services[0].rates { rate.prices[17] = 500 }
  expect winner([cut, card([], ground(550))], pole()) == (0, 500)
  expect winner([cut, card([], ground(550))], cube()) == (1, 550)
}

test "the terms work together, on the sides as the card rounds them" {
  for_homes = Surcharge { ..at_least(long, 18_000), over: [:longest_side(1_205)], homes_only: true }
  rounding = RateCard { ..card([grouped(for_homes), grouped(heavy)]), side_step: 10 }
  expect invoice(rounding, box(1_201, to_home: true)) == "3200: Long 900 narrow"
  expect weight(rounding, box(1_201, to_home: true)) == "18000 by Long"
  expect invoice(rounding, box(1_201)) == "800: " and weight(rounding, box(1_201)) == "3000"
  expect invoice(rounding, box(1_200, to_home: true)) == "800: "
}

test "a flat fee is paid and can decide the choice, whether or not its card uses a term" {
  others: List<Surcharge> = each([], [at_least(long, 18_000)])
  first = card([flat(150)] + others, fuel: 1_000)
  expect invoice(first, cube()) == "825: Flat 150"
  expect winner([first, card([], ground(825, further: 0))], cube()) == (0, 825)
  expect winner([first, card([], ground(824, further: 0))], cube()) == (1, 824)
}

test "a flat fee can differ by zone, share a group and have a minimum" {
  varied = grouped(at_least(by_zone(home, [(2, 1_000)]), 2_000))
  both = card([grouped(long), varied])
  expect invoice(both, cube(2_000, zone: 2, to_home: true)) == "1700: Home 1000"
  expect invoice(both, cube(zone: 3, to_home: true)) == "1000: Home 300"
  expect weight(both, cube(to_home: true)) == "2000 by Home"
  expect invoice(both, pole(to_home: true)) == "1700: Long 900 narrow"
  expect invoice(both, pole(zone: 2, to_home: true)) == "1800: Home 1000"
  expect invoice(both, cube(zone: 2)) == "600: "
}
