// Which surcharges a quote marks as narrow. The answers were worked out by hand.

import ../parcels { Charge, Chooser, Grams, Limit, Margin, Parcel, RateCard, Surcharge }
import ./helpers {
  answer, at_least, box, card, cube, flat, grouped, heavy, invoice, long, pole, weight, wide,
}

const long_or_wide = card([grouped(at_least(long, 18_000)), grouped(wide)])

// The total, the surcharge that's named for the billed weight, and whether anything is narrow.
fn warning(take only: RateCard, parcel: Parcel, margin: Margin = Margin {}) -> Text {
  found = answer([only], parcel, margin) else return "no quote"
  offer = found.offer
  named = "{offer.minimum_from else "none"}{if offer.is_minimum_narrow { " narrow" } else { "" }}"
  "{offer.total} by {named}, {if found.has_narrow { "something" } else { "nothing" }} narrow"
}

// A surcharge has to have a limit, so a flat fee is written with one that every parcel is over.
test "a surcharge is narrow only if the smallest parcel would escape it" {
  (limit, is_narrow) = each(
    (Limit.weight(0), false),
    (Limit.weight(1), true),
    (Limit.longest_side(0), false),
    (Limit.longest_side(1), true),
    (Limit.middle_side(0), false),
    (Limit.middle_side(1), true),
    (Limit.shortest_side(0), false),
    (Limit.shortest_side(1), true),
    (Limit.girth(3), false),
    (Limit.girth(4), true),
    (Limit.length_plus_girth(4), false),
    (Limit.length_plus_girth(5), true),
  )

  peak = Surcharge { name: "Peak", cents: 150, over: [:longest_side(1_200), limit] }
  chooser = Chooser([card([peak])])
  bead = Parcel { ..pole(300), sides: [4, 3, 2] }
  quotes = chooser.choose(List.filled(each(1, 64), bead))
  quote = quotes.for_parcel(0) else panic("the parcel was refused")
  expect quote.total == 750
  expect quote.surcharges() == [Charge { name: "Peak", cents: 150, is_narrow }]
  expect quote.has_narrow_surcharge() == is_narrow
}

test "a near miss that raises the billed weight is narrow, even if another of its group is paid" {
  expect invoice(long_or_wide, box(each(1_210, 1_220, 1_221))) == "3500: Wide 1200"
  expect warning(long_or_wide, pole()) == "3500 by Long narrow, something narrow"
  expect warning(long_or_wide, box(1_220)) == "3500 by Long narrow, something narrow"
  expect warning(long_or_wide, box(1_221)) == "3500 by Long, nothing narrow"
  expect warning(long_or_wide, box(1_200)) == "2000 by none, nothing narrow"
}

test "the surcharge that's named can be narrow by weight, while a flat fee is paid in its place" {
  both = card([grouped(at_least(heavy, 30_000)), grouped(flat(2_000))])
  expect invoice(both, cube(20_000)) == "4500: Flat 2000"
  expect warning(both, cube(20_000)) == "4500 by none, nothing narrow"
  for grams in [Grams(20_001), 20_500, 20_501] {
    expect invoice(both, cube(grams)) == "5500: Flat 2000"
    expect weight(both, cube(grams)) == "30000 by Heavy"
  }

  expect warning(both, cube(20_001)) == "5500 by Heavy narrow, something narrow"
  expect warning(both, cube(20_500)) == "5500 by Heavy narrow, something narrow"
  expect warning(both, cube(20_501)) == "5500 by Heavy, nothing narrow"
}

test "the margin comes off before the card rounds, for the surcharge that's named too" {
  rounding = RateCard { ..long_or_wide, side_step: 10 }
  margin = Margin { millimeters: 5, grams: 0 }
  expect warning(rounding, box(1_205), margin) == "3500 by Long narrow, something narrow"
  expect warning(rounding, box(1_206), margin) == "3500 by Long, nothing narrow"
}

test "an unpaid near miss isn't narrow unless its minimum raised the billed weight" {
  expect warning(long_or_wide, pole(17_000)) == "3500 by Long narrow, something narrow"
  expect warning(long_or_wide, pole(17_001)) == "3500 by none, nothing narrow"
}

test "of equal minimums, only the one that's named can be narrow" {
  (first, second) = (grouped(at_least(long, 18_000)), grouped(at_least(wide, 18_000)))
  expect warning(card([first, second]), pole()) == "3500 by Long narrow, something narrow"
  expect warning(card([second, first]), pole()) == "3500 by Wide, nothing narrow"
}

test "a paid surcharge keeps its own mark, whichever is named for the billed weight" {
  alone = card([at_least(long, 18_000)])
  expect invoice(alone, pole()) == "3200: Long 900 narrow"
  expect warning(alone, pole()) == "3200 by Long narrow, something narrow"

  flat = Surcharge { name: "Flat", cents: 0, over: [:weight(0)], minimum_grams: 20_000 }
  both = card([at_least(long, 18_000), flat])
  expect invoice(both, pole()) == "3400: Long 900 narrow, Flat 0"
  expect warning(both, pole()) == "3400 by Flat, something narrow"
}

test "the surcharge that's named can be narrow wherever it is on its card" {
  last = card([grouped(wide)] + List.filled(each(6, 7, 30), heavy) + [long_or_wide.surcharges[0]])
  expect invoice(last, pole()) == "3500: Wide 1200"
  expect warning(last, pole()) == "3500 by Long narrow, something narrow"
}

test "repacking for a narrow surcharge may save none of it, or cost more" {
  repacked = Parcel { ..pole(500), sides: [1_190, 80, 80] }
  either = card([grouped(long), grouped(Surcharge { ..wide, cents: 900 })])
  expect invoice(either, pole()) == "1700: Long 900 narrow"
  expect invoice(either, repacked) == "1600: Wide 900"

  var cut = card([at_least(Surcharge { ..long, cents: 0 }, 18_000)])
  for edit rate in cut.services[0].rates { rate.prices[17] = 500 }
  expect invoice(cut, pole()) == "500: Long 0 narrow"
  expect invoice(cut, repacked) == "700: "
}
