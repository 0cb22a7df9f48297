// How a box is measured, by its carrier and by its packer. The answers were worked out by hand.

import ../parcels { Limit, Margin, Parcel, RateCard, Side, Surcharge }
import ./helpers { Answer, answer, card, cube, ground }

fn card_charging_over(limit: Limit) -> RateCard {
  card([Surcharge { name: "Large", cents: 900, over: [limit] }])
}

fn in_centimeters(take exact: RateCard) -> RateCard { RateCard { ..exact, side_step: 10 } }

fn sized(sides: [Side; 3]) -> Parcel { Parcel { ..cube(), sides } }

// The total, and whether each surcharge in it is narrow.
fn marks(found: Answer?) -> (Int, List<Bool>)? {
  offer = try found?.offer
  (offer.total, offer.surcharges.map(charge => charge.is_narrow))
}

// The card, the billed grams and the total.
fn billed(found: Answer?) -> (Int, Int, Int)? {
  best = try found
  (best.card, best.offer.billed_grams, best.offer.total)
}

test "a card bills the volume of the rounded sides" {
  expect billed(answer([card()], sized([401, 301, 201]))) == (0, 5_000, 1_000)
  expect billed(answer([in_centimeters(card())], sized([401, 301, 201]))) == (0, 6_000, 1_100)
  expect billed(answer([in_centimeters(card())], sized([400, 300, 200]))) == (0, 5_000, 1_000)
}

test "cards with the same divisor and weight step each keep their own side step" {
  (rounding, exact) = (in_centimeters(card()), card([], ground(650)))
  expect billed(answer([rounding, exact], sized([401, 301, 201]))) == (1, 5_000, 1_050)
  expect billed(answer([rounding, exact], sized([400, 300, 200]))) == (0, 5_000, 1_000)
  expect billed(answer([exact, rounding], sized([401, 301, 201]))) == (0, 5_000, 1_050)
  expect billed(answer([exact, rounding], sized([400, 300, 200]))) == (1, 5_000, 1_000)
}

test "a service's limits are on the rounded sides" {
  limited = card([], ground(limits: [:length_plus_girth(3_000)]))
  expect answer([limited], sized([1_796, 301, 301]))?.offer.total == 3_800
  expect answer([in_centimeters(limited)], sized([1_796, 301, 301])) is none
  expect billed(answer([in_centimeters(limited)], sized([1_796, 300, 291]))) == (0, 33_000, 3_800)
}

test "a limit isn't rounded, even if every side gains all that it can" {
  (exact, tighter) = each(
    (Limit.longest_side(410), Limit.longest_side(409)),
    (Limit.middle_side(310), Limit.middle_side(309)),
    (Limit.shortest_side(210), Limit.shortest_side(209)),
    (Limit.girth(1_040), Limit.girth(1_039)),
    (Limit.length_plus_girth(1_450), Limit.length_plus_girth(1_449)),
    (Limit.weight(1_000), Limit.weight(999)),
  )

  box = sized([401, 301, 201])
  expect marks(answer([in_centimeters(card_charging_over(exact))], box)) == (1_100, [])
  expect marks(answer([in_centimeters(card_charging_over(tighter))], box)) == (2_000, [true])
}

test "a side that rounds to over 65,535 mm is refused by that card alone" {
  rounding = in_centimeters(RateCard { ..card(), divisor: none })
  exact = RateCard { ..card([], ground(650)), divisor: none }
  expect billed(answer([rounding], sized([65_530, 1, 1]))) == (0, 1_000, 600)
  expect answer([rounding], sized([65_531, 1, 1])) is none
  expect billed(answer([rounding, exact], sized([65_531, 1, 1]))) == (1, 1_000, 650)
}

test "the margin comes off each side, so five times off the length plus girth" {
  large = card_charging_over(:length_plus_girth(3_000))
  expect marks(answer([large], sized([1_805, 305, 305]))) == (4_800, [true])
  expect marks(answer([large], sized([1_820, 320, 320]))) == (5_200, [true])
  expect marks(answer([large], sized([1_821, 320, 320]))) == (5_200, [false])
}

test "a side isn't trimmed to less than a millimeter" {
  bulky = card_charging_over(:girth(1_000))
  expect marks(answer([bulky], sized([600, 519, 10]))) == (1_500, [true])
  expect marks(answer([bulky], sized([600, 520, 10]))) == (1_500, [false])
}

test "the margin comes off before the card rounds" {
  long = in_centimeters(card_charging_over(:longest_side(1_205)))
  margin = Margin { millimeters: 5, grams: 0 }
  expect marks(answer([long], sized([1_200, 100, 100]), margin)) == (800, [])
  expect marks(answer([long], sized([1_201, 100, 100]), margin)) == (1_700, [true])
  expect marks(answer([long], sized([1_205, 100, 100]), margin)) == (1_700, [true])
  expect marks(answer([long], sized([1_206, 100, 100]), margin)) == (1_700, [false])
}

test "a surcharge that rounding makes every parcel pay is never narrow" {
  flat = in_centimeters(card_charging_over(:shortest_side(9)))
  expect marks(answer([flat], sized([100, 100, 5]))) == (1_500, [false])
}
