// How a box is measured, by its carrier and by its packer. The answers were worked out by hand.

import ../parcels {
  Cents, Chooser, Limit, Margin, Parcel, RateCard, Service, Side, Surcharge, ZoneRate,
}
import ./plain { Choice }
import ./trials { Trial }

// Its one service costs `first` for a kilogram and a dollar for each further one, up to 60 kg.
fn card(first: u16 = 600, take limits: List<Limit> = []) -> RateCard {
  prices = List.filled_by(60, step => Cents(first + 100 * step))
  ground = Service { name: "Ground", limits, rates: [ZoneRate { zone: 1, days: 1, prices }] }
  RateCard { carrier: "Heron", divisor: 5_000, weight_step: 1_000, services: [ground] }
}

fn card_charging_over(limit: Limit) -> RateCard {
  RateCard { ..card(), surcharges: [Surcharge { name: "Large", cents: 900, over: [limit] }] }
}

// The answer for a box, which has to be the same alone, in a large batch and in the plain version.
fn answer(take cards: List<RateCard>, sides: [Side; 3], margin: Margin = Margin {}) -> Choice? {
  parcel = Parcel { sides, grams: 1_000, zone: 1, deadline: 1 }
  expect Trial { cards, margin, batch: List.filled(1_100, parcel) }.first_difference() is none
  plain.choose(cards, margin, parcel)
}

// The total, and whether each surcharge in it is narrow.
fn marks(choice: Choice?) -> (Int, List<Bool>)? {
  offer = try choice?.offer
  (offer.total, offer.surcharges.map(charge => charge.is_narrow))
}

test "the margin comes off each side, so five times off the length plus girth" {
  large = card_charging_over(:length_plus_girth(3_000))
  expect marks(answer([large], [1_805, 305, 305])) == (4_800, [true])
  expect marks(answer([large], [1_820, 320, 320])) == (5_200, [true])
  expect marks(answer([large], [1_821, 320, 320])) == (5_200, [false])
}

test "a side isn't trimmed to less than a millimeter" {
  bulky = card_charging_over(:girth(1_000))
  expect marks(answer([bulky], [600, 519, 10])) == (1_500, [true])
  expect marks(answer([bulky], [600, 520, 10])) == (1_500, [false])
}
