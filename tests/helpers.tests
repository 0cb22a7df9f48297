// The cards and parcels that the hand-worked tests share, and the one way that they get an answer.

import ../parcels {
  BasisPoints, Cents, Chooser, Grams, Limit, Margin, Parcel, Quote, RateCard, Service, Side,
  Surcharge, ZoneAmount, ZoneRate,
}
import ./plain { Charge, Offer }
import ./trials { Trial }

pub const most_cents = 16_777_214

// It goes to zones 1 to 3, and costs `first` for a kilogram and `further` for each further one, up
// to 60 kg.
pub fn ground(
  first: Int = 600,
  further: Int = 100,
  days: u8 = 1,
  take limits: List<Limit> = [],
) -> Service {
  prices = List.filled_by(60, step => Cents(first + further * step))
  rates = List.filled_by(3, n => ZoneRate { zone: u8(n + 1), days, prices })
  Service { name: "Ground", limits, rates }
}

pub fn card(
  take surcharges: List<Surcharge> = [],
  take service: Service = ground(),
  fuel: BasisPoints = 0,
  carrier: Str = "Heron",
) -> RateCard {
  RateCard { carrier, divisor: 5_000, weight_step: 1_000, surcharges, fuel, services: [service] }
}

pub fn box(length: Side, grams: Grams = 1_000, zone: u8 = 1, to_home: Bool = false) -> Parcel {
  Parcel { sides: [length, 100, 100], grams, zone, deadline: 1, to_home }
}

pub fn cube(grams: Grams = 1_000, zone: u8 = 1, to_home: Bool = false) -> Parcel {
  box(100, grams, zone, to_home)
}

pub fn pole(grams: Grams = 1_000, zone: u8 = 1, to_home: Bool = false) -> Parcel {
  box(1_210, grams, zone, to_home)
}

pub const long = Surcharge { name: "Long", cents: 900, over: [:longest_side(1_200)] }
pub const wide = Surcharge { name: "Wide", cents: 1_200, over: [:middle_side(50)] }
pub const heavy = Surcharge { name: "Heavy", cents: 1_500, over: [:weight(20_000)] }
pub const home = Surcharge { name: "Home", cents: 300, over: [:weight(0)], homes_only: true }

pub fn flat(cents: Cents) -> Surcharge { Surcharge { name: "Flat", cents, over: [:weight(0)] } }

pub fn grouped(take surcharge: Surcharge, group: Str = "Handling") -> Surcharge {
  Surcharge { ..surcharge, group }
}

pub fn at_least(take surcharge: Surcharge, minimum_grams: u32) -> Surcharge {
  Surcharge { ..surcharge, minimum_grams }
}

pub fn by_zone(take surcharge: Surcharge, amounts: [(u8, Cents)]) -> Surcharge {
  Surcharge {
    ..surcharge,
    zone_amounts: amounts.map(((zone, cents)) => ZoneAmount { zone, cents }),
  }
}

// All that a quote says.
pub data Answer {
  card: Size,
  service: Size,
  offer: Offer,
  has_narrow: Bool,
  base_with_fuel: Int,
  surcharges_with_fuel: List<Charge>,
}

fn answer_in(quote: Quote) -> Answer {
  (choice, items) = (trials.as_plain(quote), quote.with_fuel())
  expect items.base + items.surcharges.sum(charge => charge.cents) == quote.total
  Answer {
    card: choice.card,
    service: choice.service,
    offer: choice.offer,
    has_narrow: quote.has_narrow_surcharge(),
    base_with_fuel: items.base,
    surcharges_with_fuel: items.surcharges.map(charge => {
      Charge { name: charge.name, cents: charge.cents, is_narrow: charge.is_narrow }
    }),
  }
}

// A large batch in which every third parcel is this one.
fn mixed_batch(parcel: Parcel) -> List<Parcel> {
  List.filled_by(1_100, n => {
    other = box(Side(1_100 + n % 201), Grams(1 + 23 * n), u8(n % 5), n % 7 < 4)
    if n % 3 == 0 { parcel } else { other }
  })
}

// The parcel's answer. It has to be the same alone, in a large mixed batch, in a large batch of its
// own copies and in the plain version.
pub fn answer(take cards: List<RateCard>, parcel: Parcel, margin: Margin = Margin {}) -> Answer? {
  chooser = Chooser(cards, margin)
  alone = chooser.choose([parcel]).for_parcel(0).map(quote => answer_in(quote))
  for batch in [mixed_batch(parcel), List.filled(1_100, parcel)] {
    expect Trial { cards, margin, batch }.first_difference_with(chooser) is none
    quotes = chooser.choose(batch)
    for index, other in batch {
      if other == parcel {
        expect quotes.for_parcel(index).map(quote => answer_in(quote)) == alone
      }
    }
  }

  alone
}

// The position of the chosen card, and the total.
pub fn winner(take cards: List<RateCard>, parcel: Parcel) -> (Int, Int)? {
  found = try answer(cards, parcel)
  (found.card, found.offer.total)
}

// The total and the surcharges, as in "1700: Long 900 narrow".
pub fn invoice(take only: RateCard, parcel: Parcel) -> Text {
  offer = answer([only], parcel)?.offer else return "no quote"
  lines = offer.surcharges.map(charge => line(charge))
  "{offer.total}: {lines.join(", ")}"
}

fn line(charge: Charge) -> Text {
  "{charge.name} {charge.cents}{if charge.is_narrow { " narrow" } else { "" }}"
}

// The billed grams, and the surcharge that's named for them.
pub fn weight(take only: RateCard, parcel: Parcel) -> Text {
  offer = answer([only], parcel)?.offer else return "no quote"
  if offer.minimum_from is some(name) {
    "{offer.billed_grams} by {name}"
  } else {
    "{offer.billed_grams}"
  }
}
