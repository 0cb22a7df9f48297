// Quotes four parcels with two made-up carriers.

import parcels { Cents, Chooser, Parcel, Quote, RateCard, Service, Surcharge, ZoneRate }

// A price for each half kilogram, up to 30 kg. A real program would read these from the carrier.
fn rate(zone: u8, days: u8, first: Int, per_step: Int) -> ZoneRate {
  ZoneRate { zone, days, prices: List.filled_by(60, step => Cents(first + per_step * step)) }
}

fn rate_cards() -> List<RateCard> {
  heron = RateCard {
    carrier: "Heron",
    divisor: 5_000,
    weight_step: 500,
    surcharges: [
      Surcharge { name: "Long", cents: 900, over: [:longest_side(1_200)] },
      Surcharge { name: "Heavy", cents: 1_500, over: [:weight(20_000)] },
    ],
    fuel: 1_250,
    services: [
      Service {
        name: "Ground",
        limits: [:longest_side(1_750), :length_plus_girth(3_000)],
        rates: [rate(1, 3, 520, 20), rate(2, 5, 640, 30)],
      },
      Service {
        name: "Express",
        limits: [:longest_side(1_500)],
        rates: [rate(1, 1, 1_400, 60), rate(2, 2, 1_800, 90)],
      },
    ],
  }

  otter = RateCard {
    carrier: "Otter",
    divisor: none,
    weight_step: 500,
    services: [
      Service {
        name: "Bike",
        limits: [:longest_side(600), :weight(5_000)],
        rates: [rate(1, 1, 850, 25)],
      },
    ],
  }

  [heron, otter]
}

fn dollars(cents: Int) -> Text { "${cents / 100}.{(cents % 100).zero_pad(2)}" }

fn print_item(name: Str, cents: Int, remark: Str = "") {
  Console.print("  {name.pad_end(6)}{dollars(cents).pad_start(8)}{remark}")
}

fn print_quote(name: Str, quote: Quote) {
  days = quote.days.with_noun("day", "days")
  Console.print("{name}: {quote.carrier} {quote.service}, {days}, billed as {quote.billed_grams} g")
  print_item("Base", quote.base)
  for charge in quote.surcharges() {
    print_item(charge.name, charge.cents, if charge.is_narrow { "  (only just)" } else { "" })
  }

  if quote.fuel > 0 { print_item("Fuel", quote.fuel) }
  print_item("Total", quote.total)
}

fn main() {
  names = ["Pillows", "Skis", "Cake", "Canoe"]
  batch = [
    Parcel { sides: [400, 700, 300], grams: 1_800, zone: 2, deadline: 5 },
    Parcel { sides: [150, 100, 1_210], grams: 4_200, zone: 1, deadline: 4 },
    Parcel { sides: [300, 300, 150], grams: 1_500, zone: 1, deadline: 1 },
    Parcel { sides: [4_500, 900, 400], grams: 28_000, zone: 1, deadline: 9 },
  ]

  chooser = Chooser(rate_cards())
  quotes = chooser.choose(batch)
  for index, name in names {
    match quotes.for_parcel(index) {
      some(quote) => print_quote(name, quote)
      none => Console.print("{name}: no service can deliver it in time")
    }
  }
}
