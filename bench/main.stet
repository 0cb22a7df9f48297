// Times a million parcels against five cards of three services each, beside the plain version, and
// fails if any quote differs from the plain one.

import random { Rng }
import ../parcels {
  BasisPoints, Cents, Chooser, Divisor, Grams, Limit, Margin, Parcel, Quotes, RateCard, Service,
  Side, Surcharge, ZoneRate,
}
import ../tests/plain
import ../tests/trials { Trial }

fn service(edit rng: Rng, speed: Int) -> Service {
  rates = List.filled_by(8, distance => {
    first = 500 + 400 * speed + 60 * distance + rng.below(200)
    per_step = 20 + 25 * speed + 5 * distance + rng.below(15)
    prices = List.filled_by(140, step => Cents(first + per_step * step))
    ZoneRate { zone: u8(distance + 1), days: u8(1 + (2 - speed) * (2 + distance) / 3), prices }
  })

  limits: List<Limit> = [
    :longest_side(u32(1_200 + rng.below(1_500))),
    :length_plus_girth(u32(3_000 + rng.below(1_200))),
    :weight(u32(30_000 + rng.below(40_000))),
  ]

  Service { name: "speed {speed}", limits, rates }
}

fn card(edit rng: Rng, number: Int) -> RateCard {
  awkward: List<Limit> = [:longest_side(u32(1_000 + rng.below(200))), :middle_side(600)]
  RateCard {
    carrier: "carrier {number}",
    divisor: Divisor(4_000 + 1_000 * rng.below(3)),
    weight_step: 500,
    surcharges: [
      Surcharge { name: "Awkward", cents: 1_200, over: awkward },
      Surcharge { name: "Heavy", cents: 1_800, over: [:weight(u32(20_000 + rng.below(5_000)))] },
      Surcharge { name: "Large", cents: 6_000, over: [:length_plus_girth(2_600)] },
    ],
    fuel: BasisPoints(1_000 + rng.below(800)),
    services: List.filled_by(3, speed => service(edit rng, speed)),
  }
}

fn parcel(edit rng: Rng) -> Parcel {
  var sides = [Side(50 + rng.below(1_250)), Side(50 + rng.below(650)), Side(10 + rng.below(450))]
  rng.shuffle(edit sides)
  grams = Grams(1 + rng.below(30_000))
  Parcel { sides, grams, zone: u8(1 + rng.below(8)), deadline: u8(1 + rng.below(7)) }
}

fn spend(quotes: Quotes) -> Int {
  var cents = 0
  for index in 0..quotes.size { cents += quotes.for_parcel(index)?.total else 0 }
  cents
}

// Prints the best of five runs. It prints `work`'s answer too, so that the work can't be dropped.
fn report(label: Str, count: Int, work: fn() -> Int) {
  var best = 1h, answer = 0
  for _ in 0..5 {
    start = Clock.monotonic()
    answer = work()
    best = min(best, Clock.monotonic() - start)
  }

  nanoseconds = 1_000.0 * F64(best.micros()) / F64(count)
  Console.print("{label.pad_end(32)}{nanoseconds.to_fixed(1).pad_start(7)} ns a parcel ({answer})")
}

fn main() -> u8 {
  var rng = random.new(1)
  cards = List.filled_by(5, number => card(edit rng, number))
  batch = List.filled_by(1_000_000, _ => parcel(edit rng))
  chooser = Chooser(cards)

  report("plain", batch.size, () => {
    batch.sum(each => plain.choose(cards, Margin {}, each)?.offer.total else 0)
  })

  for size in [1, 1_000, 1_000_000] {
    report("batches of {size}", batch.size, () => {
      var quoted = 0
      for part in batch.chunks(size) {
        quoted += Int(chooser.choose(part).for_parcel(0) is not none)
      }

      quoted
    })
  }

  report("one batch, reading every total", batch.size, () => spend(chooser.choose(batch)))

  trial = Trial { cards, margin: Margin {}, batch }
  index = trial.first_difference() else return 0
  Log.line("parcel {index} differs from the plain version")
  1
}
