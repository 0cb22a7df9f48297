// Compares the package with the plain version on many trials, and on the largest card that it
// takes.

import parallel
import random
import ../bench/shipper { Day }
import ../parcels {
  Cents, Chooser, Grams, Margin, Parcel, RateCard, Service, Side, Surcharge, ZoneRate,
}
import ./trials { Trial }

// Every zone has the most prices that it may, and the card has the most surcharges.
fn largest_trial(side_step: Side) -> Trial {
  rates = List.filled_by(256, zone => {
    prices = List.filled_by(65_535, step => Cents(16_777_214 - 256 * step - zone))
    ZoneRate { zone: u8(zone), days: u8(zone), prices }
  })

  surcharges = List.filled_by(32, index => {
    Surcharge { name: "fee {index}", cents: 16_777_214, over: [:weight(u32(index) << 27)] }
  })

  card = RateCard {
    carrier: "Heron",
    divisor: 65_535,
    weight_step: 65_536,
    side_step,
    surcharges,
    fuel: 10_000,
    services: [Service { name: "Freight", rates }],
  }

  var rng = random.new(1)
  var batch = List.filled_by(100_000, _ => {
    var sides = [Side(1); 3]
    for edit side in sides { side = Side(1 + rng.below(65_535)) }
    grams = Grams(1 + rng.below(0xffff_ffff))
    Parcel { sides, grams, zone: u8(rng.below(256)), deadline: u8(rng.below(256)) }
  })

  // The last price of the last zone, a gram more than that, and the largest parcel of all.
  for grams in [0xffff_0000, 0xffff_0001, 0xffff_ffff] {
    batch.push(Parcel { sides: [65_535; 3], grams: Grams(grams), zone: 255, deadline: 255 })
  }

  Trial { cards: [card], margin: Margin { grams: 1 << 26 }, batch }
}

fn agrees(name: Str, trial: Trial) -> Bool {
  index = trial.first_difference() else return true
  Log.line("in trial {name}, parcel {index} differs from the plain version")
  false
}

// Several callers use one Chooser at the same time, each for a batch that's shared among cores too.
fn agrees_when_shared(seed: u64, rounding: Int) -> Bool {
  day = Day(seed, 40_000, rounding)
  chooser = Chooser(day.cards)
  differences = parallel.map(day.parcels.chunks(5_000).list(), batch => {
    Trial { cards: day.cards, margin: Margin {}, batch }.first_difference_with(chooser)
  })

  differences.all(difference => difference is none)
}

fn main() -> u8 {
  for seed in 0..20_000 {
    if not agrees("{seed}", Trial(u64(seed))) { return 1 }
  }

  for seed in 0..20 {
    if agrees_when_shared(u64(seed), 0) and agrees_when_shared(u64(seed), 2) { continue }
    Log.line("on day {seed}, a parcel differs from the plain version")
    return 1
  }

  for side_step in [1, 10, 65_534] {
    if not agrees("largest at {side_step} mm", largest_trial(Side(side_step))) { return 1 }
  }

  0
}
