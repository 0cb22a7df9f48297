// Compares the package with the plain version on many trials, and on the largest card that it
// takes.

import parallel
import random
import ../bench/shipper { Day }
import ../parcels {
  Cents, Chooser, Grams, Margin, Parcel, RateCard, Service, Side, Surcharge, ZoneAmount, ZoneRate,
}
import ./trials { Trial }

// Every zone has the most prices that it may, and the card has the most surcharges.
fn largest_trial(side_step: Side) -> Trial {
  rates = List.filled_by(256, zone => {
    prices = List.filled_by(65_535, step => Cents(16_777_214 - 256 * step - zone))
    ZoneRate { zone: u8(zone), days: u8(zone), prices }
  })

  surcharges = List.filled_by(32, index => {
    Surcharge { name: "fee {index}", cents: 16_777_214, over: [:weight(u32(index) << 27)] }
  })

  card = RateCard {
    carrier: "Heron",
    divisor: 65_535,
    weight_step: 65_536,
    side_step,
    surcharges,
    fuel: 10_000,
    services: [Service { name: "Freight", rates }],
  }

  var rng = random.new(1)
  var batch = List.filled_by(100_000, _ => {
    var sides = [Side(1); 3]
    for edit side in sides { side = Side(1 + rng.below(65_535)) }
    grams = Grams(1 + rng.below(0xffff_ffff))
    Parcel { sides, grams, zone: u8(rng.below(256)), deadline: u8(rng.below(256)) }
  })

  // The last price of the last zone, a gram more than that, and the largest parcel of all.
  for grams in [0xffff_0000, 0xffff_0001, 0xffff_ffff] {
    batch.push(Parcel { sides: [65_535; 3], grams: Grams(grams), zone: 255, deadline: 255 })
  }

  Trial { cards: [card], margin: Margin { grams: 1 << 26 }, batch }
}

// The same with every term on every surcharge, and an amount for every zone. Its prices fall as the
// weight rises, so each minimum undercuts every lighter step.
fn with_terms(take trial: Trial) -> Trial {
  for index in 0..32 {
    edit surcharge = trial.cards[0].surcharges[index]
    surcharge.homes_only = index % 3 == 0
    surcharge.group = "group {index % 5}"
    surcharge.minimum_grams = u32(index + 1) * 134_000_000
    surcharge.zone_amounts = List.filled_by(256, zone => {
      ZoneAmount { zone: u8(zone), cents: Cents(16_777_214 - (zone + 1) * index % 7) }
    })
  }

  for edit parcel in trial.batch { parcel.to_home = parcel.sides[0] % 2 == 0 }
  trial
}

fn agrees(name: Str, trial: Trial) -> Bool {
  index = trial.first_difference() else return true
  Log.line("in trial {name}, parcel {index} differs from the plain version")
  false
}

// Several callers use one Chooser at the same time, each for a batch that's shared among cores too.
fn agrees_when_shared(day: Day) -> Bool {
  chooser = Chooser(day.cards)
  differences = parallel.map(day.parcels.chunks(5_000).list(), batch => {
    Trial { cards: day.cards, margin: Margin {}, batch }.first_difference_with(chooser)
  })

  differences.all(difference => difference is none)
}

fn main() -> u8 {
  for seed in 0..20_000 {
    if not agrees("{seed}", Trial(u64(seed))) { return 1 }
  }

  for seed in 0..20 {
    days = [0, 2].map(rounding => Day(u64(seed), 40_000, rounding))
    if days.all(day => agrees_when_shared(day) and agrees_when_shared(day.with_terms())) {
      continue
    }

    Log.line("on day {seed}, a parcel differs from the plain version")
    return 1
  }

  for side_step in [1, 10, 65_534] {
    if not agrees("largest at {side_step} mm", largest_trial(Side(side_step))) { return 1 }
  }

  if not agrees("largest with terms", with_terms(largest_trial(10))) { return 1 }

  // At 100% no item has a fraction of a cent, so nothing would be shared out.
  var uneven = largest_trial(1)
  uneven.cards[0].fuel = 9_999
  if not agrees("largest at 99.99% fuel", uneven) { return 1 }
  0
}
