import ./cards { BasisPoints, Grams, Parcel, Side, Surcharge }

fn table_of(take surcharges: List<Surcharge>, fuel: BasisPoints) -> FeeTable {
  card = RateCard {
    carrier: "Heron",
    divisor: none,
    weight_step: 1,
    surcharges,
    fuel,
    services: [],
  }

  FeeTable(card)
}

// The surcharges that were charged, those that were narrow, and the total.
fn bill(
  fees: FeeTable,
  base: u32,
  length: Side,
  grams: Grams,
  margin: Margin = Margin {},
) -> (u32, u32, u32) {
  var block = Block<1> {}
  block.load(0, Parcel { sides: [100, length, 100], grams, zone: 1, deadline: 1 })
  block.measure()
  extras = fees.extras(block, block.trimmed(margin))
  expect fees.extras_alone(block) == (extras.step[0], extras.cents[0])
  subtotal = base + extras.cents[0]
  total = subtotal + fees.fuel_on(subtotal)
  expect total_with_fuel(subtotal, fees.fuel) == total
  (extras.charged[0], extras.narrow[0], total)
}

const handling = Surcharge {
  name: "Handling",
  cents: 1_000,
  over: [:longest_side(1_200), :weight(25_000)],
}

const large = Surcharge { name: "Large", cents: 5_000, over: [:length_plus_girth(2_000)] }

test "a surcharge starts just over its limit, and is narrow up to the margin" {
  fees = table_of([handling, large], 0)
  expect bill(fees, 700, 1_200, 25_000) == (0b00, 0b00, 700)
  expect bill(fees, 700, 1_201, 25_000) == (0b01, 0b01, 1_700)
  expect bill(fees, 700, 1_220, 25_500) == (0b01, 0b01, 1_700)
  expect bill(fees, 700, 1_221, 25_000) == (0b01, 0b00, 1_700)
  expect bill(fees, 700, 1_201, 25_501) == (0b01, 0b00, 1_700)
  expect bill(fees, 700, 1_601, 25_000) == (0b11, 0b10, 6_700)
}

test "no surcharge is narrow with no margin, and all are with the widest" {
  no_margin = Margin { millimeters: 0, grams: 0 }
  widest = Margin { millimeters: 0xffff_ffff, grams: 0xffff_ffff }
  expect bill(table_of([handling], 0), 0, 1_201, 1, no_margin) == (1, 0, 1_000)
  expect bill(table_of([handling], 0), 0, 65_535, 0xffff_ffff, widest) == (1, 1, 1_000)
}

test "the dearest possible bill doesn't wrap" {
  dearest = Surcharge { name: "Any", cents: max_cents, over: [:weight(1)] }
  fees = table_of(List.filled(max_surcharges, dearest), 10_000)
  expect bill(fees, max_cents, 1, 2) == (0xffff_ffff, 0xffff_ffff, 2 * 33 * 16_777_214)
}

// The fraction of a cent repeats every 10,000 subtotals, and the float's error is greatest at the
// top.
test "fuel rounds as whole numbers do" (fuel: BasisPoints) {
  fees = table_of([], fuel)
  for offset in 0..10_000 {
    for subtotal in [offset, max_subtotal - offset] {
      expect fees.fuel_on(u32(subtotal)) == (subtotal * fuel + 5_000) / 10_000
    }
  }
}
