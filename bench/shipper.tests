import ../parcels { Margin }
import ../tests/trials { Trial }

test "a shipper's quotes match the plain version" (seed: u64) {
  day = Day(seed, 300, rounding: each(0, 2))
  expect Trial { cards: day.cards, margin: Margin {}, batch: day.parcels }.first_difference()
    is none
}
