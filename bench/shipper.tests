import ../parcels { Margin }
import ../tests/trials { Trial }

test "a shipper's quotes match the plain version" (seed: u64) {
  var day = Day(seed, 300, rounding: each(0, 2))
  if each(false, true) { day = day.with_terms() }
  expect Trial { cards: day.cards, margin: Margin {}, batch: day.parcels }.first_difference()
    is none
}
