import ./cards { Divisor, Grams, Side }
import ./tests/plain

const lanes = 32

fn block_with(parcel: Parcel, lane: Size) -> Block<lanes> {
  var block = Block<lanes> {}
  block.load(lane, parcel)
  block.measure()
  block
}

test "a box is measured the same way in every order, and in every lane" {
  sides: [Side; 3] = each(
    [500, 300, 200],
    [500, 200, 300],
    [300, 500, 200],
    [300, 200, 500],
    [200, 500, 300],
    [200, 300, 500],
  )

  for lane in 0..lanes {
    block = block_with(Parcel { sides, grams: 900, zone: 4, deadline: 2 }, lane)
    expect block.measures.map(row => row[lane]) == [500, 300, 200, 1_000, 1_500, 900]
    expect block.volume[lane] == 30_000_000.0 - 0.5
    expect block.zone[lane] == 4 and block.deadline[lane] == 2
  }
}

test "the largest box is measured exactly" {
  block = block_with(Parcel { sides: [65_535; 3], grams: 0xffff_ffff, zone: 0, deadline: 0 }, 0)
  expect (block.volume[0] + 0.5).to_int() == 65_535 * 65_535 * 65_535
  expect block.is_over(0, Bound(:length_plus_girth(327_674)))
  expect not block.is_over(0, Bound(:length_plus_girth(327_675)))
}

test "a parcel is over a limit when the plain version says so" (parcel: Parcel, limit: Limit) {
  is_over = plain.excess(plain.measure(parcel), limit) > 0
  expect block_with(parcel, 7).is_over(7, Bound(limit)) == is_over
}

test "weights round exactly at the edge of a step" (step: Grams, divisor: Divisor, count: u16) {
  scale = Scale(RateCard { carrier: "Heron", divisor, weight_step: step, services: [] })
  for nudge in -1..=1 {
    if Grams.of(Int(count) * step + nudge) is some(grams) {
      expect scale.step_of(less_half(grams), less_half(1)) == Int(grams).ceil_div(step) - 1
    }

    step_volume = Int(step) * divisor
    volume = min(Int(count), (1 << 48) / step_volume) * step_volume + nudge
    if volume >= 1 {
      expect scale.step_of(less_half(1), less_half(u64(volume))) == volume.ceil_div(step_volume) - 1
    }
  }
}
