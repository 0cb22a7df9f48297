import ./fees

test "a whole cell gives back its offer" (fuel: BasisPoints, cents: u16) {
  highest = Int(max_total) * 10_000 / (10_000 + Int(fuel))
  for subtotal in [Int(cents), highest - cents] {
    cell = cell_for(u32(fees.total_with_fuel(u32(subtotal), fuel)), 127, 62)
    expect is_whole(cell) and service_in(cell) == 127 and days_in(cell) == 62
    expect total_in(cell) == subtotal + (subtotal * fuel + 5_000) / 10_000
    expect FuelRemover(fuel).subtotal_in(cell) == subtotal
  }
}

test "a cell isn't whole if a number doesn't fit, and is still taken for an offer" {
  cell = each(
    cell_for(524_287, 0, 1),
    cell_for(500, 128, 1),
    cell_for(500, 0, 63),
    cell_for(33_554_428, 1_000, 255),
  )

  expect not is_whole(cell) and cell < no_offer
  expect priced(cell, 3, 1, 1) == unknown
}

test "a pick holds the first eight surcharges, and no more" (step: Step, charged: u8, narrow: u8) {
  cell = cell_for(500, 2, 3)
  pick = priced(cell, step, charged, narrow)
  expect cell_of(pick) == cell and step_of(pick) == step
  expect charged_in(pick) == charged and narrow_in(pick) == narrow
  expect priced(cell, step, 256 + u32(charged), narrow) == unknown
}

test "a pick that points to a Winner isn't taken for one with no offer" (position: u32, step: u16) {
  pick = pointing_to(position)
  expect not is_whole(cell_of(pick)) and winner_position(pick) == position
  expect winner_position(charted(no_offer, step)) is none
}
