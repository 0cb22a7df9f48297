test "a whole cell gives back its offer" (fuel: BasisPoints, cents: u16) {
  highest = max_total * 10_000 / (10_000 + Int(fuel))
  for base in [Int(cents), highest - cents] {
    cell = cell_for(Cents(base), fuel, 127, 62)
    expect is_whole(cell) and service_in(cell) == 127 and days_in(cell) == 62
    expect total_in(cell) == base + (base * fuel + 5_000) / 10_000
    expect FuelRemover(fuel).base_in(cell) == base
  }
}

test "a cell isn't whole if a number doesn't fit, and is still taken for an offer" {
  cell = each(
    cell_for(524_287, 0, 0, 1),
    cell_for(500, 0, 128, 1),
    cell_for(500, 0, 0, 63),
    cell_for(16_777_214, 10_000, 1_000, 255),
  )

  expect not is_whole(cell) and cell < no_offer
}

test "a pick that points to a Winner isn't taken for one with no offer" (position: u32, step: u16) {
  pick = priced(position)
  expect not is_whole(cell_of(pick)) and position_of(pick) == position
  expect position_of(charted(no_offer, step)) is none
}
