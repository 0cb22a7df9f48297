// The answers here were worked out by hand.

import ./cards { Cents }

fn shared_out(amounts: [Cents], fuel: BasisPoints) -> List<Int> {
  List.filled_by(
    amounts.size,
    index => item_with_fuel(amounts.map(cents => Int(cents)), fuel, index),
  )
}

test "each item goes to its nearest cent if they then add up" {
  expect shared_out([604], 1_000) == [664]
  expect shared_out([605], 1_000) == [666]
  expect shared_out([603, 903, 309, 209], 1_000) == [663, 993, 340, 230]
}

test "if the nearest cents fall short of the total, the item that lost the most goes up" {
  expect shared_out([603, 904, 302], 1_000) == [663, 995, 332]
}

test "if they come to more than the total, the item that gained the most goes down" {
  expect shared_out([607, 906, 308], 1_000) == [668, 996, 339]
}

test "of items with equal fractions, the first go up" {
  expect shared_out([605, 605], 1_000) == [666, 665]
  expect shared_out([600, 4, 4, 4, 4], 1_000) == [660, 5, 5, 4, 4]
}

test "an item whose figure is a whole cent never takes a spare one" {
  expect shared_out([0, 900, 4, 0, 4], 1_000) == [0, 990, 5, 0, 4]
}

test "the items add up, and each is less than a cent out" (
  amounts: List<Cents>,
  fuel: BasisPoints,
) {
  items = shared_out(amounts, fuel)
  subtotal = amounts.sum(amount => Int(amount))
  expect items.sum() == subtotal + (subtotal * fuel + 5_000) / 10_000
  for index, amount in amounts {
    expect (items[index] * 10_000 - Int(amount) * (10_000 + Int(fuel))).abs() < 10_000
  }
}
