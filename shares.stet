// Shares a price's fuel out among its items, so that they add up to its total with no line for
// fuel.

import ./cards { BasisPoints, Cents }

// The item at this position with its fuel included. Each is rounded down, and the cents that the
// total has left over go to those that lost the most, and to the first of equals.
pub fn with_fuel(amounts: [Cents], fuel: BasisPoints, index: Size) -> Int {
  proved require index < amounts.size

  ours = fraction(amounts[index], fuel)
  var lost = 0, ahead = 0
  for at, amount in amounts {
    theirs = fraction(amount, fuel)
    lost += theirs
    if theirs > ours or (theirs == ours and at < index) { ahead += 1 }
  }

  spare_cents = (lost + 5_000) / 10_000
  Int(amounts[index]) + Int(amounts[index]) * fuel / 10_000 + Int(ahead < spare_cents)
}

// What rounding an amount's fuel down loses, in ten-thousandths of a cent.
fn fraction(amount: Cents, fuel: BasisPoints) -> Int { Int(amount) * fuel % 10_000 }
