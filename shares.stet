// Shares a price's fuel out among its items, so that they add up to its total with no line for
// fuel.

import ./cards { BasisPoints, max_cents }
import ./rules

// The item at this position with its fuel included. Each is rounded down, and the cents that the
// total has left over go to those that lost the most, and to the first of equals.
pub fn item_with_fuel(amounts: [Int], fuel: BasisPoints, index: Size) -> Int {
  proved require index < amounts.size and every amount in amounts { 0 <= amount <= max_cents }
  spec figures = rules.exact_figures(amounts, fuel)
  claim result == rules.share(figures, index)

  ours = exact(amounts[index], fuel)
  var lost = 0, ahead = 0
  for at, amount in amounts {
    invariant lost == figures[..at].sum(figure => rules.fraction(figure))
    invariant 0 <= lost <= 10_000 * at and ahead == rules.ahead_of(figures, index, at)

    theirs = exact(amount, fuel) % 10_000
    lost += theirs
    if theirs > ours % 10_000 or (theirs == ours % 10_000 and at < index) { ahead += 1 }
  }

  proof rules.fractions_make_spare_cents(figures)
  spare_cents = (lost + 5_000) / 10_000
  ours / 10_000 + Int(ahead < spare_cents)
}

// In ten-thousandths of a cent.
fn exact(amount: Int, fuel: BasisPoints) -> Int {
  proved require 0 <= amount <= max_cents
  claim result == rules.exact_figure(amount, fuel) >= 0

  amount * (10_000 + Int(fuel))
}
