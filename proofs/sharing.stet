// Why the items with fuel included add up to the total, and each is less than a cent out.

part of rules

pub proof fn fractions_make_spare_cents(figures: [Int]) {
  claim spare_cents(figures) == whole_cents(figures.sum(figure => fraction(figure)) + 5_000)

  parts_add_up(figures)
}

proof fn parts_add_up(figures: [Int]) {
  claim figures.sum()
    == 10_000 * figures.sum(figure => whole_cents(figure)) + figures.sum(figure => fraction(figure))
}

pub spec fn goes_before(figures: [Int], first: Int, second: Int) -> Bool {
  require 0 <= first < figures.size, 0 <= second < figures.size

  (a, b) = (fraction(figures[first]), fraction(figures[second]))
  a > b or (a == b and first < second)
}

// Whatever is ahead of a figure is also ahead of those that it goes before, and so is the figure.
proof fn order_is_kept(figures: [Int], first: Int, second: Int, count: Int) {
  require 0 <= first < figures.size, 0 <= second < figures.size, 0 <= count <= figures.size
  claim if goes_before(figures, first, second) {
    ahead_of(figures, first, count) + Int(first < count) <= ahead_of(figures, second, count)
  }

  if count > 0 { order_is_kept(figures, first, second, count - 1) }
}

// How many of the first `count` figures get a cent, if `cents` are shared among the first `size`.
spec fn takers(figures: [Int], size: Int, cents: Int, count: Int) -> Int {
  require 0 <= count <= size <= figures.size

  if count == 0 { return 0 }
  takers(figures, size, cents, count - 1) + Int(ahead_of(figures, count - 1, size) < cents)
}

// If another figure joins and takes a cent, the others share one fewer as they would have before.
proof fn newcomer_takes_its_cent(figures: [Int], last: Int, cents: Int, count: Int) {
  require 0 <= count <= last < figures.size
  claim takers(figures, last + 1, cents, count)
    == takers(figures, last, cents - Int(ahead_of(figures, last, last) < cents), count)

  if count == 0 { return }
  newcomer_takes_its_cent(figures, last, cents, count - 1)

  // The newcomer pushes back just the figures that were at its place or behind it.
  order_is_kept(figures, last, count - 1, last)
}

proof fn every_cent_is_taken(figures: [Int], size: Int, cents: Int) {
  require 0 <= cents <= size <= figures.size
  claim takers(figures, size, cents, size) == cents

  if size == 0 { return }
  last = size - 1
  newcomer_takes_its_cent(figures, last, cents, last)
  every_cent_is_taken(figures, last, cents - Int(ahead_of(figures, last, last) < cents))
}

// Once `given` cents have been shared out, just one figure is next, and it goes before the rest.
pub proof fn one_is_next(figures: [Int], given: Int) {
  require 0 <= given < figures.size

  spec size = figures.size
  claim any next in 0..size {
    ahead_of(figures, next, size) == given and every i in 0..size {
      i == next
        or ahead_of(figures, i, size) < given
        or (ahead_of(figures, i, size) > given and goes_before(figures, next, i))
    }
  }

  every_cent_is_taken(figures, size, given)
  every_cent_is_taken(figures, size, given + 1)
  prove every a in 0..size {
    every b in 0..size {
      if goes_before(figures, a, b) { ahead_of(figures, a, size) < ahead_of(figures, b, size) }
    }
  }
}

// Every figure with a fraction is ahead of one that has none, and makes less than a spare cent.
proof fn whole_figure_waits(figures: [Int], index: Int, count: Int) {
  require 0 <= index < figures.size, 0 <= count <= figures.size, fraction(figures[index]) == 0
  claim figures[..count].sum(figure => fraction(figure)) <= 10_000 * ahead_of(figures, index, count)

  if count > 0 { whole_figure_waits(figures, index, count - 1) }
}

pub proof fn share_is_close(figures: [Int], index: Int) {
  require 0 <= index < figures.size
  claim (10_000 * share(figures, index) - figures[index]).abs() < 10_000

  fractions_make_spare_cents(figures)
  if fraction(figures[index]) == 0 { whole_figure_waits(figures, index, figures.size) }
}

proof fn first_shares_add_up(figures: [Int], items: [Int], count: Int) {
  require 0 <= count <= figures.size == items.size
  require every i, item in items { item == share(figures, i) }
  claim items[..count].sum()
    == figures[..count].sum(figure => whole_cents(figure))
      + takers(figures, figures.size, spare_cents(figures), count)

  if count > 0 { first_shares_add_up(figures, items, count - 1) }
}

proof fn figures_add_up(amounts: [Int], basis_points: Int, count: Int) {
  require 0 <= count <= amounts.size
  claim exact_figures(amounts, basis_points)[..count].sum()
    == exact_figure(amounts[..count].sum(), basis_points)

  if count == 0 { return }
  (figures, last) = (exact_figures(amounts, basis_points), count - 1)
  figures_add_up(amounts, basis_points, last)
}

pub proof fn figures_make_total(amounts: [Int], basis_points: Int) {
  require basis_points >= 0, every amount in amounts { amount >= 0 }

  spec figures = exact_figures(amounts, basis_points)
  claim whole_cents(figures.sum() + 5_000) == amounts.sum() + fuel_on(amounts.sum(), basis_points)
  claim 0 <= spare_cents(figures) <= figures.size

  fractions_make_spare_cents(figures)
  figures_add_up(amounts, basis_points, amounts.size)
}

pub proof fn shares_make_total(amounts: [Int], basis_points: Int) {
  require basis_points >= 0, every amount in amounts { amount >= 0 }
  claim with_fuel(amounts, basis_points).sum()
    == amounts.sum() + fuel_on(amounts.sum(), basis_points)

  figures = exact_figures(amounts, basis_points)
  figures_make_total(amounts, basis_points)
  every_cent_is_taken(figures, figures.size, spare_cents(figures))
  first_shares_add_up(figures, with_fuel(amounts, basis_points), figures.size)
}

// The figures with half a cent or more are ahead of all the others.
proof fn halves_go_first(figures: [Int], index: Int, count: Int) {
  require 0 <= index < figures.size, 0 <= count <= figures.size

  spec halves = figures[..count].sum(figure => whole_cents(figure + 5_000))
    - figures[..count].sum(figure => whole_cents(figure))
  claim if fraction(figures[index]) >= 5_000 {
    ahead_of(figures, index, count) + Int(index < count) <= halves
  } else {
    ahead_of(figures, index, count) >= halves
  }

  if count > 0 { halves_go_first(figures, index, count - 1) }
}

pub proof fn nearest_is_kept(amounts: [Int], basis_points: Int, nearest: [Int]) {
  require basis_points >= 0, every amount in amounts { amount >= 0 }
  require nearest == amounts.map(amount => amount + fuel_on(amount, basis_points))
  require nearest.sum() == amounts.sum() + fuel_on(amounts.sum(), basis_points)
  claim with_fuel(amounts, basis_points) == nearest

  figures = exact_figures(amounts, basis_points)
  figures_make_total(amounts, basis_points)
  prove nearest == figures.map(figure => whole_cents(figure + 5_000))
  prove every i in 0..figures.size { share(figures, i) == nearest[i] } by {
    halves_go_first(figures, i, figures.size)
  }
}
