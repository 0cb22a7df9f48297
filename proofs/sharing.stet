// Why the items with fuel included add up to the total, and each is less than a cent out.

part of rules

pub proof fn fractions_make_spare_cents(figures: [Int]) {
  claim spare_cents(figures) == whole_cents(figures.sum(figure => fraction(figure)) + 5_000)

  parts_add_up(figures)
}

proof fn parts_add_up(figures: [Int]) {
  claim figures.sum()
    == 10_000 * figures.sum(figure => whole_cents(figure)) + figures.sum(figure => fraction(figure))
}
