// How a parcel's surcharges compare with its card's charted fees.

part of flats

// A parcel that triggers only charted fees pays what the probe does, and none of it narrowly. It's
// billed by its own weight and size if those meet their minimums.
pub proof fn flat_fees_are_all(card: RateCard, margin: Margin, shape: Shape, address: Address) {
  spec rounded = shape.rounded(card.side_step)
  spec steps = rounded.steps(card.weight_step, card.divisor)

  require shape.is_real(), probe(card).billed_steps(card, address) <= steps
  require every surcharge in card.surcharges { is_foreseen(card, surcharge, rounded) }

  claim fees.charged_bits(card, rounded, address) == fees.charged_bits(card, probe(card), address)
  claim rounded.extra_cents(card.surcharges, address)
    == probe(card).extra_cents(card.surcharges, address)
  claim fees.narrow_bits(card, margin, shape, address) == 0
  claim rounded.billed_steps(card, address) == steps and rounded.raised_by(card, address) is none

  rules.smaller_passes_more(
    probe(card),
    shape.trimmed(margin).rounded(card.side_step),
    card.surcharges,
  )
  fees.same_triggers_are_charged_alike(
    card,
    shape.rounded(card.side_step),
    address,
    probe(card),
    address,
  )

  narrow = fees.narrow_bits(card, margin, shape, address)
  prove every i in 0..max_surcharges { not has_bit(narrow, i) }
}

// There are no charted fees to pay if a parcel pays nothing, or if the card has none.
pub proof fn none_is_charged(card: RateCard, shape: Shape, address: Address) {
  require probe(card).fits_in(shape), card.surcharges.size <= max_surcharges
  require fees.charged_bits(card, shape, address) == 0
    or every surcharge in card.surcharges { probe(card).is_within(surcharge.over) }
  claim fees.charged_bits(card, probe(card), address) == 0

  rules.smaller_passes_more(probe(card), shape, card.surcharges)
  prove every i in 0..card.surcharges.size {
    not probe(card).pays(card.surcharges, i, address)
  } by {
    paid = shape.paid_for(card.surcharges, i, address)
    prove has_bit(fees.charged_bits(card, shape, address), paid)
      == shape.pays(card.surcharges, paid, address)
  }
}

proof fn probe_pays_nothing(card: RateCard, address: Address, count: Int) {
  require not has_charted_fee(card), 0 <= count <= card.surcharges.size
  claim probe(card).first_cents(card.surcharges, address, count) == 0
  claim fees.charged_bits(card, probe(card), address) == 0
  claim probe(card).billed_steps(card, address) == 1

  if count > 0 { probe_pays_nothing(card, address, count - 1) }
}
