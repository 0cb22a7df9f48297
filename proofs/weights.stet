// Why the greatest minimum that a Weigher finds gives the billed weight.

part of weights

// Whether these are the grams, the step and the position of the greatest minimum that the parcel
// triggers among the first `count` surcharges.
spec fn Weigher.is_strictest(
  self,
  grams: u32,
  step: Step,
  raiser: Raiser,
  shape: Shape,
  address: Address,
  count: Int,
) -> Bool {
  require 0 <= count <= @card.surcharges.size

  raiser_position(raiser) == shape.strictest(@card.surcharges, address, count)
    and grams == rules.minimum_at(@card.surcharges, raiser_position(raiser))
    and step == step_for(grams, @card.weight_step)
}

proof fn Weigher.greater_is_billed(
  self,
  own: Step,
  grams: u32,
  least: Step,
  raiser: Raiser,
  shape: Shape,
  address: Address,
) {
  require own == min(@scale.steps(shape) - 1, max_prices)
  require @is_strictest(grams, least, raiser, shape, address, @card.surcharges.size)
  claim are_billed(
    max(own, least),
    if least > own { raiser } else { not_raised },
    @card,
    shape,
    address,
  )
}
