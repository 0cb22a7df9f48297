// Works out one card's billed weights for a block of parcels, with its surcharges' minimums.

part proofs/weights

import ./blocks { Block, Scale, Step }
import ./cards { Address, Grams, RateCard, Surcharge, max_prices, max_surcharges }
import ./rules { Shape }

// The position of the surcharge whose minimum raised a billed weight, or `not_raised`.
pub type Raiser = u32 where it <= max_surcharges
pub const not_raised: Raiser = max_surcharges

pub spec fn raiser_position(raiser: Int) -> Int? {
  if raiser == not_raised { none } else { raiser }
}

pub spec fn bit_at(position: Int?) -> u32 {
  opaque

  claim every i in 0..max_surcharges { has_bit(result, i) == (position == i) }
  claim if position is none { result == 0 }

  if position is some(at) and 0 <= at < max_surcharges { u32(1) << at } else { 0 }
}

// The raiser's bit among its card's surcharges, or 0 if nothing raised the weight.
pub inline fn bit_of(raiser: Raiser) -> u32 {
  claim result == bit_at(raiser_position(raiser))

  if raiser == not_raised { 0 } else { u32(1) << raiser }
}

// There's a minimum for each surcharge, or none at all if no surcharge has one.
pub type Weigher { scale: Scale, minimums: List<Minimum>, pub readonly card: ProofOnly<RateCard> }
  claim @scale.is_for(@card) and @card.surcharges.size <= max_surcharges
  claim @minimums.size == @card.surcharges.size
    or (@minimums.is_empty() and every each in @card.surcharges { each.minimum_grams == 0 })
  claim every i, minimum in @minimums {
    minimum.grams == @card.surcharges[i].minimum_grams
      and minimum.step == step_for(minimum.grams, @card.weight_step)
  }

data Minimum { grams: u32, step: Step }

pub fn Weigher.new(card: RateCard) -> Weigher {
  proved require card.surcharges.size <= max_surcharges
  claim result.card == card

  var minimums = card.surcharges.map(surcharge => Minimum {
    grams: surcharge.minimum_grams,
    step: step_for(surcharge.minimum_grams, card.weight_step),
  })

  if minimums.all(minimum => minimum.grams == 0) { minimums = [] }
  Weigher { scale: Scale(card), minimums, card: proof_only(card) }
}

// The position in a price list for this minimum, or `max_prices` if no list is that long.
fn step_for(grams: u32, weight_step: Grams) -> Step {
  Step((Int(grams).ceil_div(weight_step) - 1).clamp(0, max_prices))
}

// `step` is one less than the number of steps that are billed, or `max_prices` if it's that heavy.
pub data Weights<n> { step: [Step; n], raised_by: [Raiser; n] }

pub spec fn are_billed(
  step: Int,
  raised_by: Int,
  card: RateCard,
  shape: Shape,
  address: Address,
) -> Bool {
  step == min(shape.billed_steps(card, address) - 1, max_prices)
    and (step == max_prices or raiser_position(raised_by) == shape.raised_by(card, address))
}

// Whether bit n is set just if the parcel triggers surcharge n.
pub spec fn are_triggers(
  bits: u32,
  surcharges: [Surcharge],
  shape: Shape,
  address: Address,
) -> Bool {
  opaque

  every i in 0..max_surcharges {
    has_bit(bits, i) == (i < surcharges.size and shape.triggers(surcharges[i], address))
  }
}

// One less than the number of steps that cover a parcel, without any minimum.
pub inline fn Weigher.step_alone(self, parcel: Block<1>) -> Step {
  proved require parcel.is_measured()
  claim result == min(parcel.shape(0).steps(@card.weight_step, @card.divisor) - 1, max_prices)

  parcel.step_on(0, @scale)
}

pub inline fn Weigher.weigh<n>(self, block: Block<n>, triggered: [u32; n]) -> Weights<n> {
  proved require block.is_measured() and every k in 0..n {
    are_triggers(triggered[k], @card.surcharges, block.shape(k), block.address(k))
  }

  claim every k in 0..n {
    are_billed(result.step[k], result.raised_by[k], @card, block.shape(k), block.address(k))
  }

  var step = [Step(0); n], raised_by = [not_raised; n]
  for k in 0..n { step[k] = block.step_on(k, @scale) }

  if @minimums.is_empty() { return Weights { step, raised_by } }

  // Two minimums may round to the same step, so it's their grams that are compared.
  var grams = [u32(0); n], least = [Step(0); n]
  for index, minimum in @minimums {
    invariant every k in 0..n {
      @is_strictest(grams[k], least[k], raised_by[k], block.shape(k), block.address(k), index)
    }

    if minimum.grams == 0 { continue }
    for k in 0..n {
      invariant every j in 0..n {
        count = if j < k { index + 1 } else { index }
        @is_strictest(grams[j], least[j], raised_by[j], block.shape(j), block.address(j), count)
      }

      is_triggered = (triggered[k] & (u32(1) << index)) != 0
      prove is_triggered == block.shape(k).triggers(@card.surcharges[index], block.address(k))
      is_stricter = is_triggered & (minimum.grams > grams[k])
      grams[k] = if is_stricter { minimum.grams } else { grams[k] }
      least[k] = if is_stricter { minimum.step } else { least[k] }
      raised_by[k] = if is_stricter { Raiser(index) } else { raised_by[k] }
    }
  }

  var billed = Weights { step, raised_by }
  for k in 0..n {
    billed.raised_by[k] = if least[k] > step[k] { raised_by[k] } else { not_raised }
    billed.step[k] = max(step[k], least[k])
    proof @greater_is_billed(
      step[k],
      grams[k],
      least[k],
      raised_by[k],
      block.shape(k),
      block.address(k),
    )
  }

  billed
}
