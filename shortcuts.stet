// Quick ways to add up the surcharges of a card that uses none of the four terms. A parcel then
// pays each one that it's over a limit of, at one amount, so there are no zones or rivals to look
// up. FeeTable's general way gives the same cents, and these are only here for speed.

part proofs/shortcuts

import ./blocks { Block, Ceilings, fits_a_lane }
import ./cards { Address, Cents, RateCard, Surcharge, has_terms, max_surcharges, uses_terms }
import ./rules { Shape }

// `amounts` and `bundles` are the same surcharges, in the forms for a block and for a single
// parcel.
pub type Shortcut {
  amounts: List<Cents>,
  bundles: List<Bundle>,
  pub readonly card: ProofOnly<RateCard>,
}
  claim every surcharge in @card.surcharges { not has_terms(surcharge) }
  claim @amounts.size == @card.surcharges.size <= max_surcharges
  claim every i, amount in @amounts { amount == @card.surcharges[i].cents }
  claim @bundles.size == @amounts.size.ceil_div(bundle_size)
  claim every i, bundle in @bundles { bundle.stands_for(bundle_of(@card.surcharges, i)) }

const bundle_size = 8

type Bundle { ceilings: Ceilings<bundle_size>, cents: [Cents; bundle_size] }

// Returns none if the card uses a term.
pub fn for_card(card: RateCard) -> Shortcut? {
  proved require card.surcharges.size <= max_surcharges
  claim if result is some(shortcut) { shortcut.card == card }

  if uses_terms(card) { return none }
  Shortcut {
    amounts: card.surcharges.map(surcharge => surcharge.cents),
    bundles: List.filled_by(card.surcharges.size.ceil_div(bundle_size), number => {
      Bundle(card.surcharges.chunk_up_to(number, bundle_size))
    }),
    card: proof_only(card),
  }
}

fn Bundle.new(surcharges: [Surcharge]) -> Bundle {
  proved require surcharges.size <= bundle_size
  claim result.stands_for(surcharges)

  var bundle = Bundle { ceilings: Ceilings(), cents: [0; bundle_size] }
  for k, surcharge in surcharges {
    invariant every j in 0..bundle_size {
      every shape: Shape {
        if fits_a_lane(shape) {
          bundle.ceilings.admit(j, shape) == (j >= k or shape.is_within(surcharges[j].over))
        }
      }
    }

    bundle.ceilings.add(k, surcharge.over)
    bundle.cents[k] = surcharge.cents
  }

  bundle
}

// The cents that each lane pays. `over` has a bit for each surcharge that it's over a limit of.
pub inline fn Shortcut.cents_for<n>(self, over: [u32; n], block: Block<n>) -> [u32; n] {
  spec surcharges = @card.surcharges
  proved require every k in 0..n {
    every i in 0..surcharges.size {
      has_bit(over[k], i) == block.shape(k).pays(surcharges, i, block.address(k))
    }
  }

  claim every k in 0..n {
    result[k] == block.shape(k).extra_cents(surcharges, block.address(k))
  }

  var cents = [u32(0); n]
  for index, amount in @amounts {
    invariant every k in 0..n {
      cents[k] == block.shape(k).first_cents(surcharges, block.address(k), index)
    }

    // This never wraps, and `+%` only spares it a test in each lane.
    bit = u32(1) << index
    for k in 0..n {
      cents[k] = if (over[k] & bit) != 0 { cents[k] +% amount } else { cents[k] }
    }
  }

  cents
}

// The same for a single parcel. It would leave all but one lane empty, so this puts a surcharge in
// each lane instead.
pub inline fn Shortcut.cents_alone(self, parcel: Block<1>) -> u32 {
  proved require parcel.is_measured()
  claim result == parcel.shape(0).extra_cents(@card.surcharges, parcel.address(0))

  spec (surcharges, shape, address) = (@card.surcharges, parcel.shape(0), parcel.address(0))
  var cents: u32 = 0
  for number, bundle in @bundles {
    invariant cents
      == termless_cents(shape, surcharges[..min(number * bundle_size, surcharges.size)])

    spec members = bundle_of(surcharges, number)
    excess = bundle.ceilings.excess(parcel)
    var sum: u32 = 0
    for k in 0..bundle_size {
      invariant sum == termless_cents(shape, members[..min(k, members.size)])

      sum += if excess[k] != 0 { bundle.cents[k] } else { 0 }
    }

    cents += sum
  }

  proof termless_fees_add_up(shape, surcharges, address, surcharges.size)
  cents
}
