// The laws' own way of measuring: what a carrier would find with a tape and a scale. It takes only
// two records from rules.stet, and never sorts the sides, so that a slip there can't hide here.

import ../parcels { Grams, Limit, Margin, Parcel, RateCard, Side, Surcharge }
import ../rules { Line, Price }

// Whether the two differ only in the order of their sides.
pub spec fn is_turned(parcel: Parcel, other: Parcel) -> Bool {
  (a, b, c) = (parcel.sides[0], parcel.sides[1], parcel.sides[2])
  orders = [[a, b, c], [a, c, b], [b, a, c], [b, c, a], [c, a, b], [c, b, a]]
  any sides in orders { other == Parcel { ..parcel, sides } }
}

// The sides, as a tape shows them that's only marked at each step.
pub spec fn taped(parcel: Parcel, step: Side) -> (Int, Int, Int) {
  opaque

  (a, b, c) = (Int(parcel.sides[0]), Int(parcel.sides[1]), Int(parcel.sides[2]))
  (a.round_up(step), b.round_up(step), c.round_up(step))
}

// Whether the carrier would find the parcel within the limit.
pub spec fn passes(parcel: Parcel, step: Side, limit: Limit) -> Bool {
  (a, b, c) = taped(parcel, step)
  match limit {
    :longest_side(most) => a <= most and b <= most and c <= most
    :middle_side(most) => Int(a <= most) + Int(b <= most) + Int(c <= most) >= 2
    :shortest_side(most) => a <= most or b <= most or c <= most
    :girth(most) => 2 * min(a + b, min(a + c, b + c)) <= most
    :length_plus_girth(most) => 2 * (a + b + c) - max(a, max(b, c)) <= most
    :weight(most) => parcel.grams <= most
  }
}

// Whether this many grams would cover the parcel's real weight, and its bulk by the card's tape.
pub spec fn covers(grams: Int, parcel: Parcel, card: RateCard) -> Bool {
  (a, b, c) = taped(parcel, card.side_step)
  grams >= parcel.grams
    and if card.divisor is some(bulk) { grams * bulk >= a * b * c } else { true }
}

// The parcel with the margin taken off each side and off its weight, as far as a real one can go.
pub spec fn repacked(parcel: Parcel, margin: Margin) -> Parcel {
  (a, b, c) = (parcel.sides[0], parcel.sides[1], parcel.sides[2])
  sides = [trimmed(a, margin), trimmed(b, margin), trimmed(c, margin)]
  Parcel { ..parcel, sides, grams: Grams(max(Int(parcel.grams) - margin.grams, 1)) }
}

spec fn trimmed(side: Side, margin: Margin) -> Side { Side(max(Int(side) - margin.millimeters, 1)) }

// Whether the carrier would find that the parcel triggers this surcharge.
pub spec fn sets_off(parcel: Parcel, step: Side, surcharge: Surcharge) -> Bool {
  (parcel.to_home or not surcharge.homes_only)
    and any limit in surcharge.over { not passes(parcel, step, limit) }
}

// What the carrier would charge for a surcharge in the parcel's zone.
pub spec fn cost(parcel: Parcel, surcharge: Surcharge) -> Int {
  listed = surcharge.zone_amounts.first_where(amount => amount.zone == parcel.zone)
  listed?.cents else surcharge.cents
}

// Whether the carrier would put the card's surcharge at this position on its invoice.
pub spec fn is_invoiced(parcel: Parcel, card: RateCard, index: Int) -> Bool {
  opaque

  ours = card.surcharges.get(index) else return false
  sets_off(parcel, card.side_step, ours) and every at, other in card.surcharges {
    if ours.group is not none
        and other.group == ours.group
        and sets_off(parcel, card.side_step, other) {
      if at < index {
        cost(parcel, other) < cost(parcel, ours)
      } else {
        cost(parcel, other) <= cost(parcel, ours)
      }
    }
  }
}

// Whether the parcel pays this surcharge, and wouldn't if it were repacked.
pub spec fn repacking_escapes(parcel: Parcel, card: RateCard, margin: Margin, index: Int) -> Bool {
  is_invoiced(parcel, card, index) and not is_invoiced(repacked(parcel, margin), card, index)
}

// Those of the first `count` surcharges that the carrier would invoice, each marked if repacking
// would escape it.
pub spec fn taped_lines(parcel: Parcel, card: RateCard, margin: Margin, count: Int) -> [Line] {
  require 0 <= count <= card.surcharges.size
  claim every line in result {
    any index in 0..count {
      is_invoiced(parcel, card, index)
        and card.surcharges[index].name == line.name
        and line.is_narrow == repacking_escapes(parcel, card, margin, index)
    }
  }

  if count == 0 { return [] }
  (earlier, last) = (taped_lines(parcel, card, margin, count - 1), card.surcharges[count - 1])
  if not is_invoiced(parcel, card, count - 1) { return earlier }
  is_narrow = repacking_escapes(parcel, card, margin, count - 1)
  earlier + [Line { name: last.name, cents: cost(parcel, last), is_narrow }]
}

// Whether the parcel triggers this surcharge, and none with a greater minimum, or an equal one
// that's listed before it.
pub spec fn has_greatest_minimum(parcel: Parcel, card: RateCard, index: Int) -> Bool {
  ours = card.surcharges.get(index) else return false
  sets_off(parcel, card.side_step, ours) and every at, other in card.surcharges {
    if sets_off(parcel, card.side_step, other) {
      if at < index {
        other.minimum_grams < ours.minimum_grams
      } else {
        other.minimum_grams <= ours.minimum_grams
      }
    }
  }
}

// Whether the quote accounts for its last weight step. Either the parcel needs it and no surcharge
// is named, or it doesn't, and the named surcharge's minimum does.
pub spec fn explains_weight(parcel: Parcel, card: RateCard, price: Price) -> Bool {
  lighter = price.billed_grams - card.weight_step
  name = price.minimum_from else return not covers(lighter, parcel, card)
  covers(lighter, parcel, card) and any at, surcharge in card.surcharges {
    surcharge.name.bytes == name
      and surcharge.minimum_grams > lighter
      and has_greatest_minimum(parcel, card, at)
  }
}

// Whether a surcharge is named for the billed weight, and repacking would stop triggering it.
pub spec fn repacking_lifts_minimum(
  parcel: Parcel,
  card: RateCard,
  margin: Margin,
  price: Price,
) -> Bool {
  price.minimum_from is not none and any at, surcharge in card.surcharges {
    has_greatest_minimum(parcel, card, at)
      and not sets_off(repacked(parcel, margin), card.side_step, surcharge)
  }
}
