// How the surcharges of two parcels compare.

part of rules

pub spec fn Shape.fits_in(self, other: Shape) -> Bool {
  @longest <= other.longest
    and @middle <= other.middle
    and @shortest <= other.shortest
    and @grams <= other.grams
}

pub proof fn smaller_passes_more(small: Shape, large: Shape, surcharges: [Surcharge]) {
  require small.fits_in(large)
  claim every surcharge in surcharges {
    if large.is_within(surcharge.over) { small.is_within(surcharge.over) }
  }
}

// Parcels that trigger the same surcharges, at the same amounts, are billed alike for them.
pub proof fn same_triggers_cost_the_same(
  surcharges: [Surcharge],
  a: Shape,
  a_address: Address,
  b: Shape,
  b_address: Address,
  count: Int,
) {
  require 0 <= count <= surcharges.size
  require every surcharge in surcharges {
    a.triggers(surcharge, a_address) == b.triggers(surcharge, b_address)
      and amount_in(surcharge, a_address.zone) == amount_in(surcharge, b_address.zone)
  }

  claim every i in 0..count {
    a.pays(surcharges, i, a_address) == b.pays(surcharges, i, b_address)
  }

  claim a.first_cents(surcharges, a_address, count) == b.first_cents(surcharges, b_address, count)
  claim a.strictest(surcharges, a_address, count) == b.strictest(surcharges, b_address, count)

  if count == 0 { return }
  same_triggers_cost_the_same(surcharges, a, a_address, b, b_address, count - 1)
}

// The best of a triggered surcharge and its triggered rivals among the first `count`.
spec fn Shape.best_of(
  self,
  surcharges: [Surcharge],
  index: Int,
  address: Address,
  count: Int,
) -> Int {
  require 0 <= index < surcharges.size, 0 <= count <= surcharges.size
  claim 0 <= result < surcharges.size
  claim result == index
    or (@triggers(surcharges[result], address)
      and outranks(surcharges, result, index, address.zone))
  claim every rival in 0..count {
    not (@triggers(surcharges[rival], address)
      and outranks(surcharges, rival, result, address.zone))
  }

  if count == 0 { return index }
  (best, last) = (@best_of(surcharges, index, address, count - 1), count - 1)
  wins = @triggers(surcharges[last], address) and outranks(surcharges, last, best, address.zone)
  if wins { last } else { best }
}

// The surcharge that's paid for a triggered one, which is itself or a rival that outranks it.
pub spec fn Shape.paid_for(self, surcharges: [Surcharge], index: Int, address: Address) -> Int {
  opaque

  require 0 <= index < surcharges.size
  claim 0 <= result < surcharges.size
  claim result == index or outranks(surcharges, result, index, address.zone)
  claim if @triggers(surcharges[index], address) { @pays(surcharges, result, address) }

  @best_of(surcharges, index, address, surcharges.size)
}

// Two parcels to one address, of which the larger triggers all that the smaller does.
spec data Pair { small: Shape, large: Shape, surcharges: [Surcharge], address: Address }

spec fn Pair.is_ordered(self) -> Bool {
  every surcharge in @surcharges {
    if @small.triggers(surcharge, @address) { @large.triggers(surcharge, @address) }
  }
}

// What the smaller pays for those of the first `count` surcharges that the larger pays one of the
// first `reach` for.
spec fn Pair.matched(self, count: Int, reach: Int) -> Int {
  require 0 <= count <= @surcharges.size
  claim if reach <= 0 { result == 0 }
  claim if reach >= @surcharges.size { result == @small.first_cents(@surcharges, @address, count) }

  if count == 0 { return 0 }
  (earlier, last) = (@matched(count - 1, reach), count - 1)
  is_matched = @small.pays(@surcharges, last, @address)
    and @large.paid_for(@surcharges, last, @address) < reach
  if is_matched { earlier + amount_in(@surcharges[last], @address.zone) } else { earlier }
}

// Each surcharge that the larger pays stands for at most one of the smaller's, which is no dearer.
// Two would be in one group, and the smaller couldn't pay both.
proof fn Pair.matches_once(self, count: Int, index: Int) {
  require @is_ordered(), 0 <= count <= @surcharges.size, 0 <= index < @surcharges.size

  spec gain = @matched(count, index + 1) - @matched(count, index)
  claim gain == 0 or any i in 0..count {
    @small.pays(@surcharges, i, @address) and @large.paid_for(@surcharges, i, @address) == index
  }

  claim gain <= amount_in(@surcharges[index], @address.zone)
  claim gain == 0 or @large.pays(@surcharges, index, @address)

  if count == 0 { return }
  last = count - 1
  @matches_once(last, index)
}

proof fn Pair.is_covered(self, reach: Int) {
  require @is_ordered(), 0 <= reach <= @surcharges.size
  claim @matched(@surcharges.size, reach) <= @large.first_cents(@surcharges, @address, reach)

  if reach == 0 { return }
  @is_covered(reach - 1)
  @matches_once(@surcharges.size, reach - 1)
}

// Triggering another surcharge may change which of its group is paid, but never for a cheaper one.
pub proof fn smaller_pays_no_more(
  small: Shape,
  large: Shape,
  surcharges: [Surcharge],
  address: Address,
) {
  require small.fits_in(large)
  claim small.extra_cents(surcharges, address) <= large.extra_cents(surcharges, address)

  Pair { small, large, surcharges, address }.is_covered(surcharges.size)
}

// A smaller parcel triggers no new rival, so it escapes a surcharge only by passing its limits.
pub proof fn smaller_keeps_paying(
  small: Shape,
  large: Shape,
  surcharges: [Surcharge],
  index: Int,
  address: Address,
) {
  require small.fits_in(large), 0 <= index < surcharges.size
  claim if large.pays(surcharges, index, address) {
    small.pays(surcharges, index, address) == not small.is_within(surcharges[index].over)
  }
}
