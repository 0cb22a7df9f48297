// Why a set of bits, and the table of their sums, give the surcharges that a parcel pays.

part of listings

spec fn are_items_for(items: [Item], surcharges: [Surcharge]) -> Bool {
  items.size == surcharges.size and every i, item in items {
    item.name == surcharges[i].name
      and every zone: u8 { item.cents.at(zone) == rules.amount_in(surcharges[i], zone) }
  }
}

pub spec fn Listing.has_items_for(self, marks: Marks) -> Bool {
  every i in 0..mark_count { i < @surcharges.size or not has_bit(marks, i) }
}

// The cents for those of the first `count` items whose bits are set.
spec fn marked_cents(items: [Item], bits: Int, zone: u8, count: Int) -> Int {
  require 0 <= count <= items.size, 0 <= bits < 1 << 32

  if count == 0 { return 0 }
  marked_cents(items, bits, zone, count - 1)
    + if has_bit(u64(bits), count - 1) { Int(items[count - 1].cents.at(zone)) } else { 0 }
}

spec fn are_sums_for(sums: [u32; mark_sets], items: [Item]) -> Bool {
  count = min(items.size, mark_count)
  every bits in 0..1 << count { sums[bits] == marked_cents(items, bits, 0, count) }
}

proof fn top_bit_adds_its_item(items: [Item], bits: Int, index: Int) {
  require 0 <= index < min(items.size, mark_count), 0 <= bits < 2 << index
  claim marked_cents(items, bits, 0, index + 1)
    == if bits < 1 << index {
      marked_cents(items, bits, 0, index)
    } else {
      marked_cents(items, bits - (1 << index), 0, index) + items[index].cents.at(0)
    }

  if bits >= 1 << index {
    same_bits_cost_the_same(items, bits, bits - (1 << index), index)
  }
}

proof fn same_bits_cost_the_same(items: [Item], bits: Int, other: Int, count: Int) {
  require 0 <= count <= items.size, 0 <= bits < 1 << 32, 0 <= other < 1 << 32
  require every i in 0..count { has_bit(u64(bits), i) == has_bit(u64(other), i) }
  claim marked_cents(items, bits, 0, count) == marked_cents(items, other, 0, count)
}

proof fn clear_bits_add_nothing(items: [Item], bits: u32, zone: u8, start: Int, count: Int) {
  require 0 <= start <= count <= items.size, every i in start..count { not has_bit(bits, i) }
  claim marked_cents(items, bits, zone, count) == marked_cents(items, bits, zone, start)
}

// Whether each surcharge has the same amount in both zones.
spec fn are_alike(card: RateCard, zone: u8, other: u8) -> Bool {
  every surcharge in card.surcharges {
    rules.amount_in(surcharge, zone) == rules.amount_in(surcharge, other)
  }
}

proof fn lines_match(
  items: [Item],
  card: RateCard,
  margin: Margin,
  shipment: Shipment,
  zone: u8,
  count: Int,
) {
  require are_items_for(items, card.surcharges), 0 <= count <= items.size <= max_surcharges
  require shipment.shape.is_real(), are_alike(card, zone, shipment.zone)

  spec rounded = shipment.shape.rounded(card.side_step)
  spec trimmed = shipment.shape.trimmed(margin).rounded(card.side_step)
  spec address = shipment.address()
  spec charged = fees.charged_bits(card, rounded, address)
  spec narrow = fees.narrow_bits(card, margin, shipment.shape, address)
  claim marked_lines(items, charged, narrow, zone, count)
    == shipment.first_lines(card, margin, count)

  if count == 0 { return }
  lines_match(items, card, margin, shipment, zone, count - 1)
  prove (has_bit(charged, count - 1) and has_bit(narrow, count - 1))
      == shipment.shape.narrowly_pays(
        card.surcharges,
        count - 1,
        address,
        card.side_step,
        margin,
      ) by {
    rulers.trimming_only_shrinks(shipment.shape, card.side_step, margin)
    rules.smaller_keeps_paying(trimmed, rounded, card.surcharges, count - 1, address)
  }
}

proof fn cents_match(
  items: [Item],
  card: RateCard,
  shape: Shape,
  address: Address,
  zone: u8,
  count: Int,
) {
  require are_items_for(items, card.surcharges), 0 <= count <= items.size <= max_surcharges
  require are_alike(card, zone, address.zone)
  claim marked_cents(items, fees.charged_bits(card, shape, address), zone, count)
    == shape.first_cents(card.surcharges, address, count)

  if count > 0 { cents_match(items, card, shape, address, zone, count - 1) }
}

// Bits that aren't set add no lines.
pub proof fn clear_bits_add_no_lines(
  items: [Item],
  charged: u32,
  narrow: u32,
  zone: u8,
  start: Int,
  count: Int,
) {
  require 0 <= start <= count <= items.size, every i in start..count { not has_bit(charged, i) }
  claim marked_lines(items, charged, narrow, zone, count)
    == marked_lines(items, charged, narrow, zone, start)
}

// `paid_in` finds what a parcel pays, from a pick that has its marks or leaves the charted fees
// out.
proof fn Listing.finds_paid(
  self,
  entry: Entry,
  shape: Shape,
  shipment: Shipment,
  marks: Marks,
  destination: Address?,
) {
  spec card = entry.card
  spec address = shipment.address()
  spec charged = fees.charged_bits(card, shape, address)
  spec zone = destination?.zone else 0

  require @stands_for(entry), card.surcharges.size <= max_surcharges
  require flats.probe(card).fits_in(shape), will_do(destination, card, shipment)
  require marks == charged
    or (marks == 0 and charged == fees.charged_bits(card, flats.probe(card), address))

  claim @has_items_for(marks)
  claim @paid_in(marks, destination).charged == charged
  claim @paid_in(marks, destination).cents == shape.extra_cents(card.surcharges, address)

  size = @surcharges.size
  cents_match(@surcharges, card, shape, address, zone, size)
  cents_match(@surcharges, card, flats.probe(card), address, zone, size)
  if charged == 0 or destination is none { flats.none_is_charged(card, shape, address) }

  if destination is none {
    prove charged < 1 << min(size, mark_count)
    clear_bits_add_nothing(@surcharges, charged, 0, min(size, mark_count), size)
  } else {
    // A pick with no marks stands for the charted fees, which this table has.
    prove @flat_fees.at(address).is_for(card, address)
  }
}
