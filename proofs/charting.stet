// Why each row that a Plan makes is right.

part of chart

spec fn are_members(members: [Member], entries: [Entry]) -> Bool {
  members.size == entries.size and every number, member in members {
    member.card == entries[number].card
      and member.service == entries[number].service
      and member.flat_fees.are_for(member.card)
  }
}

spec fn Member.is_in(self, gauges: [Gauge]) -> Bool {
  @gauge < gauges.size
    and gauges[@gauge].ruler.step == @card.side_step
    and gauges[@gauge].scale.is_for(@card)
    and every rate in @service.rates { rate.prices.size <= gauges[@gauge].steps }
}

// Whether the sections are side by side in a row that has no offers.
spec fn are_laid_out(sections: [Section], blank: [u32]) -> Bool {
  (every cell in blank { cell == no_offer or cell == picks.unknown })
    and every i, section in sections {
      section.start + section.last_step < blank.size
        and every j in 0..i { sections[j].start + sections[j].last_step < section.start }
    }
}

// Whether the section is for the member's card, and has either room for its prices or a last cell
// that leaves the heavier parcels unsettled.
spec fn Section.suits(self, member: Member, blank: [u32]) -> Bool {
  @is_for(member.card) and every rate in member.service.rates {
    rate.prices.size <= @last_step or blank.get(@start + @last_step) == picks.unknown
  }
}

spec fn is_lowered(row: [u32], before: [u32]) -> Bool {
  row.size == before.size and every i, cell in row { cell <= before[i] }
}

spec fn Plan.is_right(self, cells: [u32], row: Int, address: Address, deadline: Int) -> Bool {
  is_right_row(cells, row, @sections, @entries, address, deadline)
}

spec fn Plan.is_charted(self, cells: [u32], address: Address, starts: [Position; 256]) -> Bool {
  every deadline in 0..256 { @is_right(cells, starts[deadline], address, deadline) }
}

// Whether the first `count` addresses have the right rows, and the rest have the blank one.
spec fn Plan.has_filled(self, rows: Rows, count: Int) -> Bool {
  require 0 <= count <= address_count

  @blank.is_prefix_of(rows.cells)
    and 1 <= rows.row_starts.size <= count + 1
    and rows.row_starts[0] == [Position(0); 256]
    and (every n in 0..address_count {
      rows.slots[n] < rows.row_starts.size and (n < count or rows.slots[n] == 0)
    })
    and every n in 0..count {
      @is_charted(rows.cells, address_at(n), rows.row_starts[rows.slots[n]])
    }
}

// Whether every service that goes to the zone takes one of these numbers of days.
spec fn Plan.has_only(self, zone: u8, days: [Bool; 256]) -> Bool {
  every entry in @entries {
    if rules.rate_for(entry.service, zone) is some(rate) { days[rate.days] }
  }
}

// A right row is still right where its cells are copied.
proof fn rows_move(
  cells: [u32],
  copied: [u32],
  offset: Int,
  sections: [Section],
  entries: [Entry],
) {
  require 0 <= offset,
    offset + cells.size <= copied.size,
    every i, cell in cells { copied[offset + i] == cell }
  claim every row: Position {
    every address: Address {
      every deadline in -1..256 {
        if is_right_row(cells, row, sections, entries, address, deadline) {
          is_right_row(copied, offset + row, sections, entries, address, deadline)
        }
      }
    }
  }
}

// Adding cells spoils no rows that an address already has.
proof fn Plan.addresses_stay_charted(self, cells: [u32], longer: [u32]) {
  require cells.is_prefix_of(longer)
  claim every address: Address {
    every starts: [Position; 256] {
      if @is_charted(cells, address, starts) { @is_charted(longer, address, starts) }
    }
  }

  rows_move(cells, longer, 0, @sections, @entries)
}

// A row will do for the next deadline too, if no service takes just that long.
proof fn Plan.row_lasts(self, cells: [u32], row: Int, address: Address, day: Int) {
  require @is_right(cells, row, address, day - 1)
  require every entry in @entries {
    if rules.rate_for(entry.service, address.zone) is some(rate) { rate.days != day }
  }

  claim @is_right(cells, row, address, day)
}

proof fn Plan.prices_make_a_bound(self, row: [u32], number: Int, address: Address, rate: ZoneRate) {
  require 0 <= number < @entries.size, is_lowered(row, @blank)

  spec entry = @entries[number]
  spec section = @sections[@members[number].gauge]

  require rules.rate_for(entry.service, address.zone) == rate
  require every step in 0..min(rate.prices.size, section.last_step) {
    row[section.start + step]
      <= picks.highest_cell(bare_total(entry, address, rate.prices[step]), number)
  }

  require every surcharge in entry.card.surcharges {
    @allows_for(row, number, address, rate, surcharge)
  }

  claim is_bound(row, 0, @sections, entry, number, address, rate.days)

  prove every shape: Shape {
    every steps in 1..rate.prices.size + 1 {
      if may_bill(entry.card, shape, steps) {
        section.cell_in(row, 0, shape)
          <= picks.highest_cell(bare_total(entry, address, rate.prices[steps - 1]), number)
      }
    }
  } by {
    own = shape.rounded(entry.card.side_step).steps(entry.card.weight_step, entry.card.divisor)
    prove section.step_for(shape) == min(own - 1, section.last_step)
    if may_bill(entry.card, shape, steps) and own <= section.last_step {
      prove row[section.start + own - 1]
        <= picks.highest_cell(bare_total(entry, address, rate.prices[own - 1]), number)

      // The parcel's own step is a bound, unless a minimum leads to a lower price.
      if rate.prices[steps - 1] < rate.prices[own - 1] {
        prove any surcharge in entry.card.surcharges {
          Int(surcharge.minimum_grams).ceil_div(entry.card.weight_step) - 1 == steps - 1
        }
      }
    }
  }
}

// Whether the only change is that some cells are lower, and those aren't whole.
spec fn is_undercut(row: [u32], before: [u32]) -> Bool {
  is_lowered(row, before) and every i, cell in row { cell == before[i] or not picks.is_whole(cell) }
}

// Whether each step that's lighter and dearer than the surcharge's minimum has a cell that's no
// higher than the minimum's would be.
spec fn Plan.allows_for(
  self,
  row: [u32],
  number: Int,
  address: Address,
  rate: ZoneRate,
  surcharge: Surcharge,
) -> Bool {
  require 0 <= number < @entries.size, row.size == @blank.size

  (entry, section) = (@entries[number], @sections[@members[number].gauge])
  least = Int(surcharge.minimum_grams).ceil_div(entry.card.weight_step) - 1
  cents = rate.prices.get(least) else return true
  every step in 0..min(least, section.last_step) {
    cents >= rate.prices[step]
      or row[section.start + step] <= picks.highest_cell(bare_total(entry, address, cents), number)
  }
}

spec fn treats_homes_alike(card: RateCard) -> Bool {
  every surcharge in card.surcharges {
    not surcharge.homes_only or flats.probe(card).is_within(surcharge.over)
  }
}

// With no charted fee for homes, a row for other addresses is right for them too.
proof fn homes_share_rows(
  rate_cards: [RateCard],
  cells: [u32],
  row: Int,
  sections: [Section],
  address: Address,
  deadline: Int,
) {
  spec entries = markets.lineup(rate_cards)
  spec other = Address { ..address, is_home: false }

  require every card in rate_cards { treats_homes_alike(card) }
  require is_right_row(cells, row, sections, entries, other, deadline)

  claim is_right_row(cells, row, sections, entries, address, deadline)

  prove every number, entry in entries {
    flats.probe(entry.card).extra_cents(entry.card.surcharges, address)
        == flats.probe(entry.card).extra_cents(entry.card.surcharges, other)
      and flats.probe(entry.card).billed_steps(entry.card, address)
        == flats.probe(entry.card).billed_steps(entry.card, other)
  } by {
    markets.place_entry(rate_cards, number)
    fees.same_triggers_are_charged_alike(
      entry.card,
      flats.probe(entry.card),
      address,
      flats.probe(entry.card),
      other,
    )
  }

  prove is_sound(cells, row, sections, entries, address, deadline)
}

// Whichever slot an address is looked up by, it leads to rows that are right for it.
proof fn Plan.every_address_has_rows(
  self,
  rows: Rows,
  rate_cards: [RateCard],
  has_home_rows: Bool,
) {
  require @entries == markets.lineup(rate_cards)
  require has_home_rows or every card in rate_cards { treats_homes_alike(card) }
  require @has_filled(rows, if has_home_rows { address_count } else { 256 })

  claim every address: Address {
    every deadline: u8 {
      slot = rows.slots[if has_home_rows { number_of(address) } else { Int(address.zone) }]
      @is_right(rows.cells, rows.row_starts[slot][deadline], address, deadline)
    }
  } by {
    number = if has_home_rows { number_of(address) } else { Int(address.zone) }
    start = rows.row_starts[rows.slots[number]][deadline]
    if not has_home_rows {
      homes_share_rows(rate_cards, rows.cells, start, @sections, address, deadline)
    }
  }
}

// No slot leads to a row that runs past the last cell.
proof fn Plan.rows_are_in_bounds(self, rows: Rows, count: Int) {
  require 0 <= count <= address_count, @has_filled(rows, count)
  claim are_in_bounds(rows.slots, rows.row_starts, @sections, rows.cells.size)
}
