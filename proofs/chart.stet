// What a right chart holds, and why the parcels that it settles get their best offer.

part of chart

spec fn row_fits(row: Int, sections: [Section], size: Int) -> Bool {
  every section in sections { row + section.start + section.last_step < size }
}

spec fn are_in_bounds(
  slots: [u16; address_count],
  row_starts: [[Position; 256]],
  sections: [Section],
  size: Int,
) -> Bool {
  row_fits(0, sections, size) and every number in 0..address_count {
    slots[number] < row_starts.size and every deadline: u8 {
      row_fits(row_starts[slots[number]][deadline], sections, size)
    }
  }
}

spec fn Section.is_for(self, card: RateCard) -> Bool {
  @ruler.step == card.side_step and @scale.is_for(card)
}

spec fn Section.step_for(self, shape: Shape) -> Int {
  min(@scale.steps(@ruler.reading(shape)) - 1, @last_step)
}

spec fn Section.cell_in(self, cells: [u32], row: Int, shape: Shape) -> u32 {
  cells.get(row + @start + @step_for(shape)) else no_offer
}

// A cell that has an offer, and the step that it was found at.
spec data Found { cell: u32, step: Int }

spec fn found(cell: u32, step: Int) -> Found? {
  if cell == no_offer { none } else { Found { cell, step } }
}

spec fn found_in(pick: Pick) -> Found? { found(picks.cell_of(pick), picks.step_of(pick)) }

spec fn is_charted(pick: Pick) -> Bool {
  picks.charged_in(pick) == 0
    and picks.narrow_in(pick) == 0
    and (picks.cell_of(pick) != no_offer or picks.winner_position(pick) is none)
}

// A shape's lowest cell in these sections of a row.
spec fn lowest_in(cells: [u32], row: Int, sections: [Section], shape: Shape) -> Found? {
  claim every section in sections {
    (result?.cell else no_offer) <= section.cell_in(cells, row, shape)
  }

  claim if result is some(best) {
    any section in sections {
      best.cell == section.cell_in(cells, row, shape) and best.step == section.step_for(shape)
    }
  }

  last = sections.last() else return none
  earlier = lowest_in(cells, row, sections[..sections.size - 1], shape)
  cell = last.cell_in(cells, row, shape)
  if cell < (earlier?.cell else no_offer) {
    Found { cell, step: last.step_for(shape) }
  } else {
    earlier
  }
}

// A lane's lowest cell so far, with that of the section that's being read.
spec fn Reader.lowest(self, k: Int) -> Found? {
  require 0 <= k < n

  if @cell[k] < @best[k] { found(@cell[k], @step[k]) } else { found(@best[k], @best_step[k]) }
}

// Whether the cell is whole, and the shape's first `count` measures are under its service's
// ceilings.
spec fn Chart.is_under(self, cell: u32, shape: Shape, count: Int) -> Bool {
  require 0 <= count <= 6

  picks.is_whole(cell) and every measure in 0..count {
    blocks.size_by(measure, shape)
      <= @ceilings.most[measure][picks.service_in(cell) % ceiling_count]
  }
}

spec fn Chart.is_final(self, cell: u32, shape: Shape) -> Bool {
  cell == no_offer or @is_under(cell, shape, 6)
}

// Whether the service would take this shape, and add no surcharge but the charted fees.
spec fn is_plain_for(entry: Entry, shape: Shape) -> Bool {
  rounded = shape.rounded(entry.card.side_step)
  rounded.longest <= cards.max_side
    and rounded.is_within(entry.service.limits)
    and every surcharge in entry.card.surcharges {
      flats.is_foreseen(entry.card, surcharge, rounded)
    }
}

spec fn are_ceilings_for(ceilings: Ceilings<ceiling_count>, entries: [Entry], count: Int) -> Bool {
  opaque

  require 0 <= count <= entries.size

  every number in 0..count {
    every shape: Shape {
      if shape.is_in_order() and ceilings.admit(number % ceiling_count, shape) {
        is_plain_for(entries[number], shape)
      }
    }
  }
}

// The total with no surcharges but the charted fees.
spec fn bare_total(entry: Entry, address: Address, cents: Int) -> Int {
  claim if cents >= 0 { result >= 0 }

  flats.probe(entry.card).total(entry.card, address, cents)
}

// Whether a whole cell has its service's listed fare for this zone and step, in this section.
spec fn is_listed(
  cell: u32,
  entries: [Entry],
  section: Section,
  address: Address,
  step: Int,
) -> Bool {
  opaque

  entry = entries.get(picks.service_in(cell)) else return false
  section.is_for(entry.card)
    and rules.listed_fare(entry.service, address.zone, step + 1) is some(fare)
    and flats.probe(entry.card).billed_steps(entry.card, address) <= step + 1
    and picks.days_in(cell) == fare.days
    and picks.total_in(cell) == bare_total(entry, address, fare.cents)
}

// Whether each whole cell of the row is a real offer that's in time.
spec fn is_sound(
  cells: [u32],
  row: Int,
  sections: [Section],
  entries: [Entry],
  address: Address,
  deadline: Int,
) -> Bool {
  every section in sections {
    0 <= row
      and row + section.start + section.last_step < cells.size
      and every step in 0..section.last_step + 1 {
        cell = cells[row + section.start + step]
        if picks.is_whole(cell) {
          step < section.last_step
            and picks.days_in(cell) <= deadline
            and is_listed(cell, entries, section, address, step)
        }
      }
  }
}

// Whether, for every shape, the row has a cell that's no higher than this service's offer.
spec fn is_bound(
  cells: [u32],
  row: Int,
  sections: [Section],
  entry: Entry,
  number: Int,
  address: Address,
  deadline: Int,
) -> Bool {
  opaque

  every shape: Shape {
    every steps: Int {
      if may_bill(entry.card, shape, steps)
          and rules.listed_fare(entry.service, address.zone, steps) is some(fare)
          and fare.days <= deadline {
        any section in sections {
          section.cell_in(cells, row, shape)
            <= picks.highest_cell(bare_total(entry, address, fare.cents), number)
        }
      }
    }
  }
}

// Whether the card takes this shape, and these are its own steps or those of a greater minimum.
spec fn may_bill(card: RateCard, shape: Shape, steps: Int) -> Bool {
  opaque

  rounded = shape.rounded(card.side_step)
  own = rounded.steps(card.weight_step, card.divisor)
  shape.is_in_order()
    and rounded.longest <= cards.max_side
    and steps >= own
    and (steps == own or any surcharge in card.surcharges {
      steps == Int(surcharge.minimum_grams).ceil_div(card.weight_step)
    })
}

spec fn is_right_row(
  cells: [u32],
  row: Int,
  sections: [Section],
  entries: [Entry],
  address: Address,
  deadline: Int,
) -> Bool {
  opaque

  is_sound(cells, row, sections, entries, address, deadline) and every number, entry in entries {
    is_bound(cells, row, sections, entry, number, address, deadline)
  }
}

// A limit can only remove an offer, and a surcharge can only add to the charted fees.
proof fn lowest_is_a_bound(
  cells: [u32],
  row: Int,
  sections: [Section],
  market: Market,
  shipment: Shipment,
  number: Int,
) {
  require is_right_row(cells, row, sections, market.entries, shipment.address(), shipment.deadline)
  require shipment.shape.is_real()

  spec lowest = lowest_in(cells, row, sections, shipment.shape)?.cell else no_offer
  claim if market.offer(number, shipment) is some(other) {
    other.total >= 0 and lowest <= picks.highest_cell(other.total, number)
  }

  if market.offer(number, shipment) is some(other) {
    entry = market.entries[number]
    rounded = shipment.shape.rounded(entry.card.side_step)
    steps = rounded.billed_steps(entry.card, shipment.address())
    prove may_bill(entry.card, shipment.shape, steps)
    rules.smaller_pays_no_more(
      flats.probe(entry.card),
      rounded,
      entry.card.surcharges,
      shipment.address(),
    )
    prove rules.listed_fare(entry.service, shipment.zone, steps) is some(fare)
      and fare.days <= shipment.deadline
      and 0 <= bare_total(entry, shipment.address(), fare.cents) <= other.total
    unfold is_bound(cells, row, sections, entry, number, shipment.address(), shipment.deadline)
  }
}

// Under its service's ceilings, a whole cell is just what that service offers.
proof fn Chart.lowest_is_an_offer(
  self,
  row: Position,
  market: Market,
  shipment: Shipment,
  pick: Pick,
) {
  require is_right_row(
    @cells,
    row,
    @sections,
    market.entries,
    shipment.address(),
    shipment.deadline,
  )
  require are_ceilings_for(@ceilings, market.entries, market.entries.size)
  require @is_settled(row, shipment.shape, pick), picks.cell_of(pick) != no_offer
  require shipment.shape.is_real()
  claim market.offer(picks.service_in(picks.cell_of(pick)), shipment) is some(offer)
    and winners.holds(pick, offer, market.entries[offer.service].card, shipment)

  (cell, shape) = (picks.cell_of(pick), shipment.shape)
  number = picks.service_in(cell)
  if @sections.first_where(
    section => cell == section.cell_in(@cells, row, shape)
      and picks.step_of(pick) == section.step_for(shape)
  ) is some(section) {
    // The search is too long to rely on without these steps.
    prove is_sound(@cells, row, @sections, market.entries, shipment.address(), shipment.deadline)
    prove cell == @cells[row + section.start + section.step_for(shape)]
    prove section.step_for(shape) < section.last_step
      and picks.days_in(cell) <= shipment.deadline
      and is_listed(cell, market.entries, section, shipment.address(), section.step_for(shape))
    entry = market.entries[number]
    prove is_plain_for(entry, shape)

    steps = shape.rounded(entry.card.side_step).steps(entry.card.weight_step, entry.card.divisor)
    prove section.is_for(entry.card)
    prove section.ruler.reading(shape) == shape.rounded(entry.card.side_step)
    prove section.step_for(shape) + 1 == steps
    plain_parcel_gets_bare_offer(market, shipment, number, steps)
  }
}

// A parcel that's plain for a service is offered its listed fare and the charted fees, and no more.
proof fn plain_parcel_gets_bare_offer(market: Market, shipment: Shipment, number: Int, steps: Int) {
  require 0 <= number < market.entries.size, shipment.shape.is_real()

  spec entry = market.entries[number]
  spec (card, address) = (entry.card, shipment.address())

  require is_plain_for(entry, shipment.shape)
  require steps == shipment.shape.rounded(card.side_step).steps(card.weight_step, card.divisor)
  require flats.probe(card).billed_steps(card, address) <= steps

  claim if rules.listed_fare(entry.service, shipment.zone, steps) is some(fare)
      and fare.days <= shipment.deadline {
    market.offer(number, shipment) is some(offer)
      and offer.days == fare.days
      and offer.step == steps - 1
      and offer.total == bare_total(entry, address, fare.cents)
      and offer.charged == fees.charged_bits(card, flats.probe(card), address)
      and offer.narrow == 0
      and offer.raised_by is none
  }

  flats.flat_fees_are_all(card, market.margin, shipment.shape, address)
}
