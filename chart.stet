// A chart of the cheapest offer for each address, deadline and weight step, worked out in advance
// as if there were no limits, and no surcharges but the charted fees, which flats.stet picks.
//
// A limit can only remove an offer, and another surcharge can only make it dearer. So if the
// chart's service accepts a parcel that triggers no other, nothing can beat it or tie ahead of it.
// And if the chart has no offer, there is none. That settles most parcels, and the rest are priced
// in full.
//
// A surcharge's minimum weight is the exception, since a heavier step may have a lower price. Where
// one does, the chart has that price for the lighter steps, in a cell that settles nothing.

part charting, proofs/chart, proofs/charting

import ./blocks { Block, Ceilings, Scale, Step, fits_a_lane }
import ./cards {
  Address, Divisor, Grams, Parcel, RateCard, Service, Side, Surcharge, ZoneRate, are_usable,
}
import ./fees
import ./flats { Flats }
import ./markets { Entry, Market }
import ./picks { Pick, no_offer }
import ./rulers { Ruler }
import ./rules { Shape, Shipment }
import ./winners

// The chart leaves out the heaviest steps to stay within this many cells, which are 4 MB.
const max_cells = 1 << 20

pub type Position = u32 where it <= max_cells

// One shuffle can read a table of this size. Services that are this far apart share an entry.
const ceiling_count = 32

// The zones come first for other addresses, and then for homes.
const address_count = 512

inline fn number_of(address: Address) -> Int { Int(address.zone) + 256 * Int(address.is_home) }

inline fn address_at(number: Int) -> Address {
  require 0 <= number < address_count

  Address { zone: u8(number % 256), is_home: number >= 256 }
}

pub type Chart {
  has_home_rows: Bool = false,  // If not, a home has the rows of any other address in its zone.
  slots: [u16; address_count] = [0; address_count],  // By an address's number.
  // By an address's slot and a deadline. The first row has no offers, and slot 0 always leads to
  // it.
  row_starts: List<[Position; 256]> = [[0; 256]],
  sections: List<Section> = [],
  cells: List<u32> = [],
  // By service, the most that a parcel as entered can be, and be sure of no refusal, and of no
  // surcharge but the charted fees.
  ceilings: Ceilings<ceiling_count> = Ceilings(),
}
  claim are_in_bounds(@slots, @row_starts, @sections, @cells.size)

pub spec fn Chart.has_row(self, row: Position) -> Bool { row_fits(row, @sections, @cells.size) }

pub spec fn Chart.cell_bytes(self) -> Int { 4 * @cells.size }

// The part of each row that's for the cards with this ruler and scale. It has a cell for each step,
// and the one for `last_step` stands for every heavier parcel too.
type Section { ruler: Ruler, scale: Scale, start: Position, last_step: Step }

pub inline fn Chart.row_start(self, address: Address, deadline: u8) -> Position {
  claim @has_row(result) and @has_row(0)

  @row_starts[@slot_for(address)][deadline]
}

inline fn Chart.slot_for(self, address: Address) -> u16 {
  @slots[if @has_home_rows { number_of(address) } else { address.zone }]
}

// Sets each lane's `row_start`.
pub inline fn Chart.find_rows<n>(self, parcels: [Parcel], edit rows: [Position; n]) {
  require parcels.size == n
  claim every k in 0..n {
    rows[k] == @row_start(parcels[k].address(), parcels[k].deadline)
  }

  // Each branch gets its own copy of the code, so that a chart with no home rows isn't slowed.
  if @has_home_rows {
    for k in 0..n {
      rows[k] = @row_start(parcels[k].address(), parcels[k].deadline)
    }
  } else {
    for k in 0..n {
      rows[k] = @row_start(parcels[k].address(), parcels[k].deadline)
    }
  }
}

// Whether every lookup finds a row that's right for these services.
pub spec fn Chart.is_for(self, entries: [Entry]) -> Bool {
  opaque

  are_ceilings_for(@ceilings, entries, entries.size) and every address: Address {
    @slot_for(address) < @row_starts.size and every deadline: u8 {
      is_right_row(
        @cells,
        @row_starts[@slot_for(address)][deadline],
        @sections,
        entries,
        address,
        deadline,
      )
    }
  }
}

// Whether the pick is the lowest cell for this shape in the row, and there's no doubt about it.
pub spec fn Chart.is_settled(self, row: Position, shape: Shape, pick: Pick) -> Bool {
  found_in(pick) == lowest_in(@cells, row, @sections, shape)
    and is_charted(pick)
    and @is_final(picks.cell_of(pick), shape)
}

// The argument at the top of this file.
pub proof fn Chart.settles_rightly(self, market: Market, shipment: Shipment, pick: Pick) {
  require @is_for(market.entries), fits_a_lane(shipment.shape), shipment.shape.is_real()
  require @is_settled(@row_start(shipment.address(), shipment.deadline), shipment.shape, pick)
  claim winners.settles(pick, market, shipment)

  row = @row_start(shipment.address(), shipment.deadline)
  cell = picks.cell_of(pick)
  prove every number in 0..market.entries.size {
    if market.offer(number, shipment) is some(other) {
      other.total >= 0 and cell <= picks.highest_cell(other.total, number)
    }
  } by {
    lowest_is_a_bound(@cells, row, @sections, market, shipment, number)
  }

  if cell != no_offer { @lowest_is_an_offer(row, market, shipment, pick) }

  // So the cell is a real offer, and no other offer's cell is lower.
  prove every number in 0..market.entries.size {
    if market.offer(number, shipment) is some(other) { picks.total_in(cell) <= other.total }
  } by {
    if market.offer(number, shipment) is some(other) {
      // A cell has the total in its top bits, so a lower cell is no dearer.
      picks.lower_cell_wins(cell, other.total, number)
    }
  }
}

// Reads the chart for a block of parcels. One can be used for many blocks.
pub type Reader<n> {
  pub rows: [Position; n] = [0; n],  // Each lane's `row_start`.
  pub readonly picks: [Pick; n] = [0; n],
  // The section that's being read, and the lowest cell so far.
  step: [Step; n] = [0; n],
  position: [u32; n] = [0; n],
  cell: [u32; n] = [0; n],
  best: [u32; n] = [no_offer; n],
  best_step: [Step; n] = [0; n],
}

pub inline fn Reader.new<n>() -> Reader<n> {
  claim every k in 0..n { result.rows[k] == 0 }

  Reader {}
}

// Measures the block and sets `picks`. Bit k of the result is set if lane k is unsettled, and has
// to be priced in full.
//
// The lookups are done a lane at a time, and a `simd fn` that had them would get no version for
// AVX-512. So the vector work is in functions of its own.
pub inline fn Reader.look_up(edit self, chart: Chart, edit block: Block<n>) -> u64 {
  proved require every k in 0..n { chart.has_row(@rows[k]) }
  claim block.is_measured() and every k in 0..n { block.shipment(k) == (old block).shipment(k) }
  claim @rows == old @rows
  claim every k in 0..n {
    has_bit(result, k) or chart.is_settled(@rows[k], block.shape(k), @picks[k])
  }

  @begin(edit block)
  cells = chart.cells[..]
  for index, section in chart.sections {
    invariant every k in 0..n {
      @lowest(k) == lowest_in(chart.cells, @rows[k], chart.sections[..index], block.shape(k))
    }

    @turn_to(section, block)
    for k in 0..n { @cell[k] = cells[@position[k]] }
  }

  @finish(chart, block)
}

simd fn Reader.begin(edit self, edit block: Block<n>) {
  claim block.is_measured() and every k in 0..n { block.shipment(k) == (old block).shipment(k) }
  claim every k in 0..n { @lowest(k) is none }

  block.measure()
  for k in 0..n { (@cell[k], @best[k]) = (no_offer, no_offer) }
}

simd fn Reader.turn_to(edit self, section: Section, block: Block<n>) {
  proved require block.is_measured()
  claim every k in 0..n {
    found(@best[k], @best_step[k]) == (old self).lowest(k)
      and @step[k] == section.step_for(block.shape(k))
      and @position[k] == @rows[k] + section.start + @step[k]
  }

  var step = [Step(0); n]
  if section.ruler.step == 1 {
    for k in 0..n { step[k] = block.step_on(k, section.scale) }
  } else {
    step = block.steps_with(section.ruler.sides_of(block), section.scale)
  }

  for k in 0..n { step[k] = min(step[k], section.last_step) }
  for k in 0..n { @position[k] = u32(@rows[k]) + section.start + step[k] }
  @keep_lowest()
  for k in 0..n { @step[k] = step[k] }
}

inline fn Reader.keep_lowest(edit self) {
  claim every k in 0..n { found(@best[k], @best_step[k]) == (old self).lowest(k) }

  for k in 0..n {
    @best_step[k] = if @cell[k] < @best[k] { @step[k] } else { @best_step[k] }
    @best[k] = min(@best[k], @cell[k])
  }
}

simd fn Reader.finish(edit self, chart: Chart, block: Block<n>) -> u64 {
  proved require block.is_measured()
  claim every k in 0..n {
    found_in(@picks[k]) == (old self).lowest(k) and is_charted(@picks[k])
  }

  claim every k in 0..n {
    has_bit(result, k) or chart.is_final(picks.cell_of(@picks[k]), block.shape(k))
  }

  @keep_lowest()
  for k in 0..n { @picks[k] = picks.charted(@best[k], @best_step[k]) }

  var doubt = [u32(0); n]
  for k in 0..n { doubt[k] = u32(not picks.is_whole(@best[k])) }
  for measure in 0..6 {
    invariant every k in 0..n {
      doubt[k] != 0 or chart.is_under(@best[k], block.shape(k), measure)
    }

    ceilings = chart.ceilings.most[measure]
    var ceiling = [u32(0); n]
    for k in 0..n {
      ceiling[k] = ceilings[picks.service_in(@best[k]) % ceiling_count]
    }

    for k in 0..n {
      doubt[k] = if block.measures[measure][k] > ceiling[k] { 1 } else { doubt[k] }
    }
  }

  var unsettled: u64 = 0
  for k in 0..n {
    doubt[k] = if @best[k] == no_offer { 0 } else { doubt[k] }
  }

  for k in 0..n {
    invariant every j in 0..k { doubt[j] == 0 or has_bit(unsettled, j) }

    unsettled |= if doubt[k] != 0 { u64(1) << k } else { 0 }
  }

  unsettled
}
