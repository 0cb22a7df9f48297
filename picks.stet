// How the chart's offers are packed into 32 bits, and a parcel's answer into 64.

import ./blocks { Step }
import ./cards { BasisPoints }
import ./rules

// A cell is one offer, in the form that the chart holds it. From the top, it has the total in
// cents, the service's number and the days. So the lowest cell is the cheapest offer, and the first
// of equals.
const day_bits = 6
const service_bits = 7
const total_shift = service_bits + day_bits
const day_mask: u32 = (1 << day_bits) - 1
const max_service: u32 = (1 << service_bits) - 1
const max_total: u32 = (1 << (32 - total_shift)) - 2

pub const no_offer: u32 = 0xffff_ffff

// A cell that isn't whole has all of its day bits set. It only says that the offer is no better
// than this, so a parcel whose lowest cell it is has to be priced in full.
pub const unknown = day_mask

// The highest cell that an offer with this total from this service could have.
pub spec fn highest_cell(total: Int, service: Int) -> Int {
  (min(total, max_total) << total_shift) + (min(service, max_service) << day_bits) + day_mask
}

// The cell for an offer. It isn't whole if one of the numbers doesn't fit.
pub inline fn cell_for(total: u32, service: u32, days: u32) -> u32 {
  claim result <= highest_cell(total, service) < no_offer
  claim is_whole(result) == (total <= 524_286 and service <= 127 and days <= 62)
  claim if is_whole(result) {
    total_in(result) == total and service_in(result) == service and days_in(result) == days
  }

  fits = (total <= max_total) & (service <= max_service) & (days < day_mask)
  rank = (min(total, max_total) << service_bits) | min(service, max_service)
  (rank << day_bits) | (if fits { days } else { day_mask })
}

// The cell that only says that an offer from this service costs at least this much.
pub inline fn bound_for(total: u32, service: u32) -> u32 {
  claim result <= highest_cell(total, service) and not is_whole(result)

  cell_for(total, service, day_mask)
}

pub inline fn is_whole(cell: u32) -> Bool { days_in(cell) != day_mask }

pub inline fn total_in(cell: u32) -> u32 { cell >> total_shift }

pub inline fn service_in(cell: u32) -> u32 { (cell >> day_bits) & max_service }

pub inline fn days_in(cell: u32) -> u32 { cell & day_mask }

// A whole cell that's no higher than an offer's is cheaper, or as cheap and listed no later.
pub proof fn lower_cell_wins(cell: u32, total: Int, service: Int) {
  require total >= 0, service >= 0, cell <= highest_cell(total, service)
  claim total_in(cell) < total or (total_in(cell) == total and service_in(cell) <= service)
}

// Finds the price before fuel from a whole cell's total, so that the cell needn't hold both.
pub type FuelRemover { ratio: Ratio, pub readonly fuel: ProofOnly<BasisPoints> }
  claim @ratio == (10_000 << 40) / (10_000 + @fuel)

type Ratio = Int where 0 <= it <= 1 << 40  // In units of 2^-40.

pub fn FuelRemover.new(fuel: BasisPoints) -> FuelRemover {
  claim result.fuel == fuel

  FuelRemover { ratio: Ratio((10_000 << 40) / (10_000 + Int(fuel))), fuel: proof_only(fuel) }
}

pub inline fn FuelRemover.subtotal_in(self, cell: u32) -> Int {
  claim every subtotal: u32 {
    if subtotal + rules.fuel_on(subtotal, @fuel) == total_in(cell) { result == subtotal }
  } by {
    fuel_comes_off(total_in(cell), subtotal, @fuel, @ratio)
  }

  (Int(total_in(cell)) * @ratio + (1 << 39)) >> 40
}

// The total is within half a cent of subtotal * (1 + fuel). Divided by 1 + fuel, it's the subtotal
// exactly if there's no fuel, and otherwise within 0.49996 of it. The ratio adds less than
// 0.000001.
proof fn fuel_comes_off(total: Int, subtotal: Int, fuel: BasisPoints, ratio: Int) {
  require 0 <= total < 1 << 19, subtotal >= 0, ratio == (10_000 << 40) / (10_000 + fuel)
  claim if subtotal + rules.fuel_on(subtotal, fuel) == total {
    (total * ratio + (1 << 39)) >> 40 == subtotal
  }

  if subtotal + rules.fuel_on(subtotal, fuel) != total or fuel == 0 { return }
  factor = 10_000 + fuel
  rounding = total * 10_000 - subtotal * factor
  shortfall = (10_000 << 40) - ratio * factor
  error = total * ratio - (subtotal << 40)

  // The error comes from rounding the fuel to a cent, and from rounding the ratio down.
  prove error * factor == (rounding << 40) - total * shortfall
  prove 0 <= total * shortfall <= 20_000 << 19
  prove -(1 << 39) <= error < 1 << 39
}

// From the bottom, a pick has a cell, 16 bits for the step, and the Marks for the surcharges that
// were charged and that were narrow. A pick with none charged stands for just its card's charted
// fees, so that the chart needn't hold them.
//
// An offer that doesn't fit in that is kept as a Winner. Its pick has `unknown` in the lowest byte,
// and the Winner's position above that.
pub type Pick = u64

// A pick has room for only the first few of a card's surcharges. Bit n stands for surcharge n.
pub type Marks = u8
pub const mark_count = 8
pub const mark_sets = 1 << mark_count
pub const all_marks: u32 = mark_sets - 1

const step_bits = 16
const step_shift = 32
const charged_shift = step_shift + step_bits
const narrow_shift = charged_shift + mark_count
const position_shift = 8

pub inline fn charted(cell: u32, step: Step) -> Pick {
  claim cell_of(result) == cell and step_of(result) == step
  claim charged_in(result) == 0 and narrow_in(result) == 0
  claim if cell == no_offer { winner_position(result) is none }

  (u64(step) << step_shift) | cell
}

// The pick for an offer that was priced in full, or `unknown` if it doesn't fit in one.
pub inline fn priced(cell: u32, step: Step, charged: u32, narrow: u32) -> Pick {
  claim (result == unknown) == (not is_whole(cell) or charged > all_marks)
  claim if result != unknown {
    cell_of(result) == cell
      and step_of(result) == step
      and charged_in(result) == charged
      and narrow_in(result) == narrow & all_marks
  }

  fits = is_whole(cell) & (charged <= all_marks)
  marks = u32(Marks.wrap(charged)) | (u32(Marks.wrap(narrow)) << mark_count)
  details = u32(step) | (marks << step_bits)
  (u64(if fits { details } else { 0 }) << step_shift) | (if fits { cell } else { unknown })
}

pub inline fn pointing_to(position: Size) -> Pick {
  proved require position < 1 << 56
  claim not is_whole(cell_of(result)) and winner_position(result) == position

  (u64(position) << position_shift) | unknown
}

pub inline fn cell_of(pick: Pick) -> u32 { u32.wrap(pick) }

pub inline fn step_of(pick: Pick) -> Int { u16.wrap(pick >> step_shift) }

pub inline fn charged_in(pick: Pick) -> Marks { Marks.wrap(pick >> charged_shift) }

pub inline fn narrow_in(pick: Pick) -> Marks { Marks(pick >> narrow_shift) }

// For a pick whose cell isn't whole, the position of its Winner, or none if there's no offer.
pub inline fn winner_position(pick: Pick) -> Size? {
  if u8.wrap(pick) == unknown { Size(pick >> position_shift) } else { none }
}
