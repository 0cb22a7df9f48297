// How the chart's offers are packed into 32 bits, and a parcel's answer into 64.

import ./blocks { Step }
import ./cards { BasisPoints }

// From the top, a cell has the total in cents, the service's number and the days. So the lowest
// cell is the cheapest offer, and the first of equals.
const day_bits = 6
const service_bits = 7
const total_shift = service_bits + day_bits
const day_mask: u32 = (1 << day_bits) - 1
const max_service: u32 = (1 << service_bits) - 1
const max_total: u32 = (1 << (32 - total_shift)) - 2

pub const no_offer: u32 = 0xffff_ffff

// A cell that isn't whole has all of its day bits set. It only says that the offer is no better
// than this, so a parcel whose lowest cell it is has to be priced in full.
pub const unknown = day_mask

// The cell for an offer. It isn't whole if one of the numbers doesn't fit.
pub inline fn cell_for(total: u32, service: u32, days: u32) -> u32 {
  fits = (total <= max_total) & (service <= max_service) & (days < day_mask)
  rank = (min(total, max_total) << service_bits) | min(service, max_service)
  (rank << day_bits) | (if fits { days } else { day_mask })
}

pub inline fn is_whole(cell: u32) -> Bool { days_in(cell) != day_mask }

pub inline fn total_in(cell: u32) -> u32 { cell >> total_shift }

pub inline fn service_in(cell: u32) -> u32 { (cell >> day_bits) & max_service }

pub inline fn days_in(cell: u32) -> u32 { cell & day_mask }

// Finds the price before fuel from a whole cell's total, so that the cell needn't hold both.
pub type FuelRemover { ratio: Ratio }

type Ratio = Int where 0 <= it <= 1 << 40  // In units of 2^-40.

pub fn FuelRemover.new(fuel: BasisPoints) -> FuelRemover {
  FuelRemover { ratio: Ratio((10_000 << 40) / (10_000 + Int(fuel))) }
}

// The total is within half a cent of subtotal * (1 + fuel). Divided by 1 + fuel, it's the subtotal
// exactly if there's no fuel, and otherwise within 0.49996 of it. The ratio adds less than
// 0.000001.
pub inline fn FuelRemover.subtotal_in(self, cell: u32) -> Int {
  (Int(total_in(cell)) * @ratio + (1 << 39)) >> 40
}

// From the bottom, a pick has a cell, 16 bits for the step, and a byte each for the surcharges that
// were charged and that were narrow. An offer that doesn't fit in that is kept as a Winner, and its
// pick has the Winner's position, above the lowest byte of `unknown`.
pub type Pick = u64

pub inline fn charted(cell: u32, step: Step) -> Pick { (u64(step) << 32) | cell }

// The pick for an offer that was priced in full, or `unknown` if it doesn't fit in one.
pub inline fn priced(cell: u32, step: Step, charged: u32, narrow: u32) -> Pick {
  fits = is_whole(cell) & (charged <= 0xff)
  details = u32(step) | (u32(u8.wrap(charged)) << 16) | (u32(u8.wrap(narrow)) << 24)
  (u64(if fits { details } else { 0 }) << 32) | (if fits { cell } else { unknown })
}

pub inline fn pointing_to(position: Size) -> Pick { (u64(position) << 8) | unknown }

pub inline fn cell_of(pick: Pick) -> u32 { u32.wrap(pick) }

pub inline fn step_of(pick: Pick) -> Int { u16.wrap(pick >> 32) }

pub inline fn charged_in(pick: Pick) -> u8 { u8.wrap(pick >> 48) }

pub inline fn narrow_in(pick: Pick) -> u8 { u8(pick >> 56) }

// For a pick whose cell isn't whole, the position of its Winner, or none if there's no offer.
pub inline fn position_of(pick: Pick) -> Size? {
  if u8.wrap(pick) == unknown { Size(pick >> 8) } else { none }
}
