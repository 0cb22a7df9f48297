// Runs a batch through the chart, and prices in full the parcels that it doesn't settle.

import hint
import masks
import parallel
import ./blocks { Block }
import ./cards { Parcel }
import ./chart { Chart, Position }
import ./picks { Pick }
import ./winners { Queue, Tariff, Winner }

// The chart is read for this many parcels at once.
const lanes = 64

// Up to this many parcels are quicker one at a time than in a block that's mostly empty.
const max_order = 12

// The cores share a batch out in parts of this size. Parts of 512 to 1,536 were no faster.
const part_size = 1_024

// A pick for each parcel, and for each part of the batch, the Winners that didn't fit in theirs.
pub type Answers { pub readonly picks: List<Pick>, overflow: List<List<Winner>> }

// For a parcel whose pick isn't whole, its offer, or none if it has none.
pub inline fn Answers.winner_for(self, index: Size) -> read Winner? {
  position = try picks.position_of(@picks[index])
  @overflow[index / part_size][position]
}

pub inline fn answer(chart: Chart, tariffs: [Tariff], parcels: [Parcel]) -> Answers {
  if parcels.size <= max_order {
    one_by_one(chart, tariffs, parcels)
  } else {
    by_parts(chart, tariffs, parcels)
  }
}

simd fn one_by_one(chart: Chart, tariffs: [Tariff], parcels: [Parcel]) -> Answers {
  var overflow = List<Winner>()
  chosen = parcels.map(parcel => {
    var block = Block<1> {}
    block.load(0, parcel)
    block.measure()
    readings = chart.look_up(block, [chart.row_start(parcel.zone, parcel.deadline)])
    if readings.unsettled == 0 { return readings.picks[0] }

    winners.price_alone(block, tariffs, edit overflow)
  })

  Answers { picks: chosen, overflow: if overflow.is_empty() { [] } else { [overflow] } }
}

fn by_parts(chart: Chart, tariffs: [Tariff], parcels: [Parcel]) -> Answers {
  var chosen = List.filled(parcels.size, Pick(0))
  var overflow = List.filled(parcels.size.ceil_div(part_size), List<Winner>())
  parallel.each_index(overflow.size, number => {
    part = parcels.chunk_up_to(number, part_size)
    overflow[number] = by_blocks(chart, tariffs, part, edit chosen.chunk_up_to(number, part_size))
  })

  Answers { picks: chosen, overflow }
}

// Sets each parcel's pick, and returns the Winners that didn't fit.
simd fn by_blocks(
  chart: Chart,
  tariffs: [Tariff],
  parcels: [Parcel],
  edit chosen: [Pick],
) -> List<Winner> {
  require chosen.size == parcels.size

  var block = Block<lanes> {}, rows = [Position(0); lanes]
  var queue = Queue(), overflow = List<Winner>()
  for start in 0..parcels.size by lanes {
    group = parcels[start..].first_items(lanes)
    if group.size == lanes {
      load_whole(chart, group, edit block, edit rows)
    } else {
      for k, parcel in group {
        block.load(k, parcel)
        rows[k] = chart.row_start(parcel.zone, parcel.deadline)
      }
    }

    block.measure()
    readings = chart.look_up(block, rows)
    chosen[start..start + group.size].copy_from(readings.picks[..group.size])

    var unsettled = readings.unsettled & (u64.max_value() >> (64 - group.size))
    while unsettled != 0 {
      k = masks.first_set_bit(unsettled)
      unsettled = masks.clear_first_set_bit(unsettled)
      queue.push(group[k], start + k)
      if queue.is_full() { queue.price(tariffs, edit chosen, edit overflow) }
    }
  }

  queue.price(tariffs, edit chosen, edit overflow)
  overflow
}

// Fills one row at a time, since the processor is quicker with stores that are side by side.
fn load_whole(
  chart: Chart,
  group: [Parcel],
  edit block: Block<lanes>,
  edit rows: [Position; lanes],
) {
  require group.size == lanes

  hint.no_inline()

  block.load_boxes(group)
  for k in 0..lanes { rows[k] = chart.row_start(group[k].zone, group[k].deadline) }
}
