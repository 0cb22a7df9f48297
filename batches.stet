// Runs a batch through the chart, and prices in full the parcels that it doesn't settle.

import hint
import masks
import ./blocks { Block }
import ./cards { Parcel }
import ./chart { Chart, Position }
import ./picks { Pick }
import ./winners { Queue, Tariff, Winner }

// The chart is read for this many parcels at once.
const lanes = 64

// Up to this many parcels are quicker one at a time than in a block that's mostly empty.
const max_order = 12

// A pick for each parcel, and the Winners that didn't fit in theirs.
pub data Answers { picks: List<Pick> = [], overflow: List<Winner> = [] }

pub inline fn answer(chart: Chart, tariffs: [Tariff], parcels: [Parcel]) -> Answers {
  if parcels.size <= max_order {
    one_by_one(chart, tariffs, parcels)
  } else {
    by_blocks(chart, tariffs, parcels)
  }
}

simd fn one_by_one(chart: Chart, tariffs: [Tariff], parcels: [Parcel]) -> Answers {
  var overflow = List<Winner>()
  chosen = parcels.map(parcel => {
    var block = Block<1> {}
    block.load(0, parcel)
    block.measure()
    readings = chart.look_up(block, [chart.row_start(parcel.zone, parcel.deadline)])
    if readings.unsettled == 0 { return readings.picks[0] }

    winners.price_alone(block, tariffs, edit overflow)
  })

  Answers { picks: chosen, overflow }
}

simd fn by_blocks(chart: Chart, tariffs: [Tariff], parcels: [Parcel]) -> Answers {
  var answers = Answers {}
  answers.picks.reserve_exact(parcels.size)
  var block = Block<lanes> {}, rows = [Position(0); lanes]
  var queue = Queue()
  for start in 0..parcels.size by lanes {
    part = parcels[start..].first_items(lanes)
    if part.size == lanes {
      load_whole(chart, part, edit block, edit rows)
    } else {
      for k, parcel in part {
        block.load(k, parcel)
        rows[k] = chart.row_start(parcel.zone, parcel.deadline)
      }
    }

    block.measure()
    readings = chart.look_up(block, rows)
    answers.picks.extend(readings.picks[..part.size])

    var unsettled = readings.unsettled & (u64.max_value() >> (64 - part.size))
    while unsettled != 0 {
      k = masks.first_set_bit(unsettled)
      unsettled = masks.clear_first_set_bit(unsettled)
      queue.push(part[k], start + k)
      if queue.is_full() {
        queue.price(tariffs, edit answers.picks, edit answers.overflow)
      }
    }
  }

  queue.price(tariffs, edit answers.picks, edit answers.overflow)
  answers
}

// Fills one row at a time, since the processor is quicker with stores that are side by side.
fn load_whole(
  chart: Chart,
  part: [Parcel],
  edit block: Block<lanes>,
  edit rows: [Position; lanes],
) {
  require part.size == lanes

  hint.no_inline()

  block.load_boxes(part)
  for k in 0..lanes { rows[k] = chart.row_start(part[k].zone, part[k].deadline) }
}
