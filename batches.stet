// Runs a batch through the chart, and prices in full the parcels that it doesn't settle.

import masks
import parallel
import ./blocks { Block }
import ./cards { Parcel }
import ./chart { Chart, Reader }
import ./picks { Pick }
import ./winners { Queue, Tariffs, Winner }

// The chart is read for this many parcels at once.
const lanes = 64

// Up to this many parcels are quicker one at a time than in a block that's mostly empty.
const max_order = 8

// The cores share a batch out in parts of this size. Parts of 512 to 1,536 were no faster.
const part_size = 1_024

// A pick for each parcel, and for each part of the batch, the Winners that didn't fit in theirs.
pub type Answers { pub readonly picks: List<Pick>, overflow: List<List<Winner>> }

// For a parcel whose pick isn't whole, its offer, or none if it has none.
pub inline fn Answers.winner_for(self, index: Size) -> read Winner? {
  position = try picks.position_of(@picks[index])
  @overflow[index / part_size][position]
}

pub inline fn answer(chart: Chart, tariffs: Tariffs, parcels: [Parcel]) -> Answers {
  if parcels.size <= max_order {
    one_by_one(chart, tariffs, parcels)
  } else {
    by_parts(chart, tariffs, parcels)
  }
}

simd fn one_by_one(chart: Chart, tariffs: Tariffs, parcels: [Parcel]) -> Answers {
  var overflow = List<Winner>()
  chosen = parcels.map(parcel => {
    var block = Block<1> {}, reader = Reader<1>()
    block.load(0, parcel)
    reader.rows[0] = chart.row_start(parcel.zone, parcel.deadline)
    if reader.look_up(chart, edit block) == 0 { return reader.picks[0] }

    winners.price_alone(block, tariffs, edit overflow)
  })

  Answers { picks: chosen, overflow: if overflow.is_empty() { [] } else { [overflow] } }
}

fn by_parts(chart: Chart, tariffs: Tariffs, parcels: [Parcel]) -> Answers {
  var chosen = List.filled(parcels.size, Pick(0))
  var overflow = List.filled(parcels.size.ceil_div(part_size), List<Winner>())
  parallel.each_index(overflow.size, number => {
    part = parcels.chunk_up_to(number, part_size)
    overflow[number] = by_blocks(chart, tariffs, part, edit chosen.chunk_up_to(number, part_size))
  })

  Answers { picks: chosen, overflow }
}

// Sets each parcel's pick, and returns the Winners that didn't fit.
fn by_blocks(
  chart: Chart,
  tariffs: Tariffs,
  parcels: [Parcel],
  edit chosen: [Pick],
) -> List<Winner> {
  require chosen.size == parcels.size

  var block = Block<lanes> {}, reader = Reader<lanes>()
  var queue = Queue(proof_only(parcels)), overflow = List<Winner>()
  for start in 0..parcels.size by lanes {
    group = parcels[start..].first_items(lanes)
    if group.size == lanes {
      // The processor is quicker with stores that are side by side, so this fills a row at a time.
      block.load_boxes(group)
      for k in 0..lanes {
        reader.rows[k] = chart.row_start(group[k].zone, group[k].deadline)
      }
    } else {
      for k, parcel in group {
        block.load(k, parcel)
        reader.rows[k] = chart.row_start(parcel.zone, parcel.deadline)
      }
    }

    var unsettled = reader.look_up(chart, edit block) & (u64.max_value() >> (64 - group.size))
    chosen[start..start + group.size].copy_from(reader.picks[..group.size])
    while unsettled != 0 {
      k = masks.first_set_bit(unsettled)
      unsettled = masks.clear_first_set_bit(unsettled)
      queue.push(group[k], start + k)
      if queue.is_full() { queue.price(tariffs, edit chosen, edit overflow) }
    }
  }

  queue.price(tariffs, edit chosen, edit overflow)
  overflow
}
