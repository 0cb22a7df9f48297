// Runs a batch through the chart, and prices in full the parcels that it doesn't settle.

import masks
import parallel
import ./blocks { Block }
import ./cards { Parcel }
import ./chart { Chart, Reader }
import ./markets { Market }
import ./picks { Pick }
import ./rules { shipment_of }
import ./winners { Queue, Tariffs, Winner, is_right }

// The chart is read for this many parcels at once.
const lanes = 64

// Up to this many parcels are quicker one at a time than in a block that's mostly empty.
const max_order = 8

// The cores share a batch out in parts of this size. Parts of 512 to 1,536 were no faster.
const part_size = 1_024

// A pick for each parcel, and for each part of the batch, the Winners that didn't fit in theirs.
pub type Answers { pub readonly picks: List<Pick>, overflow: List<List<Winner>> }

// The Winners of the part that this parcel is in.
pub spec fn Answers.overflow_for(self, index: Int) -> [Winner] {
  @overflow.get(index / part_size) else []
}

pub spec fn Answers.are_right(self, market: Market, parcels: [Parcel]) -> Bool {
  @picks.size == parcels.size and every i, parcel in parcels {
    is_right(@picks[i], @overflow_for(i), market, shipment_of(parcel))
  }
}

// For a parcel whose pick isn't whole, its offer, or none if it has none.
pub inline fn Answers.overflow_winner(self, index: Size) -> read Winner? {
  proved require index < @picks.size
  proved require if picks.winner_position(@picks[index]) is some(at) {
    at < @overflow_for(index).size
  }

  claim if picks.winner_position(@picks[index]) is some(at) {
    result == @overflow_for(index)[at]
  } else {
    result is none
  }

  position = try picks.winner_position(@picks[index])
  @overflow[index / part_size][position]
}

pub inline fn answer(chart: Chart, tariffs: Tariffs, parcels: [Parcel]) -> Answers {
  proved require chart.is_for(tariffs.market.entries)
  claim result.are_right(tariffs.market, parcels)

  if parcels.size <= max_order {
    one_by_one(chart, tariffs, parcels)
  } else {
    by_parts(chart, tariffs, parcels)
  }
}

simd fn one_by_one(chart: Chart, tariffs: Tariffs, parcels: [Parcel]) -> Answers {
  proved require parcels.size <= part_size
  proved require chart.is_for(tariffs.market.entries)
  claim result.are_right(tariffs.market, parcels)

  var chosen = List<Pick>(), overflow = List<Winner>()
  chosen.reserve(parcels.size)
  for index, parcel in parcels {
    invariant chosen.size == index
    invariant every i in 0..index {
      is_right(chosen[i], overflow, tariffs.market, shipment_of(parcels[i]))
    }

    chosen.push(alone(chart, tariffs, parcel, edit overflow))
  }

  Answers { picks: chosen, overflow: if overflow.is_empty() { [] } else { [overflow] } }
}

inline fn alone(
  chart: Chart,
  tariffs: Tariffs,
  parcel: Parcel,
  edit overflow: List<Winner>,
) -> Pick {
  proved require chart.is_for(tariffs.market.entries)
  claim is_right(result, overflow, tariffs.market, shipment_of(parcel))
  claim (old overflow).is_prefix_of(overflow)

  var block = Block<1> {}, reader = Reader<1>()
  block.load(0, parcel)
  reader.rows[0] = chart.row_start(parcel.address(), parcel.deadline)
  if reader.look_up(chart, edit block) != 0 {
    return winners.price_alone(block, tariffs, edit overflow)
  }

  proof chart.settles_rightly(tariffs.market, block.shipment(0), reader.picks[0])
  reader.picks[0]
}

fn by_parts(chart: Chart, tariffs: Tariffs, parcels: [Parcel]) -> Answers {
  proved require chart.is_for(tariffs.market.entries)
  claim result.are_right(tariffs.market, parcels)

  var chosen = List.filled(parcels.size, Pick(0))
  var overflow = List.filled(parcels.size.ceil_div(part_size), List<Winner>())
  parallel.each_index(overflow.size, number => {
    part = parcels.chunk_up_to(number, part_size)
    overflow[number] = by_blocks(chart, tariffs, part, edit chosen.chunk_up_to(number, part_size))
  })

  Answers { picks: chosen, overflow }
}

// Sets each parcel's pick, and returns the Winners that didn't fit.
fn by_blocks(
  chart: Chart,
  tariffs: Tariffs,
  parcels: [Parcel],
  edit chosen: [Pick],
) -> List<Winner> {
  require chosen.size == parcels.size
  proved require chart.is_for(tariffs.market.entries)
  claim every i, parcel in parcels {
    is_right(chosen[i], result, tariffs.market, shipment_of(parcel))
  }

  spec market = tariffs.market
  var block = Block<lanes> {}, reader = Reader<lanes>()
  var queue = Queue(proof_only(parcels)), overflow = List<Winner>()
  for number in 0..parcels.size.ceil_div(lanes) {
    invariant every i in 0..min(number * lanes, parcels.size) {
      queue.has(i) or is_right(chosen[i], overflow, market, shipment_of(parcels[i]))
    }

    start = number * lanes
    blockful = parcels[start..].first_items(lanes)
    var unsettled = read_chart(chart, blockful, edit block, edit reader, tariffs.market)
    chosen[start..start + blockful.size].copy_from(reader.picks[..blockful.size])
    while unsettled != 0 {
      invariant every i in 0..start + blockful.size {
        has_bit(unsettled, i - start)
          or queue.has(i)
          or is_right(chosen[i], overflow, market, shipment_of(parcels[i]))
      }

      k = masks.first_set_bit(unsettled)
      unsettled = masks.clear_first_set_bit(unsettled)
      queue.push(blockful[k], start + k)
      if queue.is_full() { queue.price(tariffs, edit chosen, edit overflow) }
    }
  }

  queue.price(tariffs, edit chosen, edit overflow)
  overflow
}

// Sets the reader's picks for up to a block of parcels, and returns a bit for each that's
// unsettled.
inline fn read_chart(
  chart: Chart,
  parcels: [Parcel],
  edit block: Block<lanes>,
  edit reader: Reader<lanes>,
  market: ProofOnly<Market>,
) -> u64 {
  proved require 1 <= parcels.size <= lanes and chart.is_for(market.entries)
  proved require every k in 0..lanes { chart.has_row(reader.rows[k]) }
  claim every k in 0..lanes { chart.has_row(reader.rows[k]) }
  claim every k in parcels.size..lanes { not has_bit(result, k) }
  claim every k, parcel in parcels {
    has_bit(result, k) or winners.settles(reader.picks[k], market, shipment_of(parcel))
  }

  if parcels.size == lanes {
    // The processor is quicker with stores that are side by side, so this fills a row at a time.
    block.load_boxes(parcels)
    chart.find_rows(parcels, edit reader.rows)
  } else {
    for k, parcel in parcels {
      invariant every j in 0..k { block.shipment(j) == shipment_of(parcels[j]) }

      block.load(k, parcel)
      reader.rows[k] = chart.row_start(parcel.address(), parcel.deadline)
    }
  }

  unsettled = reader.look_up(chart, edit block)

  prove every k, parcel in parcels {
    has_bit(unsettled, k) or winners.settles(reader.picks[k], market, shipment_of(parcel))
  } by {
    if not has_bit(unsettled, k) {
      chart.settles_rightly(market, shipment_of(parcel), reader.picks[k])
    }
  }

  unsettled & (u64.max_value() >> (64 - parcels.size))
}
