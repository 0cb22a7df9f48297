// Runs a batch through the chart, and prices in full the parcels that it doesn't settle.

import masks
import ./blocks { Block }
import ./cards { Parcel }
import ./chart { Chart, Position }
import ./picks { Pick }
import ./winners { Tariff, Winner }

// The chart is read for this many parcels at once, and this many are priced in full at once.
const lanes = 64
const full_lanes = 32

// A pick for each parcel, and the Winners that some of them point to.
pub data Answers { picks: List<Pick> = [], winners: List<Winner> = [] }

pub simd fn answer(chart: Chart, tariffs: [Tariff], parcels: [Parcel]) -> Answers {
  var answers = Answers {}
  answers.picks.reserve_exact(parcels.size)
  var block = Block<lanes> {}, rows = [Position(0); lanes]
  var waiting = Block<full_lanes> {}, waiting_count = 0
  for start in 0..parcels.size by lanes {
    part = parcels[start..].first_items(lanes)
    for line in 0..lanes / 4 { parcels.prefetch(start + 2 * lanes + 4 * line) }
    for k, parcel in part {
      block.load_box(k, parcel)
      rows[k] = chart.row_start(parcel.zone, parcel.deadline)
    }

    block.measure()
    readings = chart.look_up(block, rows)
    answers.picks.extend(readings.picks[..part.size])

    var unsettled = readings.unsettled & (u64.max_value() >> (64 - part.size))
    while unsettled != 0 {
      k = masks.first_set_bit(unsettled)
      unsettled = masks.clear_first_set_bit(unsettled)
      answers.picks[start + k] = picks.priced(answers.winners.size + waiting_count)
      waiting.load(waiting_count, part[k])
      waiting_count += 1
      if waiting_count == full_lanes {
        winners.add_for(edit waiting, full_lanes, tariffs, edit answers.winners)
        waiting_count = 0
      }
    }
  }

  if waiting_count > 0 {
    winners.add_for(edit waiting, waiting_count, tariffs, edit answers.winners)
  }

  answers
}
