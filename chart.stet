// A chart of the cheapest offer for each zone, deadline and weight step, worked out in advance as
// if there were no limits and no surcharges.
//
// A limit can only remove an offer, and a surcharge can only make it dearer. So if the chart's
// service accepts a parcel and adds no surcharge, nothing can beat it or tie ahead of it. And if
// the chart has no offer, there is none. That settles most parcels, and the rest are priced in
// full.

import hint
import ./blocks { Block, Ceilings, Scale, Step }
import ./cards { RateCard, Service }
import ./fees
import ./picks { Pick, no_offer }

// The chart leaves out the heaviest steps to stay within this many cells, which are 4 MB.
const max_cells = 1 << 20

pub type Position = u32 where it <= max_cells

// One shuffle can read a table of this size. Services that are this far apart share an entry.
const ceiling_count = 32

pub type Chart {
  zone_slots: [u16; 256],
  row_starts: List<[Position; 256]>,  // By a zone's slot and a deadline. Row 0 has no offers.
  sections: List<Section>,
  cells: List<u32>,
  // By service, the most that a parcel can be without a refusal or a surcharge.
  ceilings: Ceilings<ceiling_count>,
}

// The part of each row that's for the cards with this scale. It has a cell for each step, and the
// one for `last_step` stands for every heavier parcel too.
type Section { scale: Scale, start: Position, last_step: Step }

// The cards have to have passed `cards.check`.
pub fn Chart.new(cards: [RateCard], room: Position = max_cells) -> Chart {
  // A zone has a row for each number of days that some service takes to reach it.
  var speeds = Map<u8, Set<u8>>()
  var scales = List<Scale>(), step_counts = List<Int>()
  for card in cards {
    scales.push_unique(Scale(card))
    step_counts.grow_to(scales.size, 0)
    section = scales.find(Scale(card)) else panic("the scale was just added")
    for service in card.services {
      for rate in service.rates {
        speeds.get_or_insert(rate.zone, Set()).add(rate.days)
        step_counts[section] = max(step_counts[section], rate.prices.size)
      }
    }
  }

  var row_count = 1
  for _, days in speeds { row_count += days.size }
  widest = Int(room) / (row_count * max(scales.size, 1))
  if widest == 0 { return Chart.blank(cards[0]) }

  var sections = List<Section>(), first_row = List<u32>()
  for index, scale in scales {
    last_step = min(step_counts[index], widest - 1)
    sections.push(Section { scale, start: Position(first_row.size), last_step: Step(last_step) })
    first_row.grow_by(last_step, no_offer)
    first_row.push(if last_step < step_counts[index] { picks.unknown } else { no_offer })
  }

  width = first_row.size
  var chart = Chart {
    zone_slots: [0; 256],
    row_starts: [[0; 256]],
    sections,
    cells: first_row.repeat(row_count),
    ceilings: Ceilings(),
  }

  var start = width
  for zone, days in speeds {
    var starts = [Position(0); 256]
    for day in days.keys().sorted() {
      starts[day..].fill(Position(start))
      start += width
    }

    chart.zone_slots[zone] = u16(chart.row_starts.size)
    chart.row_starts.push(starts)
  }

  var number = 0
  for card in cards {
    for service in card.services {
      chart.add(card, service, number)
      number += 1
    }
  }

  // What's in time for one deadline is in time for the next.
  for starts in copy chart.row_starts {
    for day in 1..256 {
      (earlier, later) = (Int(starts[day - 1]), Int(starts[day]))
      if earlier == later { continue }
      for k in 0..width {
        chart.cells[later + k] = min(chart.cells[later + k], chart.cells[earlier + k])
      }
    }
  }

  chart
}

// A chart that settles no parcel, for cards that would need too many cells even for one step.
fn Chart.blank(card: RateCard) -> Chart {
  Chart {
    zone_slots: [0; 256],
    row_starts: [[0; 256]],
    sections: [Section { scale: Scale(card), start: 0, last_step: 0 }],
    cells: [picks.unknown],
    ceilings: Ceilings(),
  }
}

fn Chart.add(edit self, card: RateCard, service: Service, number: Int) {
  section = @sections.first_where(each => each.scale == Scale(card)) else panic("no section")
  for rate in service.rates {
    start = Int(@row_start(rate.zone, rate.days)) + section.start
    for step, cents in rate.prices.first_items(section.last_step) {
      cell = picks.cell_for(u32(fees.with_fuel(cents, card.fuel)), u32(number), rate.days)
      @cells[start + step] = min(@cells[start + step], cell)
    }
  }

  @ceilings.add(number % ceiling_count, service.limits)
  for surcharge in card.surcharges { @ceilings.add(number % ceiling_count, surcharge.over) }
}

pub inline fn Chart.row_start(self, zone: u8, deadline: u8) -> Position {
  @row_starts[@zone_slots[zone]][deadline]
}

// The chart's pick for each lane. Bit k of `unsettled` is set if lane k has to be priced in full.
pub data Readings<n> { picks: [Pick; n], unsettled: u64 }

pub inline fn Chart.look_up<n>(self, block: Block<n>, rows: [Position; n]) -> Readings<n> {
  cells = @cells[..]
  var best = [no_offer; n], best_step = [Step(0); n], cell = [u32(0); n]
  for section in @sections {
    var step = [Step(0); n], position = [u32(0); n]
    for k in 0..n {
      step[k] = min(section.scale.step_of(block.weight[k], block.volume[k]), section.last_step)
      position[k] = u32(rows[k]) + section.start + step[k]
    }

    if n == 1 { cell[0] = cells[position[0]] } else { fetch(cells, position, edit cell) }
    for k in 0..n {
      best_step[k] = if cell[k] < best[k] { step[k] } else { best_step[k] }
      best[k] = min(best[k], cell[k])
    }
  }

  var doubt = [u32(0); n], found = [Pick(0); n]
  for k in 0..n { doubt[k] = u32(not picks.is_whole(best[k])) }
  for measure in 0..6 {
    ceilings = @ceilings.most[measure]
    var ceiling = [u32(0); n]
    for k in 0..n {
      ceiling[k] = ceilings[picks.service_in(best[k]) % ceiling_count]
    }

    for k in 0..n {
      doubt[k] = if block.measures[measure][k] > ceiling[k] { 1 } else { doubt[k] }
    }
  }

  var unsettled: u64 = 0
  for k in 0..n {
    unsettled |= if (doubt[k] != 0) & (best[k] != no_offer) { u64(1) << k } else { 0 }
  }

  for k in 0..n { found[k] = picks.charted(best[k], best_step[k]) }
  Readings { picks: found, unsettled }
}

// This is the only work that's done a lane at a time. If it were inlined, the compiler would give
// its caller no version for AVX-512.
fn fetch<n>(cells: [u32], positions: [u32; n], edit found: [u32; n]) {
  hint.no_inline()
  for k in 0..n { found[k] = cells[positions[k]] }
}
