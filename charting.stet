// Works a chart out from the rate cards, a row at a time.

part of chart

// One way of measuring: a side step, a weight step and a divisor. The cards that have it share a
// section, and `steps` is the length of their longest price list.
data Gauge { ruler: Ruler, scale: Scale, steps: Step = 0 }

// A service, and the position of its card's gauge.
data Member { card: read RateCard, service: read Service, flat_fees: Flats, gauge: Size }

// What all of the rows share. `blank` is a row with no offers.
type Plan {
  members: [Member],
  sections: List<Section>,
  blank: List<u32>,
  entries: ProofOnly<List<Entry>>,
}
  claim @entries.size < 1 << 32
  claim are_members(@members, @entries) and are_laid_out(@sections, @blank)
  claim every member in @members {
    member.gauge < @sections.size and @sections[member.gauge].suits(member, @blank)
  }

// A chart's rows, and the tables that lead to them. These become its fields of the same names.
data Rows { slots: [u16; address_count], row_starts: List<[Position; 256]>, cells: List<u32> }

// The chart has at most `room` cells, and leaves out the heaviest steps if it has to.
pub fn Chart.new(cards: [RateCard], room: Position = max_cells) -> Chart {
  spec entries = markets.lineup(cards)
  proved require are_usable(cards) and entries.size < 1 << 32
  claim result.is_for(entries) and result.cells.size <= max_cells

  var gauges = List<Gauge>()
  members = members_of(cards, edit gauges)
  ceilings = ceilings_for(members, proof_only(entries))
  if gauges.is_empty() { return Chart { ceilings } }

  has_home_rows = cards.any(card => has_home_fee(card))
  speeds = speeds_by_address(members, has_home_rows)
  row_count = rows_needed(speeds)
  widest = Int(room) / row_count / gauges.size
  if widest == 0 {
    return Chart.undecided(gauges[0], ceilings, proof_only(entries))
  }

  // A row has a section for each gauge, so all of the rows fit in the room.
  prove widest * gauges.size <= room / row_count
  plan = Plan(members, gauges, widest, proof_only(entries))
  rows = plan.rows_for(speeds)
  proof plan.rows_are_in_bounds(rows, speeds.size)
  proof plan.every_address_has_rows(rows, cards, has_home_rows)
  Rows { slots, row_starts, cells } = take rows
  Chart { has_home_rows, slots, row_starts, sections: plan.sections, cells, ceilings }
}

// The chart for when there's no room for a cell in each section of each row. It's a single cell,
// which settles no parcel, so any gauge will do for reading it.
fn Chart.undecided(
  gauge: Gauge,
  ceilings: Ceilings<ceiling_count>,
  entries: ProofOnly<List<Entry>>,
) -> Chart {
  proved require are_ceilings_for(ceilings, entries, entries.size)
  claim result.is_for(entries) and result.cells.size == 1

  section = Section { ruler: gauge.ruler, scale: gauge.scale, start: 0, last_step: 0 }
  Chart { sections: [section], cells: [picks.unknown], ceilings }
}

// Homes need rows of their own only if a card has a charted fee for them.
fn has_home_fee(card: RateCard) -> Bool {
  claim result or treats_homes_alike(card)

  card.surcharges.any(surcharge => surcharge.homes_only and flats.is_charted_fee(card, surcharge))
}

// Lists the services by number, and adds their cards' gauges to `gauges`.
fn members_of(cards: [RateCard], edit gauges: List<Gauge>) -> List<Member> {
  from cards

  proved require are_usable(cards)
  claim are_members(result, markets.lineup(cards))
  claim every member in result { member.is_in(gauges) }

  spec entries = markets.lineup(cards)
  var members = List<Member>(), positions = Map<(Grams, Divisor?, Side), Size>()
  for card_index, card in cards {
    invariant members.size == markets.first_number(cards, card_index) <= entries.size
    invariant every key, at in positions {
      at < gauges.size
        and gauges[at].scale.weight_step == key.0
        and gauges[at].scale.divisor == key.1
        and gauges[at].ruler.step == key.2
    }

    flat_fees = Flats(card)
    for service_index, service in card.services {
      invariant members.size
        == markets.first_number(cards, card_index) + service_index
        <= entries.size
      invariant are_members(members, entries[..members.size])
      invariant every member in members { member.is_in(gauges) }
      invariant every key, at in positions {
        at < gauges.size
          and gauges[at].scale.weight_step == key.0
          and gauges[at].scale.divisor == key.1
          and gauges[at].ruler.step == key.2
      }

      gauge = positions.get_or_insert((card.weight_step, card.divisor, card.side_step), gauges.size)
      if gauge == gauges.size {
        gauges.push(Gauge { ruler: Ruler(card.side_step), scale: Scale(card) })
      }

      gauges[gauge].steps = max(gauges[gauge].steps, most_prices(service))
      members.push(Member { card, service, flat_fees, gauge })
    }
  }

  members
}

fn most_prices(service: Service) -> Step {
  proved require service.is_usable()
  claim every rate in service.rates { rate.prices.size <= result }

  var most: Step = 0
  for rate in service.rates { most = max(most, Step(rate.prices.size)) }
  most
}

// For each zone, whether any service takes each number of days to reach it. Each that does gets a
// row.
fn speeds_of(members: [Member]) -> List<[Bool; 256]> {
  claim result.size == 256
  claim every member in members {
    every rate in member.service.rates { result[rate.zone][rate.days] }
  }

  var speeds = List.filled(256, [false; 256])
  for member in members {
    for rate in member.service.rates { speeds[rate.zone][rate.days] = true }
  }

  speeds
}

// The speeds for each address that has rows of its own, by its number.
fn speeds_by_address(members: [Member], has_home_rows: Bool) -> List<[Bool; 256]> {
  claim result.size == if has_home_rows { address_count } else { 256 }
  claim every number, days in result {
    every member in members {
      every rate in member.service.rates { rate.zone != address_at(number).zone or days[rate.days] }
    }
  }

  // Homes are numbered after the other addresses, and a service takes as long to reach either.
  by_zone = speeds_of(members)
  if has_home_rows { by_zone + by_zone } else { by_zone }
}

// There's a blank row, and then one for each speed to each address.
fn rows_needed(speeds: [[Bool; 256]]) -> Int {
  proved require speeds.size <= address_count
  claim result == 1 + speeds.sum(days => row_count_of(days)) >= 1

  1 + speeds.sum(days => row_count_of(days))
}

fn row_count_of(days: [Bool; 256]) -> Int {
  claim 0 <= result <= 256

  days.count(has_row => has_row)
}

fn ceilings_for(members: [Member], entries: ProofOnly<List<Entry>>) -> Ceilings<ceiling_count> {
  proved require are_members(members, entries)
  claim are_ceilings_for(result, entries, entries.size)

  var ceilings = Ceilings<ceiling_count>()
  for number, member in members {
    lane = number % ceiling_count
    spec before = ceilings
    ruler = Ruler(member.card.side_step)
    ceilings.add(lane, ruler.safe_limits(member.service.limits))
    for at, surcharge in member.card.surcharges {
      invariant every k in 0..ceiling_count {
        every shape: Shape {
          if ceilings.admit(k, shape) { before.admit(k, shape) }
        }
      }

      invariant every shape: Shape {
        if shape.is_in_order() and ceilings.admit(lane, shape) {
          rounded = shape.rounded(ruler.step)
          ruler.can_measure(shape)
            and rounded.is_within(member.service.limits)
            and every j in 0..at {
              flats.is_foreseen(member.card, member.card.surcharges[j], rounded)
            }
        }
      }

      if not flats.is_charted_fee(member.card, surcharge) {
        ceilings.add(lane, ruler.safe_limits(surcharge.over))
      }
    }
  }

  ceilings
}

// Gives each gauge a section of at most `widest` cells.
fn Plan.new(
  members: [Member],
  gauges: [Gauge],
  widest: Int,
  entries: ProofOnly<List<Entry>>,
) -> Plan {
  from members

  proved require are_members(members, entries) and every member in members { member.is_in(gauges) }
  proved require widest >= 1 and widest * gauges.size <= max_cells and entries.size < 1 << 32
  claim result.entries == entries and result.blank.size <= widest * gauges.size

  var sections = List<Section>(), blank = List<u32>()
  for index, gauge in gauges {
    invariant sections.size == index
      and blank.size <= widest * index
      and are_laid_out(sections, blank)
    invariant every i, section in sections {
      section.ruler.step == gauges[i].ruler.step
        and identical(section.scale, gauges[i].scale)
        and (section.last_step == gauges[i].steps
          or blank[section.start + section.last_step] == picks.unknown)
    }

    last_step = Step(min(Int(gauge.steps), widest - 1))
    sections.push(Section {
      ruler: gauge.ruler,
      scale: gauge.scale,
      start: Position(blank.size),
      last_step,
    })

    blank.grow_by(last_step, no_offer)
    blank.push(if last_step < gauge.steps { picks.unknown } else { no_offer })
  }

  Plan { members, sections, blank, entries }
}

// Fills in the rows for each address that `speeds` has. One that no service goes to keeps slot 0,
// which leads to the blank row.
fn Plan.rows_for(self, speeds: [[Bool; 256]]) -> Rows {
  proved require speeds.size <= address_count and @blank.size * rows_needed(speeds) <= max_cells
  proved require every number, days in speeds { @has_only(address_at(number).zone, days) }
  claim @has_filled(result, speeds.size) and result.cells.size <= max_cells

  row_count = rows_needed(speeds)
  var rows = Rows { slots: [0; address_count], row_starts: [[0; 256]], cells: @blank }
  rows.cells.reserve_exact(@blank.size * (row_count - 1))
  for number, days in speeds {
    invariant rows.cells.size
      == @blank.size * (1 + speeds[..number].sum(each => row_count_of(each)))
    invariant @has_filled(rows, number)

    if not days.has(true) { continue }

    spec before = rows.cells
    starts = @add_rows(edit rows.cells, address_at(number), days)
    proof @addresses_stay_charted(before, rows.cells)
    rows.slots[number] = u16(rows.row_starts.size)
    rows.row_starts.push(starts)
  }

  rows
}

// Adds an address's rows to the cells, and returns where the row for each deadline starts. An offer
// that's in time for one deadline is in time for every later one, so each row builds on the last.
fn Plan.add_rows(
  self,
  edit cells: List<u32>,
  address: Address,
  days: [Bool; 256],
) -> [Position; 256] {
  proved require @blank.is_prefix_of(cells) and @has_only(address.zone, days)
  proved require cells.size + @blank.size * row_count_of(days) <= max_cells
  claim cells.size == old cells.size + @blank.size * row_count_of(days)
  claim (old cells).is_prefix_of(cells) and @is_charted(cells, address, result)

  rates = @members.map(member => member.service.rates.find_where(rate => rate.zone == address.zone))
  var row = copy @blank, start = Position(0), starts = [Position(0); 256]
  for day in 0..256 {
    invariant cells.size == old cells.size + @blank.size * days[..day].count(has_row => has_row)
    invariant @is_right(row, 0, address, day - 1) and @is_right(cells, start, address, day - 1)

    if days[day] {
      @add_offers(edit row, rates, address, u8(day))
      spec before = cells
      start = Position(cells.size)
      cells.extend(row)
      proof rows_move(before, cells, 0, @sections, @entries)
      proof rows_move(row, cells, start, @sections, @entries)
    } else {
      proof @row_lasts(row, 0, address, day)
    }

    starts[day] = start
  }

  starts
}

// Puts in the row the offers that take just this many days. `rates` has the position of each
// service's rate for the zone.
fn Plan.add_offers(self, edit row: List<u32>, rates: [Int?], address: Address, days: u8) {
  proved require rates.size == @entries.size
  proved require every number, entry in @entries {
    rates[number] == entry.service.rates.find_where(rate => rate.zone == address.zone)
  }

  proved require is_lowered(row, @blank) and @is_right(row, 0, address, days - 1)
  claim is_lowered(row, @blank) and @is_right(row, 0, address, days)

  for number, position in rates {
    invariant is_lowered(row, @blank) and is_sound(row, 0, @sections, @entries, address, days)
    invariant every i, entry in @entries {
      is_bound(row, 0, @sections, entry, i, address, if i < number { days } else { days - 1 })
    }

    service = @members[number].service
    if position is some(at) and service.rates[at].days == days {
      @add_offer(edit row, number, address, service.rates[at])
    }
  }
}

fn Plan.add_offer(self, edit row: List<u32>, number: Size, address: Address, rate: ZoneRate) {
  proved require number < @entries.size
    and rules.rate_for(@entries[number].service, address.zone) == rate
  proved require is_lowered(row, @blank)
    and is_sound(row, 0, @sections, @entries, address, rate.days)
  claim is_lowered(row, old row) and is_sound(row, 0, @sections, @entries, address, rate.days)
  claim is_bound(row, 0, @sections, @entries[number], number, address, rate.days)

  member = @members[number]
  section = @sections[member.gauge]
  flat = member.flat_fees.at(address)
  for step, cents in rate.prices.first_items(section.last_step) {
    total = u32(fees.total_with_fuel(cents + flat.cents, member.card.fuel))

    // A parcel that a charted fee's minimum raises isn't billed at this step.
    cell = if step < flat.step {
      picks.bound_for(total, u32(number))
    } else {
      picks.cell_for(total, u32(number), rate.days)
    }

    row[section.start + step] = min(row[section.start + step], cell)
  }

  spec listed = row
  for at, surcharge in member.card.surcharges {
    invariant is_undercut(row, listed)
    invariant every i in 0..at {
      @allows_for(row, number, address, rate, member.card.surcharges[i])
    }

    @allow_for(edit row, number, address, rate, surcharge)
  }

  proof @prices_make_a_bound(row, number, address, rate)
}

// Lowers the cells of the lighter steps that cost more than this surcharge's minimum weight does.
fn Plan.allow_for(
  self,
  edit row: List<u32>,
  number: Size,
  address: Address,
  rate: ZoneRate,
  surcharge: Surcharge,
) {
  proved require number < @entries.size and row.size == @blank.size
  claim is_undercut(row, old row) and @allows_for(row, number, address, rate, surcharge)

  member = @members[number]
  section = @sections[member.gauge]
  least = Int(surcharge.minimum_grams).ceil_div(member.card.weight_step) - 1
  cents = rate.prices.get(least) else return
  total = fees.total_with_fuel(cents + member.flat_fees.at(address).cents, member.card.fuel)
  cell = picks.bound_for(u32(total), u32(number))
  for step in 0..min(least, section.last_step) {
    invariant is_undercut(row, old row)
    invariant every s in 0..step { cents >= rate.prices[s] or row[section.start + s] <= cell }

    if cents < rate.prices[step] {
      row[section.start + step] = min(row[section.start + step], cell)
    }
  }
}
