import sim
import ./cards { Cents, Limit, Service, Side, ZoneRate }
import ./tests/helpers { home }
import ./tests/trials { Trial }

fn card(days: u8, take prices: List<Cents>, take limits: List<Limit> = []) -> RateCard {
  RateCard {
    carrier: "Heron",
    divisor: none,
    weight_step: 1_000,
    surcharges: [Surcharge { name: "Long", cents: 0, over: [:longest_side(1_200)] }],
    services: [Service { name: "Ground", limits, rates: [ZoneRate { zone: 2, days, prices }] }],
  }
}

fn parcel(length: Side, grams: Grams = 900, deadline: u8 = 3) -> Parcel {
  Parcel { sides: [100, length, 100], grams, zone: 2, deadline }
}

type Reading = service(u32) | nobody | unsettled

fn reading(chart: Chart, parcel: Parcel) -> Reading {
  var block = Block<4> {}, reader = Reader<4>()
  block.load(0, parcel)
  reader.rows[0] = chart.row_start(parcel.address(), parcel.deadline)
  if (reader.look_up(chart, edit block) & 1) != 0 { return :unsettled }
  cell = picks.cell_of(reader.picks[0])
  if cell == no_offer { :nobody } else { :service(picks.service_in(cell)) }
}

test "the chart has the first of the cheapest services that are in time" {
  chart = Chart([card(4, [100]), card(3, [400]), card(1, [400, 500])])
  expect reading(chart, parcel(100)) == :service(1)
  expect reading(chart, parcel(100, deadline: 2)) == :service(2)
  expect reading(chart, parcel(100, deadline: 255)) == :service(0)
  expect reading(chart, parcel(100, grams: 1_001)) == :service(2)
}

test "a parcel that's too urgent, too heavy or too far is settled with no offer" {
  chart = Chart([card(1, [400, 500])])
  expect reading(chart, parcel(2_000, deadline: 0)) == :nobody
  expect reading(chart, parcel(2_000, grams: 2_001)) == :nobody
  expect reading(chart, Parcel { ..parcel(2_000), zone: each(0, 1, 3, 255) }) == :nobody
}

test "only the limits and surcharges of the chart's own service leave a parcel unsettled" {
  chart = Chart([card(3, [400], [:weight(950)]), card(1, [500], [:longest_side(99)])])
  expect reading(chart, parcel(1_200, grams: 950)) == :service(0)
  expect reading(chart, parcel(1_201)) == :unsettled
  expect reading(chart, parcel(100, grams: 951)) == :unsettled
}

test "a minimum weight unsettles only the lighter steps that it could make cheaper" {
  var with_minimum = card(1, [300, 400, 500, 400, 600])
  with_minimum.surcharges[0].minimum_grams = 3_001
  chart = Chart([card(1, [450, 450, 450, 450, 450]), with_minimum])
  expect reading(chart, parcel(100, grams: each(1_000, 2_000, 4_000))) == :service(1)
  expect reading(chart, parcel(100, grams: 3_000)) == :unsettled
  expect reading(chart, parcel(100, grams: 5_000)) == :service(0)
}

test "a flat fee is in the chart, for just the addresses that pay it" {
  var with_fee = card(1, [400])
  with_fee.surcharges = List.filled(each(0, 31), with_fee.surcharges[0]) + [home]
  chart = Chart([with_fee, card(1, [600])])
  expect reading(chart, parcel(100)) == :service(0)
  expect reading(chart, Parcel { ..parcel(100), to_home: true }) == :service(1)
  expect reading(Chart([with_fee]), Parcel { ..parcel(100), to_home: true }) == :service(0)
}

test "a flat fee's minimum unsettles only the parcels that it raises" {
  surcharges: List<Surcharge> = [Surcharge { ..home, minimum_grams: 2_000 }]
  chart = Chart([RateCard { ..card(1, [400, 500]), surcharges }])
  expect reading(chart, parcel(100)) == :service(0)
  expect reading(chart, Parcel { ..parcel(100), to_home: true }) == :unsettled
  expect reading(chart, Parcel { ..parcel(100, grams: 1_001), to_home: true }) == :service(0)
}

test "homes have rows of their own only if a card has a flat fee for them" {
  plain = card(1, [400, 500])
  expect Chart([plain]).cells.size == 6
  expect Chart([RateCard { ..plain, surcharges: [home] }]).cells.size == 9
}

test "a step that there was no room for is unsettled" {
  cards = [card(1, [400, 500])]
  expect reading(Chart(cards, 4), parcel(100)) == :service(0)
  expect reading(Chart(cards, 4), parcel(100, grams: 1_001)) == :unsettled
  expect reading(Chart(cards, 1), parcel(100)) == :unsettled
}

// The claims count the cells that are in use, and can't see a list's spare room.
test "a full chart holds 4 MB for its cells, and no room for more" {
  longest = card(1, List.filled(65_535, Cents(400)))
  var chart = Chart(List.filled_by(8, n => RateCard { ..longest, weight_step: Grams(n + 1) }))
  expect 4 * chart.cells.size == 4 << 20
  expect sim.bytes_allocated(() => chart.cells.push(no_offer)) > 0
}

// The comparisons with the plain version would say nothing of the chart if it settled no parcel.
test "the trials reach every kind of reading" {
  var settled = 0, nobody = 0, unsettled = 0
  for seed in 0..100 {
    trial = Trial(u64(seed))
    chart = Chart(trial.cards)
    for each_parcel in trial.batch {
      match reading(chart, each_parcel) {
        :service(_) => settled += 1
        :nobody => nobody += 1
        :unsettled => unsettled += 1
      }
    }
  }

  expect [settled, nobody, unsettled].all(count => count >= 200)
}
