import ./bench/shipper { Day }
import ./blocks { Block }
import ./chart { Reader }
import ./tests/helpers { box, card, flat, ground, home, long, pole, winner }
import ./tests/trials { Trial }

test "a quote names the service and itemizes the price" {
  unmet = Surcharge { name: "Heavy", cents: 700, over: [:weight(900)] }
  bulky = Surcharge { name: "Bulky", cents: 200, over: [:girth(300)] }
  dear = card([], ground(5_000), carrier: "Otter")
  chooser = Chooser([dear, card([long, unmet, bulky], ground(days: 2), 1_250)])
  quotes = chooser.choose([Parcel { sides: [100, 1_210, 100], grams: 900, zone: 1, deadline: 2 }])
  quote = quotes.for_parcel(0) else panic("the parcel was refused")

  expect (quote.card_index, quote.service_index) == (1, 0)
  expect quote.carrier == "Heron" and quote.service == "Ground"
  expect (quote.days, quote.billed_grams) == (2, 3_000)
  expect (quote.base, quote.fuel, quote.total) == (800, 238, 2_138)
  expect quote.has_narrow_surcharge()
  expect quote.surcharges() == [
    Charge { name: "Long", cents: 900, is_narrow: true },
    Charge { name: "Bulky", cents: 200, is_narrow: false },
  ]
}

test "cards are compared by their totals, and a tie goes to the first" {
  expect winner([card([long]), card([], ground(1_499))], pole()) == (1, 1_699)
  expect winner([card([long]), card([], ground(1_500))], pole()) == (0, 1_700)
  expect winner([card([], ground(1_500)), card([long])], pole()) == (0, 1_700)
  expect winner([card(fuel: 1_000), card([], ground(679))], pole()) == (1, 879)
}

test "a parcel that nobody can deliver in time has no quote" {
  expect winner([card([], ground(days: 2))], pole()) is none
  expect winner([], pole()) is none
  expect winner([RateCard { ..card(), services: [] }], pole()) is none
}

test "each parcel gets its own answer, whatever the size of the batch" {
  size = each(0, 1, 8, 9, 31, 32, 33, 63, 64, 65, 95, 128, 1_024, 1_025, 2_100)
  chooser = Chooser([card()])
  quotes = chooser.choose(List.filled_by(size, n => pole(Grams(3_000 + n % 37 * 1_000))))

  expect quotes.size == size
  for n in 0..size { expect quotes.for_parcel(n)?.total == 800 + n % 37 * 100 }
}

test "a chart that's short of room changes no quote" (seed: u64, room: u8) {
  trial = Trial(seed)
  chooser = Chooser { ..Chooser(trial.cards, trial.margin), chart: Chart(trial.cards, room) }
  expect trial.first_difference_with(chooser) is none
}

// A chart that settled nothing would keep every claim, and only be slow.
test "a chooser's chart settles most of a shipper's day" {
  var day = Day(1, 2_000, rounding: each(0, 2, 5))
  if each(false, true) { day = day.with_terms() }
  chooser = Chooser(day.cards)
  var block = Block<1> {}, reader = Reader<1>(), unsettled = 0
  for parcel in day.parcels {
    block.load(0, parcel)
    reader.rows[0] = chooser.chart.row_start(parcel.address(), parcel.deadline)
    unsettled += Int(reader.look_up(chooser.chart, edit block) != 0)
  }

  expect unsettled <= 300
}

test "a batch keeps no addresses unless a card's terms need them" {
  (surcharge, kept) = each((flat(150), 0), (home, 1))
  chooser = Chooser([card([surcharge])])
  expect chooser.choose([pole()]).addresses.size == kept
}

test "the first of the cheapest wins among more services than the chart can name" {
  cheapest = each(31, 32, 126, 127, 128, 129)
  chooser = Chooser(List.filled_by(140, n => card([], ground(600 + Int(n < cheapest)))))
  quotes = chooser.choose([pole()])
  expect quotes.for_parcel(0)?.card_index == cheapest
}

test "offers that are too dear for a pick are found again in every part of a large batch" {
  dear = Surcharge { ..long, cents: 1_000_000 }
  rate_cards: List<RateCard> = [card([dear])]
  batch = List.filled_by(2_100, n => box(Side(1_198 + n % 5), Grams(3_000 + n % 37 * 1_000)))
  expect Trial { cards: rate_cards, margin: Margin {}, batch }.first_difference() is none
}

// The generated cards' surcharges overlap, so they seldom show that one of many was overlooked.
test "any one of 32 surcharges is charged when it's the only one" {
  position = each(0..32)
  unmet = Surcharge { name: "Heavy", cents: 7, over: [:weight(900)] }
  surcharges = List.filled_by(32, n => if n == position { long } else { unmet })
  chooser = Chooser([card(surcharges)])
  quotes = chooser.choose(List.filled(each(1, 64), pole(900)))
  quote = quotes.for_parcel(0) else panic("the parcel was refused")
  expect (quote.base, quote.total) == (800, 1_700)
  expect quote.surcharges() == [Charge { name: "Long", cents: 900, is_narrow: true }]
}

const fixed: Chooser = Chooser([card([long])]) catch _ { panic("a bad card") }

test "a chooser can be a constant" {
  quotes = fixed.choose([pole()])
  expect quotes.for_parcel(0)?.total == 1_700
}
