// Times a large shipper's day of quoting, 100 times over: five cards and a million parcels, mostly
// in large batches, with every quote read in full. It prints a checksum of all that it read.
// With --rounding, two of the cards have a side step of 10 mm. With --terms, every card has a home
// fee, amounts by zone, a group and minimum weights, and 70% of the parcels go to homes.

import parcels { Chooser, Quotes }
import ./shipper { Day }

const repeats = 100

// Reads what a caller would put on a label and an invoice.
fn checksum(quotes: Quotes) -> Int {
  var sum = 0
  for index in 0..quotes.size {
    quote = quotes.for_parcel(index) else continue
    sum += quote.card_index + quote.service_index + quote.carrier.size + quote.service.size
    sum += quote.days + quote.billed_grams + quote.base + quote.fuel + quote.total
    sum += quote.minimum_from()?.size else 0
    for charge in quote.surcharges() {
      sum += charge.name.size + charge.cents + Int(charge.is_narrow)
    }
  }

  sum
}

fn main() {
  var day = Day(1, rounding: if Env.args() is ["--rounding"] { 2 } else { 0 })
  if Env.args() is ["--terms"] { day = day.with_terms() }
  start = Clock.monotonic()
  chooser = Chooser(day.cards)
  var sum = 0
  for _ in 0..repeats {
    var at = 0
    for size in day.batch_sizes {
      sum += checksum(chooser.choose(day.parcels[at..at + size]))
      at += size
    }
  }

  elapsed = Clock.monotonic() - start
  nanoseconds = 1_000.0 * F64(elapsed.micros()) / F64(repeats * day.parcels.size)
  Log.line("{elapsed.ms()} ms, or {nanoseconds.to_fixed(2)} ns a parcel")
  Console.print("checksum {sum}")
}
