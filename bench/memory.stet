// Measures how much a Chooser adds to resident memory on Linux, for 1,000 cards of one service, and
// fails if that's more than README.md says. Run it by hand, once for each kind of card.

import io
import parcels { Chooser, RateCard, Service, Surcharge, ZoneAmount, ZoneRate }

const count = 1_000

// `most` is what README.md says to allow, in KB a service.
table Kind   | fee_count: Size | has_amounts: Bool | has_group: Bool | most: Int {
  bare       | 0               | false             | false           | 4
  surcharges | 32              | false             | false           | 15
  amounts    | 32              | true              | false           | 100
  grouped    | 32              | true              | true            | 135
}

fn card(kind: Kind) -> RateCard {
  long = Surcharge {
    name: "Long",
    cents: 900,
    over: [:longest_side(1_200)],
    zone_amounts: if kind.has_amounts { [ZoneAmount { zone: 255, cents: 5 }] } else { [] },
    group: if kind.has_group { "Handling" } else { none },
  }

  // A flat fee takes a further table by zone, so the worst case has one.
  var surcharges = List.filled(kind.fee_count, long)
  if kind.has_amounts { surcharges[0].over = [:weight(0)] }

  RateCard {
    carrier: "Heron",
    divisor: 5_000,
    weight_step: 1_000,
    surcharges,
    services: [Service { name: "Ground", rates: [ZoneRate { zone: 1, days: 1, prices: [600] }] }],
  }
}

fn resident_kb() -> Int {
  status = io.read("/proc/self/status").utf8_lossy()
  line = status.lines().first_where(each => each.starts_with("VmRSS:")) else panic("not Linux")
  line.words().get(1)?.to_int() else panic("VmRSS is a number")
}

fn main() -> u8 {
  kind = Kind.from_name(Env.args().first() else "") else {
    Log.line("give one of bare, surcharges, amounts or grouped")
    return 2
  }

  cards = List.filled(count, card(kind))
  before = resident_kb()
  chooser = Chooser(cards)
  growth = resident_kb() - before
  _ = chooser.choose([])  // This keeps the Chooser until it has been measured.
  Console.print("{kind.name}: {(F64(growth) / F64(count)).to_fixed(1)} KB a service")
  u8(growth > kind.most * count)
}
