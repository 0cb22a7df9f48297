import ./cards { Cents, Limit, Parcel, ZoneRate }

fn card_with(take services: List<Service>) -> RateCard {
  RateCard { carrier: "Heron", divisor: 5_000, weight_step: 1_000, services }
}

fn service(days: u8, take prices: List<Cents>, take limits: List<Limit> = []) -> Service {
  Service { name: "Ground", limits, rates: [ZoneRate { zone: 2, days, prices }] }
}

const cube = Parcel { sides: [100, 100, 100], grams: 1_000, zone: 2, deadline: 3 }

// The winning service's position, price and days.
fn winner(take services: List<Service>, parcel: Parcel = cube) -> (u32, u32, u32)? {
  var block = Block<4> {}
  block.load(0, parcel)
  block.measure()
  var alone = Block<1> {}
  alone.load(0, parcel)
  alone.measure()
  table = BaseTable(card_with([]), services)
  step = block.step_on(0, blocks.Scale(card_with([])))
  bases = table.cheapest(block, [step; 4])
  single = table.cheapest_alone(alone, step)
  expect (single.fare[0] == refused) == (bases.fare[0] == refused)
  if bases.fare[0] == refused { return none }
  expect (single.service[0], single.fare[0]) == (bases.service[0], bases.fare[0])
  (bases.service[0], fare_cents(bases.fare[0]), fare_days(bases.fare[0]))
}

test "the cheapest service that's in time and accepts the parcel wins" {
  late = service(4, [100])
  too_small = service(1, [200], [:girth(399)])
  exact_fit = service(3, [400], [:girth(400), :weight(1_000)])
  expect winner([late, too_small, service(1, [500]), exact_fit]) == (3, 400, 3)
  expect winner([late, too_small]) is none
}

test "a tie goes to the first service, even if a later one is faster" {
  expect winner([service(3, [400]), service(1, [400])]) == (0, 400, 3)
}

test "a zone or a weight without a price is refused" {
  short = service(1, [100])
  long = service(1, [300, 400])
  expect winner([short, long], Parcel { ..cube, grams: 1_001 }) == (1, 400, 1)
  expect winner([short, long], Parcel { ..cube, grams: each(2_001, 0xffff_ffff) }) is none
  expect winner([short, long], Parcel { ..cube, zone: each(0, 1, 3, 255) }) is none
}

test "the highest price and the most days aren't taken for a refusal" {
  slowest = Parcel { ..cube, deadline: 255 }
  expect winner([service(255, [16_777_214])], slowest) == (0, 16_777_214, 255)
  expect winner([service(255, [])], slowest) is none
}

test "a service is never given the price of the next weight step" {
  expect winner([service(1, [500, 100]), service(1, [400, 200])]) == (1, 400, 1)
}
