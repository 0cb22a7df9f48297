fn card_with(take rates: List<ZoneRate>, take surcharges: List<Surcharge> = []) -> RateCard {
  services: List<Service> = [Service { name: "Ground", rates }]
  RateCard { carrier: "Heron", divisor: 5_000, weight_step: 500, surcharges, services }
}

fn rate(zone: u8, steps: Size = 1) -> ZoneRate {
  ZoneRate { zone, days: 2, prices: List.filled(steps, Cents(500)) }
}

fn fees(count: Size) -> List<Surcharge> {
  List.filled(count, Surcharge { name: "Heavy", cents: 100, over: [:weight(20_000)] })
}

test "a card at every limit is accepted" {
  check([card_with([rate(0, 65_535), rate(255, 0)], fees(32))])
}

test "a card that's past a limit is refused" {
  expect problem_with(card_with([], fees(33))) == :too_many_surcharges
  expect problem_with(card_with([rate(3, 65_536)])) == :too_many_prices("Ground", 3)
}

test "a surcharge has to say what triggers it" {
  card = card_with([], [Surcharge { name: "Peak", cents: 100, over: [] }])
  expect problem_with(card) == :surcharge_without_limits("Peak")
}

test "a repeated zone is refused, with a message that says where it is" {
  var message = ""
  check([card_with([rate(1)]), card_with([rate(1), rate(2), rate(1)])]) catch e { message = "{e}" }
  expect message == "rate card 1 (Heron): Ground lists zone 1 twice"
}

test "numbers outside a range are refused where they come in" {
  expect Side.of(0) is none and Side.of(65_536) is none and Side.of(65_535) is not none
  expect Grams.of(0) is none and Grams.of(-1) is none
  expect Cents.of(16_777_215) is none and Cents.of(16_777_214) is not none
  expect BasisPoints.of(10_001) is none and Divisor.of(0) is none
}

test "a surcharge may list every zone, but none twice" {
  zone_amounts = List.filled_by(256, zone => ZoneAmount { zone: u8(zone), cents: 5 })
  var remote = Surcharge { name: "Remote", cents: 100, over: [:weight(0)], zone_amounts }
  check([card_with([rate(1)], [remote, remote])])

  var message = ""
  remote.zone_amounts.push(ZoneAmount { zone: 200, cents: 5 })
  check([card_with([rate(1)], [remote])]) catch e { message = "{e}" }
  expect message == "rate card 0 (Heron): Remote lists zone 200 twice"
}

fn in_group(group: Str) -> RateCard {
  card_with([], [Surcharge { name: "Long", cents: 900, over: [:weight(0)], group }])
}

// A slip in copying a name mustn't make it another group's, and no other name may be turned away.
test "a group's name may have anything in it, but no white space at either end" (middle: Text) {
  edges = List.filled_by(128, code => "{Char(u8(code))}") + ["\u{85}", "\u{a0}", "\u{3000}"]
  for edge in edges {
    for group in [edge, "{edge}{middle}x", "x{middle}{edge}"] {
      expect (problem_with(in_group(group)) is not none) == (edge is " " | "\t" | "\r" | "\n")
    }

    expect problem_with(in_group("x{middle}{edge}x")) is none
  }
}

test "a card with another fault is refused for that, and not for its group" {
  blank = in_group("").surcharges
  peak = Surcharge { name: "Peak", cents: 100, over: [] }
  zone_amounts = List.filled(2, ZoneAmount { zone: 4, cents: 5 })
  remote = Surcharge { ..peak, over: [:weight(0)], zone_amounts }
  expect problem_with(card_with([], blank)) == :bad_group_name("Long")
  expect problem_with(card_with([], blank + fees(32))) == :too_many_surcharges
  expect problem_with(card_with([], blank + [peak])) == :surcharge_without_limits("Peak")
  expect problem_with(card_with([], blank + [remote])) == :repeated_zone("Peak", 4)
  expect problem_with(card_with([rate(1), rate(1)], blank)) == :repeated_zone("Ground", 1)
  expect problem_with(card_with([rate(3, 65_536)], blank)) == :too_many_prices("Ground", 3)
}
