import ./cards { ZoneAmount }

test "a zone that's listed has its own amount, and every other has the usual one" {
  listed: u8 = each(0, 1, 7, 253, 254, 255)
  zone_amounts: List<ZoneAmount> = [ZoneAmount { zone: listed, cents: 0 }]
  amounts = amounts_of(Surcharge { name: "Long", cents: 900, over: [:weight(0)], zone_amounts })
  for zone in 0..256 {
    expected: Cents = if zone == listed { 0 } else { 900 }
    expect amounts.at(u8(zone)) == expected
    expect amounts.fetch([u8(zone), listed]) == [expected, 0]
  }
}
