// Quotes on either side of the most that a pick, a cell and a grid can hold. A caller must see no
// difference. The answers were worked out by hand.

import ../parcels { Parcel, RateCard }
import ./helpers { answer, by_zone, card, cube, ground, heavy, home, invoice, long, pole }

test "a surcharge is itemized whether or not it's among its card's first eight" {
  crowded = card(List.filled(each(6, 7, 8, 30), heavy) + [by_zone(long, [(2, 1_400)]), home])
  expect invoice(crowded, pole(zone: 2, to_home: true)) == "2500: Long 1400 narrow, Home 300"
  expect invoice(crowded, cube(zone: 2, to_home: true)) == "900: Home 300"
  expect invoice(crowded, pole()) == "1700: Long 900 narrow"
}

test "a quote has its figures whether or not its total and days fit in a cell" {
  (base, fuel, total) = each((476_624, 47_662, 524_286), (476_625, 47_663, 524_288))
  days: u8 = each(62, 63)
  slow = card([], ground(base, further: 0, days: days), 1_000)
  offer = answer([slow], Parcel { ..cube(), deadline: 63 })?.offer else panic("it was refused")
  expect (offer.base, offer.fuel, offer.total) == (base, fuel, total)
  expect offer.days == days
}

// The position of the chosen service, and the total.
fn service_for(take only: RateCard, parcel: Parcel) -> (Int, Int)? {
  found = try answer([only], parcel)
  (found.service, found.offer.total)
}

test "a tie between a card's eighth and ninth services goes to the eighth, if it accepts" {
  var nine = card([long])
  nine.services = List.filled(7, ground(700)) + [ground(), ground()]
  expect service_for(nine, pole()) == (7, 1_700)
  expect service_for(nine, cube()) == (7, 600)

  nine.services[7].limits = [:longest_side(1_200)]
  expect service_for(nine, pole()) == (8, 1_700)
  expect service_for(nine, cube()) == (7, 600)
}
