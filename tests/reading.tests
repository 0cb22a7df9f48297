// Cards that a caller reads from JSON, as README.md shows.

import json { Json }
import ../parcels { BadCard, Chooser, Parcel, RateCard }

data CardFile is Json { cards: List<RateCard> }

// The total for a box of 500 x 500 x 500, on a card that has these fields too.
fn total_with(fields: Str) -> Int? {
  prices = json.encode(List.filled_by(60, step => 600 + 100 * step))
  services = `[{"name": "Ground", "rates": [{"zone": 1, "days": 1, "prices": ` + prices + "}]}]"
  card = `{"carrier": "Heron", "weight_step": 1000, ` + fields + `"services": ` + services + "}"
  chooser = Chooser(json.decode_strict<CardFile>(`{"cards": [` + card + "]}").cards)
  quotes = chooser.choose([Parcel { sides: [500; 3], grams: 1_000, zone: 1, deadline: 1 }])
  quotes.for_parcel(0)?.total
}

fn surcharge_with(field: Str) -> Text {
  `"surcharges": [{"name": "Peak", "cents": 50, "over": [{"weight": 0}], ` + field + "}], "
}

test "a missing divisor is read as none" {
  expect total_with(`"divisor": 5000, `) == 3_000
  expect total_with("") == 600
}

test "a misspelled field is refused, on a card or inside it" {
  expect total_with(`"Divisor": 5000, `) fails json.Error { path: "cards[0].Divisor", .. }
  expect total_with(surcharge_with(`"grup": "Handling"`)) fails json.Error {
    path: "cards[0].surcharges[0].grup",
    ..,
  }
}

test "a null group is no group, and an empty one makes a bad card" {
  expect total_with(surcharge_with(`"group": null`)) == 650
  expect total_with(surcharge_with(`"group": ""`)) fails BadCard {
    problem: :bad_group_name("Peak"),
    ..,
  }
}
