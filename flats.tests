import ./tests/helpers { at_least, card, flat, home, long }

fn charted_names(take surcharges: List<Surcharge>) -> List<Text> {
  only = card(surcharges)
  only.surcharges.filter(surcharge => is_charted_fee(only, surcharge)).map(each => each.name)
}

test "a flat fee is charted only on a card that uses a term, and no other surcharge ever is" {
  expect is_flat(flat(150)) and not is_flat(long)
  expect charted_names([flat(150), long]).is_empty()
  expect charted_names([flat(150), at_least(long, 18_000)]) == ["Flat"]
  expect charted_names([flat(150), long, home]) == ["Flat", "Home"]
}
