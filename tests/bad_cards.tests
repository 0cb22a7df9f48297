// Cards that a Chooser refuses, as a caller sees them. cards.tests has the edges of each fault.

import ../parcels { BadCard, Chooser, RateCard }
import ./helpers { by_zone, card, grouped, heavy, home, long }

// Why a Chooser can't be made from these cards, or none if it can.
fn refusal(take cards: List<RateCard>) -> Text? {
  _ = Chooser(cards) catch e { return "{e}" }
  none
}

test "a chooser can't be made from a bad card" {
  bad = card(List.filled(33, long))
  expect Chooser([card(), bad]) fails BadCard { card: 1, .. }
}

test "a surcharge that lists a zone twice makes a bad card, even at the same amount" {
  twice = card([by_zone(long, [(2, 1_400), (3, 0), (2, 1_400)])])
  expect Chooser([card(), twice]) fails BadCard { card: 1, problem: :repeated_zone("Long", 2), .. }
}

test "a blank or padded group makes a bad card, and the first surcharge with one is named" {
  group = each("", " ", "Handling ", "\tHandling", "Handling\r", "Handling\n")
  (first, name) = each((grouped(long, group), "Long"), (long, "Home"))
  expect refusal([card(), card([first, grouped(home, group)])])
    == "rate card 1 (Heron): the surcharge {name} has a group whose name is empty, "
      + "or begins or ends with white space"
}

test "the failure is for the first bad card, whatever its fault" {
  (blank, crowded) = (card([grouped(long, "")]), card(List.filled(33, heavy)))
  expect Chooser([blank, crowded]) fails BadCard { card: 0, problem: :bad_group_name("Long"), .. }
  expect Chooser([crowded, blank]) fails BadCard { card: 0, problem: :too_many_surcharges, .. }
}
