test "every quote matches the plain version" (seed: u64) {
  expect Trial(seed).first_difference() is none
}

test "so do those for any cards at all" (drawn: Trial) {
  // A drawn name is often blank, which would leave fewer cards to compare.
  var trial = copy drawn
  for edit card in trial.cards {
    for edit surcharge in card.surcharges {
      surcharge.group = surcharge.group.map(name => "({name})")
    }
  }

  difference = trial.first_difference() catch _ { return }  // The cards were refused.
  expect difference is none
}

fn answers(chooser: Chooser, batch: [Parcel]) -> List<plain.Choice?> {
  quotes = chooser.choose(batch)
  List.filled_by(quotes.size, index => quotes.for_parcel(index).map(quote => as_plain(quote)))
}

test "entering the sides in another order changes nothing" (seed: u64) {
  trial = Trial(seed)
  chooser = Chooser(trial.cards, trial.margin)
  expected = answers(chooser, trial.batch)
  for (a, b, c) in [(0, 2, 1), (1, 0, 2), (1, 2, 0), (2, 0, 1), (2, 1, 0)] {
    turned = trial.batch.map(parcel => {
      Parcel { ..parcel, sides: [parcel.sides[a], parcel.sides[b], parcel.sides[c]] }
    })

    expect answers(chooser, turned) == expected
  }
}

test "a parcel gets the same answer alone as in a batch" (seed: u64) {
  trial = Trial(seed)
  chooser = Chooser(trial.cards, trial.margin)
  expect trial.batch.flat_map(parcel => answers(chooser, [parcel])) == answers(chooser, trial.batch)
}

test "a price's items add up, and it covers the parcel's real weight" (seed: u64) {
  trial = Trial(seed)
  chooser = Chooser(trial.cards, trial.margin)
  quotes = chooser.choose(trial.batch)
  for index, parcel in trial.batch {
    quote = quotes.for_parcel(index) else continue
    surcharges = quote.surcharges()
    expect quote.total == quote.base + surcharges.sum(charge => charge.cents) + quote.fuel
    expect quote.has_narrow_surcharge()
      == (surcharges.any(charge => charge.is_narrow) or quote.is_minimum_narrow())
    expect quote.billed_grams >= parcel.grams and quote.days <= parcel.deadline
  }
}

fn repacked(parcel: Parcel, margin: Margin) -> Parcel {
  var smaller = Parcel { ..parcel, grams: Grams(max(Int(parcel.grams) - margin.grams, 1)) }
  for edit side in smaller.sides { side = Side(max(Int(side) - margin.millimeters, 1)) }
  smaller
}

// This doesn't look at any narrow mark, but quotes the parcel again on the same service.
test "a quote has something narrow just if repacking would escape a surcharge that it names" {
  var only_by_weight = 0
  for seed in 0..300 {
    trial = Trial(u64(seed))
    chooser = Chooser(trial.cards, trial.margin)
    quotes = chooser.choose(trial.batch)
    for index, parcel in trial.batch {
      quote = quotes.for_parcel(index) else continue
      card = trial.cards[quote.card_index]
      smaller = plain.measure(repacked(parcel, trial.margin))
      again = plain.offer(card, card.services[quote.service_index], trial.margin, smaller)
        else panic("a smaller parcel was refused")

      by_fee = quote.surcharges().any(ours => again.surcharges.all(each => each.name != ours.name))
      by_weight = quote.minimum_from() is some(name) and again.minimum_from != name
      expect quote.has_narrow_surcharge() == (by_fee or by_weight)
      expect quote.is_minimum_narrow() == by_weight
      only_by_weight += Int(by_weight and not by_fee)
    }
  }

  expect only_by_weight >= 10
}

test "items with fuel are at their nearest cents, unless those would miss the total" {
  var nearest_do = 0, too_low = 0, too_high = 0
  for seed in 0..100 {
    trial = Trial(u64(seed))
    chooser = Chooser(trial.cards, trial.margin)
    quotes = chooser.choose(trial.batch)
    for index in 0..quotes.size {
      quote = quotes.for_parcel(index) else continue
      rate = 10_000 + Int(trial.cards[quote.card_index].fuel)
      amounts = [quote.base] + quote.surcharges().map(charge => charge.cents)
      nearest = amounts.map(cents => (cents * rate + 5_000) / 10_000)
      (items, gap) = (items_with_fuel(quote), quote.total - nearest.sum())
      expect items.sum() == quote.total
      expect List.filled_by(items.size, at => (items[at] - nearest[at]).abs()).sum() == gap.abs()
      if gap == 0 { nearest_do += 1 } else if gap > 0 { too_low += 1 } else { too_high += 1 }
    }
  }

  expect [nearest_do, too_low, too_high].all(count => count >= 50)
}

test "a quote's names are those of the service that it points to" (seed: u64) {
  trial = Trial(seed)
  chooser = Chooser(trial.cards, trial.margin)
  quotes = chooser.choose(trial.batch)
  for index in 0..quotes.size {
    quote = quotes.for_parcel(index) else continue
    card = trial.cards[quote.card_index]
    expect quote.carrier == card.carrier
      and quote.service == card.services[quote.service_index].name
  }
}

// The tests above would pass on trials in which every parcel was refused.
test "the trials reach refusals, later cards and both kinds of surcharge" {
  var refused = 0, later = 0, narrow = 0, clear = 0
  for seed in 0..100 {
    trial = Trial(u64(seed))
    for answer in answers(Chooser(trial.cards, trial.margin), trial.batch) {
      refused += Int(answer is none)
      choice = answer else continue
      later += Int(choice.card > 0 and choice.service > 0)
      narrow += Int(choice.offer.surcharges.any(charge => charge.is_narrow))
      clear += Int(choice.offer.surcharges.any(charge => not charge.is_narrow))
    }
  }

  expect [refused, later, narrow, clear].all(count => count >= 200)
}

// And on trials in which no term made a difference.
test "each of a surcharge's four terms changes many of the trials' answers" {
  term = each(0..4)
  var changed = 0
  for seed in 0..100 {
    trial = Trial(u64(seed))
    var without = copy trial.cards
    for edit card in without {
      for edit surcharge in card.surcharges {
        match term {
          0 => surcharge.homes_only = false
          1 => surcharge.zone_amounts = []
          2 => surcharge.group = none
          else => surcharge.minimum_grams = 0
        }
      }
    }

    before = answers(Chooser(trial.cards, trial.margin), trial.batch)
    after = answers(Chooser(without, trial.margin), trial.batch)
    for index, answer in before { changed += Int(answer != after[index]) }
  }

  expect changed >= 100
}
