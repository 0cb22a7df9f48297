// What callers describe: parcels, and the rate cards that price them. The ranges here are those
// that let all of the arithmetic be exact in a vector's 32-bit lanes.

// A side or a weight of 0 was never measured, and pricing it would quote too little.
pub type Side = u16 where it >= 1  // In millimeters.
pub type Grams = u32 where it >= 1

// A price has to fit in 24 bits, and the largest such number is kept to mean "no price".
pub const max_cents = (1 << 24) - 2
pub type Cents = u32 where it <= max_cents

// Hundredths of a percent, so 1_250 is 12.5%.
pub type BasisPoints = u16 where it <= 10_000

// The cubic centimeters that count as one kilogram, which is also cubic millimeters to the gram.
pub type Divisor = u16 where it >= 1

pub const max_side = 65_535    // A side has 16 bits, even after a card has rounded it up.
pub const max_surcharges = 32  // Each has one bit of a lane.
pub const max_prices = 65_535  // A zone's weight steps are counted in 16 bits.

pub data Parcel {
  sides: [Side; 3],  // In any order.
  grams: Grams,
  zone: u8,
  to_home: Bool = false,
  deadline: u8,  // The most days that it may take.
}

// All that a surcharge asks about where a parcel is going.
pub data Address { zone: u8, is_home: Bool }

pub inline fn Parcel.address(self) -> Address { Address { zone: @zone, is_home: @to_home } }

// The most that a parcel may measure, in millimeters or grams. A parcel that measures exactly this
// much is within the limit. Girth is the distance around the two shorter sides, and weight is the
// real weight.
pub type Limit =
  | longest_side(u32)
  | middle_side(u32)
  | shortest_side(u32)
  | girth(u32)
  | length_plus_girth(u32)
  | weight(u32)

// A fee that's triggered, and charged once, if a parcel is over any of the limits. For a flat fee,
// use `:weight(0)`.
pub data Surcharge {
  name: Text,
  cents: Cents,
  over: List<Limit>,
  homes_only: Bool = false,             // If so, only a parcel that goes to a home can trigger it.
  zone_amounts: List<ZoneAmount> = [],  // Other zones pay `cents`.
  // Of the card's triggered surcharges in one group, only the first of the dearest is paid. Its
  // name can't be empty, or have white space at either end.
  group: Text? = none,
  // A parcel that triggers it is billed at no less, even if it pays another of the group instead.
  minimum_grams: u32 = 0,
}

// A surcharge's four *terms* are `homes_only`, `zone_amounts`, `group` and `minimum_grams`.
pub fn has_terms(surcharge: Surcharge) -> Bool {
  surcharge.homes_only
    or not surcharge.zone_amounts.is_empty()
    or surcharge.group is not none
    or surcharge.minimum_grams > 0
}

pub data ZoneAmount { zone: u8, cents: Cents }

// `prices[0]` is for a billed weight of one step, `prices[1]` is for two steps, and so on. A parcel
// that's billed at more steps than there are prices is refused.
pub data ZoneRate { zone: u8, days: u8, prices: List<Cents> }

// A service refuses a parcel that's over any of its limits, or whose zone it doesn't list.
pub data Service { name: Text, limits: List<Limit> = [], rates: List<ZoneRate> }

// Services that share their surcharges and way of measuring. A carrier may have several cards.
pub data RateCard {
  carrier: Text,
  divisor: Divisor?,    // With none, size doesn't affect the billed weight.
  weight_step: Grams,   // The billed weight is rounded up to a multiple of this.
  side_step: Side = 1,  // And each side to a multiple of this, for volume, limits and surcharges.
  surcharges: List<Surcharge> = [],
  fuel: BasisPoints = 0,  // Charged on the base price and the surcharges. Half a cent rounds up.
  services: List<Service>,
}

pub fn uses_terms(card: RateCard) -> Bool { card.surcharges.any(surcharge => has_terms(surcharge)) }

// A surcharge is narrow if the parcel would escape it with this much taken off each side and off
// its weight, stopping at 1 mm and 1 g, before the card rounds its sides. So one that every parcel
// pays is never narrow.
pub data Margin { millimeters: u32 = 20, grams: u32 = 500 }

// Why the card at this position in the list was refused.
pub data BadCard { card: Int, carrier: Text, problem: Problem }

pub type Problem =
  | too_many_surcharges
  | surcharge_without_limits(Text)
  | repeated_zone(Text, u8)  // With the name of the service or the surcharge that lists it twice.
  | too_many_prices(Text, u8)
  | bad_group_name(Text)  // With the name of the first surcharge that has one.

BadCard is Shown {
  fn text(self) -> Text {
    reason = match @problem {
      :too_many_surcharges => "it has more than {max_surcharges} surcharges"
      :surcharge_without_limits(name) => "the surcharge {name} has no limit to trigger it"
      :repeated_zone(name, zone) => "{name} lists zone {zone} twice"
      :too_many_prices(name, zone) => "{name} has more than {max_prices} prices for zone {zone}"
      :bad_group_name(name) => "the surcharge {name} has a group whose name is empty, "
        + "or begins or ends with white space"
    }

    "rate card {@card} ({@carrier}): {reason}"
  }
}

// Whether the name starts and ends with something other than white space.
spec fn is_group_name(name: [u8]) -> Bool {
  name.size > 0 and every byte in [name[0], name[name.size - 1]] {
    byte != ' ' and byte != '\t' and byte != '\r' and byte != '\n'
  }
}

pub spec fn Surcharge.is_usable(self) -> Bool {
  not @over.is_empty() and every i, amount in @zone_amounts {
    every j in 0..i { @zone_amounts[j].zone != amount.zone }
  }
}

pub spec fn Service.is_usable(self) -> Bool {
  every i, rate in @rates {
    rate.prices.size <= max_prices and every j in 0..i { @rates[j].zone != rate.zone }
  }
}

pub spec fn RateCard.is_usable(self) -> Bool {
  @surcharges.size <= max_surcharges
    and (every surcharge in @surcharges { surcharge.is_usable() })
    and (every service in @services { service.is_usable() })
    and every surcharge in @surcharges {
      if surcharge.group is some(name) { is_group_name(name) }
    }
}

pub spec fn are_usable(cards: [RateCard]) -> Bool {
  every card in cards { card.is_usable() }
}

// Fails for the first card that can't be used.
pub fn check(cards: [RateCard]) fails BadCard {
  claim succeeds == are_usable(cards)
  claim if fails bad {
    are_usable(cards[..bad.card])
      and not cards[bad.card].is_usable()
      and bad.carrier == cards[bad.card].carrier
  }

  for index, card in cards {
    if problem_with(card) is some(problem) {
      fail BadCard { card: index, carrier: card.carrier, problem }
    }
  }
}

fn problem_with(card: RateCard) -> Problem? {
  claim (result is none) == card.is_usable()

  if card.surcharges.size > max_surcharges { return :too_many_surcharges }

  // Its author may have meant "always" or "never", and a wrong guess would misprice every parcel.
  if card.surcharges.first_where(surcharge => surcharge.over.is_empty()) is some(surcharge) {
    return :surcharge_without_limits(surcharge.name)
  }

  for surcharge in card.surcharges {
    var is_listed = [false; 256]
    for amount in surcharge.zone_amounts {
      if is_listed[amount.zone] { return :repeated_zone(surcharge.name, amount.zone) }
      is_listed[amount.zone] = true
    }
  }

  for service in card.services {
    var is_listed = [false; 256]
    for rate in service.rates {
      if is_listed[rate.zone] { return :repeated_zone(service.name, rate.zone) }
      if rate.prices.size > max_prices { return :too_many_prices(service.name, rate.zone) }
      is_listed[rate.zone] = true
    }
  }

  // A blank name would join fees that are billed apart, and a padded one would split a group.
  if card.surcharges.first_where(surcharge => has_bad_group(surcharge)) is some(surcharge) {
    return :bad_group_name(surcharge.name)
  }

  none
}

const white_space = ascii_set(" \t\r\n")

fn has_bad_group(surcharge: Surcharge) -> Bool {
  claim result == (surcharge.group is some(name) and not is_group_name(name))

  name = surcharge.group else return false
  name.is_empty() or white_space.has(name[0]) or white_space.has(name[name.size - 1])
}
