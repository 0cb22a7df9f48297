// Checks batches of parcels against carriers' rate cards, and picks for each parcel the cheapest
// service that accepts it and arrives in time.

pub module

import ./bases { BaseTable }
import ./blocks { lanes }
import ./cards
import ./fees { FeeTable }
import ./winners { Tariff, Winners }

pub type Side = cards.Side
pub type Grams = cards.Grams
pub type Cents = cards.Cents
pub type BasisPoints = cards.BasisPoints
pub type Divisor = cards.Divisor
pub type Parcel = cards.Parcel
pub type Limit = cards.Limit
pub type Surcharge = cards.Surcharge
pub type ZoneRate = cards.ZoneRate
pub type Service = cards.Service
pub type RateCard = cards.RateCard
pub type Margin = cards.Margin
pub type BadCard = cards.BadCard
pub type Problem = cards.Problem

// Rate cards that have been checked and laid out for speed. Make one, and use it for many batches.
pub type Chooser { rate_cards: List<RateCard>, tariffs: List<Tariff> }

// Fails if a card can't be used. Services are "listed" card by card, in the order given here.
pub fn Chooser.new(take rate_cards: List<RateCard>, margin: Margin = Margin {}) -> Chooser
    fails BadCard {
  cards.check(rate_cards)
  tariffs = rate_cards.map(card => Tariff { bases: BaseTable(card), fees: FeeTable(card, margin) })
  Chooser { rate_cards, tariffs }
}

// Picks for each parcel the cheapest service that accepts it and meets its deadline. A tie goes to
// the service that's listed first.
pub fn Chooser.choose(self, parcels: [Parcel]) -> Quotes {
  Quotes { rate_cards: @rate_cards, blocks: winners.find(@tariffs, parcels), size: parcels.size }
}

// The answers for a batch, which borrow their names from the Chooser.
pub type Quotes { rate_cards: [RateCard], blocks: List<Winners>, pub readonly size: Size }

// The quote for the parcel at this position in the batch, or none if no service can deliver it in
// time.
pub fn Quotes.for_parcel(self, index: Size) -> Quote? {
  require index < @size

  block = @blocks[index / lanes]
  lane = index % lanes
  cell = block.cell[lane]
  if cell == bases.refused { return none }

  card = @rate_cards[block.card[lane]]
  Quote {
    card_index: block.card[lane],
    service_index: block.service[lane],
    carrier: card.carrier,
    service: card.services[block.service[lane]].name,
    days: bases.days_in(cell),
    billed_grams: (Int(block.step[lane]) + 1) * card.weight_step,
    base: bases.cents_in(cell),
    fuel: block.fuel[lane],
    total: block.total[lane],
    listed: card.surcharges,
    charged: block.charged[lane],
    narrow: block.narrow[lane],
  }
}

// A parcel's best service, and its price in cents: `total` is `base`, the surcharges and `fuel`.
pub type Quote {
  pub readonly card_index: Int,
  pub readonly service_index: Int,  // Its position on that card.
  pub readonly carrier: Str,
  pub readonly service: Str,
  pub readonly days: Int,
  pub readonly billed_grams: Int,
  pub readonly base: Int,
  pub readonly fuel: Int,
  pub readonly total: Int,
  listed: [Surcharge],
  charged: u32,  // Bit n of these two stands for `listed[n]`.
  narrow: u32,
}

// A surcharge that a parcel pays. It's narrow if the parcel was over by no more than the Margin.
pub data Charge { name: Str, cents: Int, is_narrow: Bool }

// The surcharges in this price, in the card's order.
pub fn Quote.surcharges(self) -> List<Charge> {
  var charges = List<Charge>()
  for index, surcharge in @listed {
    bit = u32(1) << index
    if (@charged & bit) == 0 { continue }
    is_narrow = (@narrow & bit) != 0
    charges.push(Charge { name: surcharge.name, cents: surcharge.cents, is_narrow })
  }

  charges
}

// Whether any of the surcharges is narrow, so that repacking the parcel may be worthwhile.
pub fn Quote.has_narrow_surcharge(self) -> Bool { @narrow != 0 }
